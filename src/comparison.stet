// Compares the new response with the old one at every position of the grid.
import ./compass { Direction }
import ./fitting { Fit }
import ./grid { Position, Velocity }
import ./profile { Profile }
import ./response { Response }

pub table Change | label: Str {
  same           | "exactly as before"
  faster         | "faster"
  slower         | "slower"
  stopped        | "now still"
  started        | "now moving"
  same_speed     | "the same speed, turned"
}

pub data Cell { position: Position, before: Velocity, after: Velocity }

pub fn Cell.change(self) -> Change {
  claim (result == :same) == (@before == @after)
  claim (result == :stopped) == (@before != grid.still and @after == grid.still)
  claim (result == :started) == (@before == grid.still and @after != grid.still)

  if @before == @after { return :same }
  if @after == grid.still { return :stopped }
  if @before == grid.still { return :started }

  gain = @after.speed_squared() - @before.speed_squared()
  if gain > 0 { :faster } else if gain < 0 { :slower } else { :same_speed }
}

// Whether both velocities move the pointer, and the angle between them is more than 22.5 degrees.
pub fn Cell.is_turned_far(self) -> Bool {
  claim result == are_far_apart(@before, @after)
  claim if @before == @after { not result }

  if @before == grid.still or @after == grid.still { return false }
  along = i128(@before.x) * @after.x + i128(@before.y) * @after.y
  across = i128((Int(@before.x) * @after.y - Int(@before.y) * @after.x).abs())

  // The tangent of 22.5 degrees is the square root of 2, less 1.
  along <= 0 or (along + across) * (along + across) > 2 * along * along
}

// It's a right angle or more, or else twice the angle is past 45 degrees, where the sine overtakes
// the cosine. Both are scaled here by the two speeds.
spec fn are_far_apart(one: Velocity, other: Velocity) -> Bool {
  cosine = Int(one.x) * other.x + Int(one.y) * other.y
  sine = (Int(one.x) * other.y - Int(one.y) * other.x).abs()
  one != grid.still
    and other != grid.still
    and (cosine <= 0 or 2 * sine * cosine > cosine * cosine - sine * sine)
}

// What the summary and the map both show. `reach_cells` has a cell for each of the fit's reaches.
pub type Comparison {
  pub readonly fit: Fit,
  pub readonly response: Response,
  pub readonly cells: List<Cell>,
  pub readonly reach_cells: List<Cell>,
}
  // All of it belongs to one fit, and so do a map's squares, marks and code.
  claim @response.profile == @fit.profile and @cells == compare(@response)
  claim @reach_cells.size == @fit.reaches.size and every at, measured in @fit.reaches {
    is_at_reach(@reach_cells[at].position, @fit.profile, measured.direction, measured.reach)
  }

pub fn Comparison.new(take fit: Fit, take response: Response) -> Comparison {
  proved require response.profile == fit.profile
  claim result.fit == old fit and result.response == old response

  cells = compare(response)
  reach_cells =
    fit.reaches.map(measured => at_reach(cells, response, measured.direction, measured.reach))
  Comparison { fit, response, cells, reach_cells }
}

fn compare(response: Response) -> List<Cell> {
  // No position is left out, and each shows what the pointer would really do.
  claim result.size == grid.position_count
  claim every position: Position {
    result[position.index()] == Cell {
      position,
      before: response.old_field.listed(position),
      after: response.at(position),
    }
  }

  grid.all_positions().map(position => {
    Cell { position, before: response.old_field.at(position), after: response.at(position) }
  })
}

// Whether a position is in the middle of a direction, and is the first there that's as far as the
// reach.
pub spec fn is_at_reach(
  position: Position,
  fitted: Profile,
  direction: Direction,
  reach: Int,
) -> Bool {
  origin = fitted.origin()
  aim = fitted.aim(position)
  direction.has_on_middle(aim)
    and fitted.zone.push(position) >= reach
    and every fewer in 1..max(aim.x.abs(), aim.y.abs()) {
      nearer = Position { x: origin.x + direction.x * fewer, y: origin.y + direction.y * fewer }
      fitted.zone.push(nearer) < reach
    }
}

// The cell where a push along the middle of a direction first gets to the user's reach.
fn at_reach(cells: [Cell], response: Response, direction: Direction, reach: Int) -> Cell {
  claim if cells == compare(response) {
    is_at_reach(result.position, response.profile, direction, reach)
      and result == cells[result.position.index()]
  }

  zone = response.profile.zone
  origin = response.profile.origin()
  for steps in 1..=direction.steps_to_rim(origin) {
    invariant every fewer in 1..steps { zone.push(direction.along_middle(origin, fewer)) < reach }

    position = direction.along_middle(origin, steps)
    if zone.push(position) >= reach { return cells[position.index()] }
  }

  panic("a reach stops at the rim")
}
