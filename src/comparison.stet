// Compares the new response with the old one at every position of the grid.
import ./compass { Direction }
import ./grid { Position, Velocity }
import ./response { Response }

pub table Change | label: Str {
  same           | "exactly as before"
  faster         | "faster"
  slower         | "slower"
  stopped        | "now still"
  started        | "now moving"
  turned         | "the same speed, slightly turned"
}

pub data Cell { position: Position, before: Velocity, after: Velocity }

pub fn Cell.change(self) -> Change {
  claim (result == :same) == (@before == @after)
  claim (result == :stopped) == (@before != grid.still and @after == grid.still)
  claim (result == :started) == (@before == grid.still and @after != grid.still)

  if @before == @after { return :same }
  if @after == grid.still { return :stopped }
  if @before == grid.still { return :started }

  gain = @after.speed_squared() - @before.speed_squared()
  if gain > 0 { :faster } else if gain < 0 { :slower } else { :turned }
}

pub fn compare(response: Response) -> List<Cell> {
  // No position is left out, and each shows what the pointer would really do.
  claim result.size == grid.position_count
  claim every position: Position {
    result[position.index()] == Cell {
      position,
      before: response.old_field.listed(position),
      after: response.at(position),
    }
  }

  grid.all_positions().map(position => {
    Cell { position, before: response.old_field.at(position), after: response.at(position) }
  })
}

// The cell where a push along the middle of a direction first gets to the user's reach.
pub fn at_reach(cells: [Cell], response: Response, direction: Direction, reach: Int) -> Cell {
  var position = Position { x: 0, y: 0 }
  for steps in 1..=grid.rim {
    position = Position { x: direction.x * steps, y: direction.y * steps }
    if response.profile.zone.push(position) >= reach { break }
  }

  cells[position.index()]
}
