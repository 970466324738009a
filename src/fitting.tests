import ./drawn_samples { positions }
import ./old_module
import ./response { Response }

const two_steps = Zone { left: 2, right: 2, up: 2, down: 2 }

// Fits with a zone of two steps, since the hand rests within one.
fn fit_reaching(pairs: [(Int, Int)]) -> Fit {
  resting = positions([(-1, -1), (1, 1)])
  fit(Samples { resting, reaching: positions(pairs) }, Choices { top_speed: 400 })
}

fn Fit.reach(self, direction: Direction) -> Int { @reaches[Int(direction)].reach }

test "a spasm and a missed try don't change the reach" {
  expect fit_reaching([(-31, 0), (-10, 0), (-1, 0), (-11, 1), (-10, -1)]).reach(:left) == 8
  expect fit_reaching([(-20, 0), (-10, 0)]).reach(:left) == 8
}

test "a direction with no samples takes the mean of the nearest on each side" {
  fitted = fit_reaching([(0, -12), (23, 0)])
  expect fitted.profile.zone == two_steps
  expect fitted.reaches.map(each => each.reach) == [10, 15, 21, 15, 15, 15, 15, 15]
  expect fitted.reaches.map(each => each.sample_count) == [1, 0, 1, 0, 0, 0, 0, 0]
  expect fit_reaching([(0, 9)]).reaches.all(each => each.reach == 7)
}

fn Fit.velocity_at(self, x: grid.Coordinate, y: grid.Coordinate) -> grid.Velocity {
  Response(@profile, old_module.old_field()).at(Position { x, y })
}

test "someone who reaches the corners gets the top speed straight up too" {
  fitted = fit_reaching([(31, -31), (-31, -31)])
  expect fitted.velocity_at(0, -31) == grid.Velocity { x: 0, y: -400 }
  expect fitted.reach(:up) == 29 and fitted.reach(:up_right) == 42
}

test "a hand that rests far to the right still gets the top speed that way" {
  // The reach to the right is first estimated from the left's, and then measured off its middle.
  reaching = positions([each((-27, 0), (31, -10))])
  fitted = fit(Samples { resting: positions([(24, 0)]), reaching }, Choices { top_speed: 600 })
  expect fitted.velocity_at(31, 0) == grid.Velocity { x: 600, y: 0 }
  expect fitted.reach(:right) == 6
}

test "samples that can't give a usable fit are refused" {
  expect fit_reaching([]) fails Problem.no_reaching_samples(grid.center)
  expect fit_reaching([(0, 0)]) fails Problem.no_reaching_samples(grid.center)
  expect fit_reaching([(20, 0), (0, 2)]) fails Problem.too_few_get_out(Shortfall {
    direction: :down,
    miss: :trapped,
  })

  reaching = positions([(20, 0)])
  choices = Choices { top_speed: 400 }
  expect fit(Samples { resting: [], reaching }, choices) fails Problem.no_resting_samples
  expect fit(
    Samples { resting: positions([(0, 31)]), reaching },
    choices,
  ) fails Problem.rests_at_rim
}

test "a chosen zone is kept, and the resting samples outside it are counted" {
  samples = Samples { resting: positions([(0, 31), (2, 2)]), reaching: positions([(20, 0)]) }
  fitted = fit(samples, Choices { top_speed: 400, zone: two_steps })
  expect fitted.profile.zone == two_steps and fitted.restless_samples == 1
}

// Leaves out the samples that would be refused, and adds one on the rim, which no zone holds.
fn fit_any(reaching: [Position], choices: Choices, zone: Zone) -> Fit {
  outside = drawn_samples.usable(reaching, zone) + positions([(31, 0)])
  fit(Samples { resting: positions([(0, 0)]), reaching: outside }, Choices { ..choices, zone })
}

test "with no locks, a push always moves, and a longer one is never slower" (
  reaching: List<Position>,
  zone: Zone,
  top_speed: TopSpeed,
  position: Position,
) {
  fitted = fit_any(reaching, Choices { top_speed }, zone)
  response = Response(fitted.profile, grid.Field {
    velocities: List.filled(grid.position_count, grid.still),
  })

  expect (response.at(position) == grid.still) == zone.contains(position)

  for direction in Direction.all {
    speeds = List.filled_by(32, steps => {
      response.at(Position { x: direction.x * steps, y: direction.y * steps }).speed()
    })

    expect speeds.is_sorted()
  }
}

// This uses the real C curve, whose field the proofs take as given.
test "the three rules hold at every position, whichever directions are locked" {
  old_field = old_module.old_field()
  reaching = positions([(0, -12), (9, -9), (-7, 1), (2, 20)])
  zone = Zone { left: 1, right: 6, up: 0, down: 4 }
  for mask in 0..256 {
    locked = Direction.all.filter(direction => ((mask >> Int(direction)) & 1) == 1)
    top_speed = if locked.is_empty() { 150 } else { 600 }
    response = Response(fit_any(reaching, Choices { top_speed, locked }, zone).profile, old_field)
    for position in grid.all_positions() {
      velocity = response.at(position)
      expect F64(velocity.x).hypot(F64(velocity.y)) <= F64(top_speed)
      if -1 <= position.x <= 6 and 0 <= position.y <= 4 {
        expect velocity == grid.still
      } else if compass.direction_of(position.offset_from(grid.center)) is some(direction)
          and locked.has(direction) {
        expect velocity == old_field.at(position)
      }
    }
  }
}

// This tries the exception in a_push_moves_the_pointer, with small zones and the slowest tables.
test "beside a lock, a push stays still only where the old curve did" {
  old_field = old_module.old_field()
  steps = each(0..=3)
  zone = Zone { left: steps, right: steps, up: steps, down: steps }
  locked: List<Direction> = [:up, :right, :down, :left]
  fitted = fit_any(positions([(31, 31), (-31, -31)]), Choices { top_speed: 600, locked }, zone)
  response = Response(fitted.profile, old_field)
  if steps == 1 { expect response.at(Position { x: 2, y: 1 }) == grid.still }
  for position in grid.all_positions() {
    if zone.contains(position) { continue }
    if response.at(position) == grid.still { expect old_field.at(position) == grid.still }
  }
}

fn fit_from(rest: (Int, Int), reaching: [(Int, Int)], zone: Zone? = none) -> Fit {
  samples = Samples { resting: positions([rest]), reaching: positions(reaching) }
  fit(samples, Choices { top_speed: 600, zone, from_rest: true })
}

test "a reaching sample counts for its direction from the rest point, and there for none" {
  fitted = fit_from((6, 0), [(6, -10), (6, 0)])
  expect fitted.reaches.map(each => each.sample_count) == [1, 0, 0, 0, 0, 0, 0, 0]
  expect fit_from((6, 0), [(6, 0)]) fails Problem.no_reaching_samples(Position { x: 6, y: 0 })
  expect fit_from((6, 0), [(6, -10), (0, 0)]) fails Problem.too_few_get_out(Shortfall {
    direction: :left,
    miss: :trapped,
  })
}

test "a reach stops where its middle from the rest point meets the rim" {
  fitted = fit_from((24, 0), [(-31, 0)])
  expect fitted.reaches.map(each => each.reach) == [30, 9, 6, 9, 30, 30, 30, 30]
  expect fitted.velocity_at(31, -7) == grid.Velocity { x: 424, y: -424 }
}

test "a zone that leaves out the rest point is refused before any reach is measured" {
  (x, y) = each((3, 0), (-3, 0), (0, 3), (0, -3))
  expect fit_from((x, y), [], two_steps) fails Problem.rests_outside_zone(Position { x, y })
  expect fit_from((x, y), [(1, 1)], two_steps) fails Problem.rests_outside_zone(Position { x, y })
  expect fit_from((2, -2), [(20, -2)], two_steps).reach(:right) == 18
}

test "a rest point at the center changes no velocity" (
  reaching: List<Position>,
  locked: List<Direction>,
  zone: Zone,
) {
  set_time_limit(120s)
  old_field = old_module.old_field()
  choices = Choices { top_speed: 600, locked }
  plain = Response(fit_any(reaching, choices, zone).profile, old_field)
  rested =
    Response(fit_any(reaching, Choices { ..choices, from_rest: true }, zone).profile, old_field)
  expect grid.all_positions().all(position => rested.at(position) == plain.at(position))
}

test "most of a direction's samples must get past its own side of the zone" {
  zone = Zone { left: 7, right: 8, up: 9, down: 10 }

  // Each is on one edge, and beyond a corner of the zone as it's seen from the rest point.
  (direction, rest, on_edge) = each(
    (Direction.up, (8, 0), (9, -9)),
    (:down, (8, 0), (9, 10)),
    (:left, (0, 10), (-7, 11)),
    (:right, (0, 10), (8, 11)),
  )

  short = Shortfall { direction, miss: :short_of_edge }
  past = (on_edge.0 + direction.x, on_edge.1 + direction.y)
  expect fit_from(rest, [on_edge], zone) fails Problem.too_few_get_out(short)
  expect fit_from(rest, [past, on_edge], zone) fails Problem.too_few_get_out(short)
  expect fit_from(rest, [past, on_edge, past], zone).reaches[Int(direction)].sample_count == 3

  // One inside the zone is short too, though neither kind is half by itself.
  inside = (rest.0 + direction.x, rest.1 + direction.y)
  expect fit_from(rest, [past, inside, on_edge, past], zone) fails Problem.too_few_get_out(short)
}

test "a trapped direction is reported before an earlier one that's short of its edge" {
  zone = Zone { left: 7, right: 8, up: 9, down: 10 }
  short = Shortfall { direction: :up, miss: :short_of_edge }
  trapped = Shortfall { direction: :left, miss: :trapped }
  expect fit_from((8, 0), [(9, -9)], zone) fails Problem.too_few_get_out(short)
  expect fit_from((8, 0), [(9, -9), (0, 0)], zone) fails Problem.too_few_get_out(trapped)
}
