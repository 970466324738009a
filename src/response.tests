import ./old_module { OldModule }
import ./profile { Curve }
import ./resting_zone { Zone }

const zone = Zone { left: 1, right: 6, up: 2, down: 4 }

// Gains `step` pixels a second with each step of push.
fn ramp(step: Int, top_speed: Int) -> Curve {
  :fitted(List.filled_by(45, push => Speed(min(push * step, top_speed))))
}

// Right is locked, up gains 50 a step, and the others gain 10.
fn right_locked(top_speed: profile.TopSpeed) -> Profile {
  curves = Direction.all.map(direction => match direction {
    :right => Curve.locked
    :up => ramp(50, top_speed)
    else => ramp(10, top_speed)
  })

  Profile { zone, top_speed, curves }
}

fn Response.pair(self, x: grid.Coordinate, y: grid.Coordinate) -> (Int, Int) {
  velocity = @at(Position { x, y })
  (Int(velocity.x), Int(velocity.y))
}

test "each direction follows its own table, from the zone's edge" {
  response = Response(right_locked(600), old_module.old_field())
  expect response.pair(0, -2) == (0, 0)
  expect response.pair(0, -3) == (0, -50)
  expect response.pair(0, -31) == (0, -600)
  expect response.pair(-11, 0) == (-100, 0)
  expect response.pair(-5, 5) == (-35, 35)
}

test "the resting zone wins over a lock" {
  response = Response(right_locked(600), old_module.old_field())
  expect OldModule.curve(Position { x: 6, y: 0 }).x == 31
  expect response.pair(6, 0) == (0, 0)
  expect response.pair(7, 0) == (41, 0)
}

test "speeds meet at the border between two directions" {
  response = Response(right_locked(600), old_module.old_field())

  // Both are 12 steps from the zone, where up's table gives 600 and up-left's gives 120. The first
  // is in up and takes 46% of the difference, and the second is in up-left and takes 40%.
  expect response.at(Position { x: -5, y: -13 }).speed() == 379
  expect response.at(Position { x: -6, y: -12 }).speed() == 312

  // This is in up-right, whose table gives 200, just across the border from the locked right.
  border = Position { x: 24, y: -10 }
  expect (response.at(border).speed() - OldModule.curve(border).speed()).abs() <= 4
}

test "a lock that's faster than the top speed is refused" {
  expect Response(right_locked(each(2, 599)), old_module.old_field()) fails LockTooFast {
    direction: :right,
    speed: 600,
  }
}

test "a refusal names the direction that's locked" {
  locked = each(Direction.all)
  curves =
    Direction.all.map(direction => if direction == locked { Curve.locked } else { ramp(1, 9) })
  expect Response(
    Profile { zone, top_speed: 9, curves },
    old_module.old_field(),
  ) fails LockTooFast { direction: locked, speed: 600 }
}

test "a lock isn't refused for old speeds that the zone or another direction replaces" {
  fast = Velocity { x: 9999, y: 9999 }
  wild = Field {
    velocities: grid.all_positions().map(at => if at.x <= 6 { fast } else { grid.still }),
  }

  expect Response(right_locked(2), wild).pair(6, 0) == (0, 0)
}

test "the velocity depends on the heading, and not on the distance" {
  steps = each(1..=31)
  expect velocity_toward(Offset { x: steps, y: -steps }, 4557) == Velocity { x: 3222, y: -3222 }
}

fn resting_at(x: grid.Coordinate, y: grid.Coordinate, top_speed: profile.TopSpeed) -> Profile {
  Profile { ..right_locked(top_speed), rest_point: Position { x, y } }
}

test "with a rest point, the pointer heads along the line from there" {
  response = Response(resting_at(6, 0, 600), old_module.old_field())
  expect response.pair(6, -10) == (0, -400)
  expect response.pair(0, 0) == (0, 0) and response.pair(6, 0) == (0, 0)

  // This is right of the center, and down-left from the rest point.
  expect response.pair(1, 5) == (-7, 7)
}

test "a lock keeps the positions in its direction from the rest point, heading and all" {
  response = Response(resting_at(6, 4, 600), old_module.old_field())
  kept = Position { x: 8, y: 4 }
  expect response.at(kept) == OldModule.curve(kept) and response.at(kept).y > 0

  // This is right from the center, and up-right from the rest point.
  expect response.pair(10, 0) == (28, -28)
}

test "a lock is too fast only for what it keeps from the rest point" {
  // The one fast position is right from the rest point, and down-right from the center.
  fast = Position { x: 8, y: 4 }
  old_field = Field {
    velocities: grid.all_positions()
      .map(at => Velocity { x: if at == fast { 99 } else { 0 }, y: 0 }),
  }

  expect Response(resting_at(6, 4, 9), old_field) fails LockTooFast { direction: :right, speed: 99 }
  expect Response(resting_at(0, 0, 9), old_field).at(fast).speed() <= 9
}

fn with_minimum(min_speed: profile.MinSpeed?) -> Response {
  Response(Profile { ..right_locked(600), min_speed }, old_module.old_field())
}

test "a slow push goes at the minimum, and the zone stays still" {
  response = with_minimum(60)
  expect response.pair(0, -2) == (0, 0)
  expect response.pair(0, -3) == (0, -60)
  expect response.pair(0, -4) == (0, -100)
  expect response.pair(-5, 5) == (-42, 42)
}

test "the minimum is compared with the speed after easing" {
  // Up-left's table gives 120 here, and easing toward up's 600 makes that 312.
  eased = with_minimum(none).pair(-6, -12)
  expect eased == (-139, -279)
  expect with_minimum(each(121, 311, 312)).pair(-6, -12) == eased
  expect with_minimum(314).pair(-6, -12) == (-140, -280)
}

test "a lock wins over the minimum, but the push beside it is raised" {
  response = with_minimum(100)
  expect response.pair(7, 0) == (41, 0)
  expect response.pair(7, -3) == (91, -39)
}

test "the top speed wins over the minimum" {
  response = with_minimum(each(600, 601, 32767))
  expect response.pair(0, -3) == (0, -600) and response.pair(0, -31) == (0, -600)
  expect response.pair(-5, 5) == (-424, 424)
}
