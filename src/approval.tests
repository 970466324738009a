import ./compass { Direction }
import ./profile { Curve, Profile }
import ./resting_zone { Zone }

// Every push goes at 100, but for the first step toward `nudged`. The old curve is still, but for
// its velocity at the top left.
fn steady(nudged: Direction? = none, old_corner: Velocity = grid.still) -> Response {
  curves = Direction.all.map(direction => {
    Curve.fitted(List.filled_by(45, push => if direction == nudged and push == 1 {
      99
    } else {
      100
    }))
  })

  zone = Zone { left: 0, right: 0, up: 0, down: 0 }
  velocities =
    List.filled_by(grid.position_count, at => if at == 0 { old_corner } else { grid.still })
  Response(Profile { zone, top_speed: 100, curves }, grid.Field { velocities })
}

test "a change to one axis of one new velocity changes the code" {
  nudged = steady(each(Direction.up, :right, :down, :left))
  plain = steady()
  expect grid.all_positions().count(position => nudged.at(position) != plain.at(position)) == 1
  expect code_of(nudged) != code_of(plain)
}

test "a change to one axis of one old velocity changes the code" {
  old_corner = each(Velocity { x: 1, y: 0 }, Velocity { x: 0, y: 1 })
  expect code_of(steady(old_corner: old_corner)) != code_of(steady())
}
