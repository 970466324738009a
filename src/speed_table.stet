// The shape of an unlocked direction's table.
import ./profile { Speed, Table, TopSpeed }
import ./resting_zone { Reach }

// Whether a table rises from nothing in the zone to the top speed at the reach. On the way, it's
// between a straight line and a square law, except that no push is too slow to move the pointer.
pub spec fn rises_to(speeds: Table, reach: Reach, top_speed: TopSpeed) -> Bool {
  speeds[0] == 0 and every push in 1..speeds.size {
    speeds[push - 1] <= speeds[push] and is_on_the_way(speeds[push], push, reach, top_speed)
  }
}

spec fn is_on_the_way(speed: Int, push: Int, reach: Int, top_speed: Int) -> Bool {
  if push >= reach { return speed == top_speed }
  speed >= 2
    and (speed == 2 or speed * reach <= top_speed * push)
    and (speed + 1) * reach * reach > top_speed * push * push
}

pub fn table_for(reach: Reach, top_speed: TopSpeed) -> Table {
  claim rises_to(result, reach, top_speed)

  List.filled_by(resting_zone.max_push + 1, push => speed_at(push, reach, top_speed))
}

// A quarter linear and the rest quadratic, which is close to the old curve's shape. So it starts
// gently, for small targets, but gets to the top speed at the user's reach and not at the rim.
fn speed_at(push: resting_zone.Push, reach: Reach, top_speed: TopSpeed) -> Speed {
  claim result <= top_speed
  claim (result == 0) == (push == 0)
  claim if push >= reach { result == top_speed }
  claim if push > 0 { is_on_the_way(result, push, reach, top_speed) }

  if push == 0 { return 0 }
  if push >= reach { return top_speed }
  max(top_speed * push * (reach + 3 * push) / (4 * reach * reach), profile.slowest)
}
