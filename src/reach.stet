// Measures each direction's reach from its samples, or estimates it from its neighbors'.
import ./compass { Direction }
import ./grid { Position }
import ./grouped_samples { GroupedSamples }
import ./home { Home }
import ./median { is_median, median }
import ./resting_zone { Reach }
import ./shortfall { are_half_trapped, are_unusable }

// With no samples, the reach is an estimate from the directions on each side.
pub data DirectionReach { direction: Direction, reach: Reach, sample_count: Int }

// Whether each direction is in its place, with the count and the median of its own samples.
pub spec fn are_measured(reaches: [DirectionReach], reaching: [Position], home: Home) -> Bool {
  reaches.size == 8 and every at, measured in reaches {
    measured.direction == Direction.all[at]
      and is_measured(measured, home.pushes_toward(measured.direction, reaching), home)
  }
}

// Whether each direction with no samples has the mean of the nearest measured one on each side,
// or as much of that as there's room for.
pub spec fn are_estimated(reaches: [DirectionReach], home: Home) -> Bool {
  every at, each in reaches {
    if each.sample_count == 0 {
      is_mean_of_nearest(each.reach, known_reaches(reaches), at, home.room_toward(each.direction))
    }
  }
}

spec fn known_reaches(reaches: [DirectionReach]) -> [Reach?] {
  reaches.map(each => if each.sample_count == 0 { none } else { some(each.reach) })
}

pub fn measure_reaches(grouped: GroupedSamples) -> List<DirectionReach> {
  proved require not are_unusable(grouped.all, grouped.home)
  claim are_measured(result, grouped.all, grouped.home)
  claim are_estimated(result, grouped.home)

  measured = Direction.all.map(direction => measure_reach(direction, grouped))
  known = measured.map(found => found?.reach)
  reaches = Direction.all.map(
    direction => measured[Int(direction)] else estimate_reach(direction, known, grouped.home)
  )
  prove known_reaches(reaches) == known
  reaches
}

spec fn is_measured(measured: DirectionReach, pushes: [Int], home: Home) -> Bool {
  room = home.room_toward(measured.direction)
  measured.sample_count == pushes.size
    and (pushes.size == 0 or is_median_within(measured.reach, pushes, room))
}

// Whether a reach is the median of the pushes, or all the room there is if the median is farther.
spec fn is_median_within(reach: Int, pushes: [Int], room: Int) -> Bool {
  if reach < room { return is_median(reach, pushes) }
  reach == room and 2 * pushes.count(push => push < room) < pushes.size
}

// Returns none if the direction has no samples.
fn measure_reach(direction: Direction, grouped: GroupedSamples) -> DirectionReach? {
  proved require not are_half_trapped(direction, grouped.all, grouped.home)
  spec wanted = grouped.home.pushes_toward(direction, grouped.all)
  claim (result is none) == (wanted.size == 0)
  claim if result is some(measured) {
    measured.direction == direction and is_measured(measured, wanted, grouped.home)
  }

  pushes = grouped.toward(direction).map(sample => Int(grouped.home.zone.push(sample)))
  prove pushes == wanted
  if pushes.is_empty() { return none }
  reach = min(median(pushes), grouped.home.room_toward(direction))
  DirectionReach { direction, reach, sample_count: pushes.size }
}

spec fn is_mean_of_nearest(reach: Int, known: [Reach?], at: Int, room: Int) -> Bool {
  first_known(known, at, -1, 1) is some(one)
    and first_known(known, at, 1, 1) is some(other)
    and reach == min((one + other) / 2, room)
}

// Someone who can't hold a diagonal still passes through it, so it needs a table too.
fn estimate_reach(direction: Direction, known: [Reach?], home: Home) -> DirectionReach {
  require known.size == 8, known[Int(direction)] is none, known.any(reach => reach is not none)
  claim result.direction == direction and result.sample_count == 0
  claim is_mean_of_nearest(result.reach, known, Int(direction), home.room_toward(direction))

  sum = nearest_reach(direction, -1, known) + nearest_reach(direction, 1, known)
  reach = min(sum / 2, home.room_toward(direction))
  DirectionReach { direction, reach, sample_count: 0 }
}

// The first reach that's known, at least this many eighths of a turn from a direction. `way` is 1
// for clockwise, and -1 for counterclockwise.
spec fn first_known(known: [Reach?], from: Int, way: Int, eighths: Int) -> Reach? {
  decreases 8 - eighths

  if eighths >= 8 or known.size != 8 { return none }
  known[(from + way * eighths).floor_mod(8)] else first_known(known, from, way, eighths + 1)
}

fn nearest_reach(from: Direction, way: Int, known: [Reach?]) -> Reach {
  require known.size == 8, known[Int(from)] is none, known.any(reach => reach is not none)
  require way is -1 | 1
  claim first_known(known, Int(from), way, 1) == result

  for eighths in 1..8 {
    invariant first_known(known, Int(from), way, 1) == first_known(known, Int(from), way, eighths)

    if known[Int(from.rotated(way * eighths))] is some(reach) { return reach }
  }

  panic("some other direction was measured")
}
