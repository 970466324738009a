// Fits a profile to the user's samples and choices.
import ./compass { Direction }
import ./grid { Position }
import ./grouped_samples { GroupedSamples }
import ./home { Home }
import ./median { is_median, median }
import ./profile { Curve, MinSpeed, Profile, TopSpeed }
import ./rest_point { is_rest_point, rest_point_of }
import ./resting_zone { Reach, Zone }
import ./shortfall { Shortfall, are_half_short, are_half_trapped, first_shortfall }
import ./speed_table { rises_to, table_for }

pub data Choices {
  top_speed: TopSpeed,
  locked: List<Direction> = [],
  zone: Zone? = none,
  from_rest: Bool = false,
  min_speed: MinSpeed? = none,
}

// Each reaching sample is a place where the user held a comfortable full push.
pub data Samples { resting: List<Position>, reaching: List<Position> }

pub type Problem =
  | no_resting_samples
  | no_reaching_samples(origin: Position)
  | rests_at_rim
  | rests_outside_zone(Position)
  | too_few_get_out(Shortfall)

// A profile, and what the user should know about how it was made.
pub data Fit { profile: Profile, reaches: List<DirectionReach>, restless_samples: Int }

pub spec fn Fit.home(self) -> Home { Home { zone: @profile.zone, origin: @profile.origin() } }

// With no samples, the reach is an estimate from the directions on each side.
pub data DirectionReach { direction: Direction, reach: Reach, sample_count: Int }

// Whether a reach is the median of the pushes, or all the room there is if the median is farther.
spec fn is_median_within(reach: Int, pushes: [Int], room: Int) -> Bool {
  if reach < room { return is_median(reach, pushes) }
  reach == room and 2 * pushes.count(push => push < room) < pushes.size
}

spec fn is_measured(measured: DirectionReach, pushes: [Int], home: Home) -> Bool {
  room = home.room_toward(measured.direction)
  measured.sample_count == pushes.size
    and (pushes.size == 0 or is_median_within(measured.reach, pushes, room))
}

// Whether each direction is in its place, with the count and the median of its own samples.
spec fn are_measured(reaches: [DirectionReach], reaching: [Position], home: Home) -> Bool {
  reaches.size == 8 and every at, measured in reaches {
    measured.direction == Direction.all[at]
      and is_measured(measured, home.pushes_toward(measured.direction, reaching), home)
  }
}

// The first reach that's known, at least this many eighths of a turn from a direction. `way` is 1
// for clockwise, and -1 for counterclockwise.
spec fn first_known(known: [Reach?], from: Int, way: Int, eighths: Int) -> Reach? {
  decreases 8 - eighths

  if eighths >= 8 or known.size != 8 { return none }
  known[(from + way * eighths).floor_mod(8)] else first_known(known, from, way, eighths + 1)
}

spec fn is_mean_of_nearest(reach: Int, known: [Reach?], at: Int, room: Int) -> Bool {
  first_known(known, at, -1, 1) is some(one)
    and first_known(known, at, 1, 1) is some(other)
    and reach == min((one + other) / 2, room)
}

spec fn known_reaches(reaches: [DirectionReach]) -> [Reach?] {
  reaches.map(each => if each.sample_count == 0 { none } else { some(each.reach) })
}

// Whether each direction with no samples has the mean of the nearest measured one on each side,
// or as much of that as there's room for.
spec fn are_estimated(reaches: [DirectionReach], home: Home) -> Bool {
  every at, each in reaches {
    if each.sample_count == 0 {
      is_mean_of_nearest(each.reach, known_reaches(reaches), at, home.room_toward(each.direction))
    }
  }
}

// Whether no sample is off the origin, or half or more of some direction's are inside the zone.
spec fn are_unusable(reaching: [Position], home: Home) -> Bool {
  (every direction: Direction { home.pushes_toward(direction, reaching).size == 0 })
    or any direction: Direction { are_half_trapped(direction, reaching, home) }
}

// Whether the zone leaves out the origin, or the reaching samples are unusable from there, or too
// many of some direction's are short.
spec fn cannot_fit(samples: Samples, zone: Zone, from_rest: Bool) -> Bool {
  require samples.resting.size > 0

  origin = if from_rest { rest_point_of(samples.resting) } else { Position { x: 0, y: 0 } }
  home = Home { zone, origin }
  not zone.holds(origin)
    or are_unusable(samples.reaching, home)
    or any direction: Direction { are_half_short(direction, samples.reaching, home) }
}

pub fn fit(samples: Samples, choices: Choices) -> Fit {
  // The user's choices reach the profile unchanged.
  claim if succeeds {
    result.profile.top_speed == choices.top_speed
      and result.profile.min_speed == choices.min_speed
      and (choices.zone is none or choices.zone == result.profile.zone)
      and every direction: Direction {
        result.profile.locks(direction) == choices.locked.has(direction)
      }
  }

  // Unless they chose a zone, it holds every place where their hand rested.
  claim if succeeds and choices.zone is none {
    every sample in samples.resting { result.profile.zone.holds(sample) }
  }

  // There's a rest point just when they asked for one, and it's the median of where they rested.
  claim if succeeds { (result.profile.rest_point is not none) == choices.from_rest }
  claim if succeeds and result.profile.rest_point is some(point) {
    is_rest_point(point, samples.resting)
  }

  // A direction's reach comes from its own samples, or if it has none, from its neighbors'.
  claim if succeeds {
    are_measured(result.reaches, samples.reaching, result.home())
  }

  claim if succeeds { are_estimated(result.reaches, result.home()) }

  // Each unlocked direction's table gets to the top speed at that direction's reach.
  claim if succeeds {
    every measured in result.reaches {
      if result.profile.listed_curve(measured.direction) is :fitted(speeds) {
        rises_to(speeds, measured.reach, choices.top_speed)
      }
    }
  }

  // The warning about drift counts every resting sample that the zone leaves out.
  claim if succeeds {
    result.restless_samples
      == samples.resting.count(sample => not result.profile.zone.holds(sample))
  }

  // Most pushes up, down, left and right get past the zone's edge on that side.
  claim if succeeds {
    every direction: Direction {
      not are_half_short(direction, samples.reaching, result.home())
    }
  }

  // Usable samples are never refused.
  claim if (choices.zone else Zone.around(samples.resting)) is some(zone) {
    fails == (samples.resting.size == 0 or cannot_fit(samples, zone, choices.from_rest))
      and if succeeds { result.profile.zone == zone }
  } else {
    fails
  }

  // Only a zone that they chose can leave out the rest point.
  claim if fails Problem(:rests_outside_zone(point)) {
    choices.zone is some(zone) and not zone.holds(point)
  }

  claim never panics

  if samples.resting.is_empty() { fail Problem.no_resting_samples }
  zone = choices.zone else Zone.around(samples.resting) else fail Problem.rests_at_rim
  rest_point = if choices.from_rest { some(rest_point_of(samples.resting)) } else { none }
  origin = rest_point else grid.center
  if not zone.contains(origin) { fail Problem.rests_outside_zone(origin) }

  grouped = GroupedSamples(samples.reaching, Home { zone, origin })
  if grouped.are_all_at_origin() { fail Problem.no_reaching_samples(origin) }
  if first_shortfall(grouped) is some(found) { fail Problem.too_few_get_out(found) }

  reaches = measure_reaches(grouped)
  curves =
    Direction.all.map(direction => curve_for(direction, reaches[Int(direction)].reach, choices))

  Fit {
    profile: Profile {
      zone,
      top_speed: choices.top_speed,
      curves,
      rest_point,
      min_speed: choices.min_speed,
    },
    reaches,
    restless_samples: samples.resting.count(sample => not zone.contains(sample)),
  }
}

fn measure_reaches(grouped: GroupedSamples) -> List<DirectionReach> {
  proved require not are_unusable(grouped.all, grouped.home)
  claim are_measured(result, grouped.all, grouped.home)
  claim are_estimated(result, grouped.home)

  measured = Direction.all.map(direction => measure_reach(direction, grouped))
  known = measured.map(found => found?.reach)
  reaches = Direction.all.map(
    direction => measured[Int(direction)] else estimate_reach(direction, known, grouped.home)
  )
  prove known_reaches(reaches) == known
  reaches
}

// Returns none if the direction has no samples.
fn measure_reach(direction: Direction, grouped: GroupedSamples) -> DirectionReach? {
  proved require not are_half_trapped(direction, grouped.all, grouped.home)
  spec wanted = grouped.home.pushes_toward(direction, grouped.all)
  claim (result is none) == (wanted.size == 0)
  claim if result is some(measured) {
    measured.direction == direction and is_measured(measured, wanted, grouped.home)
  }

  pushes = grouped.toward(direction).map(sample => Int(grouped.home.zone.push(sample)))
  prove pushes == wanted
  if pushes.is_empty() { return none }
  reach = min(median(pushes), grouped.home.room_toward(direction))
  DirectionReach { direction, reach, sample_count: pushes.size }
}

// Someone who can't hold a diagonal still passes through it, so it needs a table too.
fn estimate_reach(direction: Direction, known: [Reach?], home: Home) -> DirectionReach {
  require known.size == 8, known[Int(direction)] is none, known.any(reach => reach is not none)
  claim result.direction == direction and result.sample_count == 0
  claim is_mean_of_nearest(result.reach, known, Int(direction), home.room_toward(direction))

  sum = nearest_reach(direction, -1, known) + nearest_reach(direction, 1, known)
  reach = min(sum / 2, home.room_toward(direction))
  DirectionReach { direction, reach, sample_count: 0 }
}

fn nearest_reach(from: Direction, way: Int, known: [Reach?]) -> Reach {
  require known.size == 8, known[Int(from)] is none, known.any(reach => reach is not none)
  require way is -1 | 1
  claim first_known(known, Int(from), way, 1) == result

  for eighths in 1..8 {
    invariant first_known(known, Int(from), way, 1) == first_known(known, Int(from), way, eighths)

    if known[Int(from.rotated(way * eighths))] is some(reach) { return reach }
  }

  panic("some other direction was measured")
}

fn curve_for(direction: Direction, reach: Reach, choices: Choices) -> Curve {
  if choices.locked.has(direction) { :locked } else { :fitted(table_for(reach, choices.top_speed)) }
}
