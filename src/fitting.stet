// Fits a profile to the user's samples and choices.
import ./compass { Direction }
import ./grid { Position }
import ./grouped_samples { GroupedSamples }
import ./home { Home }
import ./profile { Curve, MinSpeed, Profile, TopSpeed }
import ./reach { DirectionReach, are_estimated, are_measured, measure_reaches }
import ./rest_point { is_rest_point, rest_point_of }
import ./resting_zone { Reach, Zone }
import ./shortfall { Shortfall, are_half_short, are_unusable, first_shortfall }
import ./speed_table { rises_to, table_for }

pub data Choices {
  top_speed: TopSpeed,
  locked: List<Direction> = [],
  zone: Zone? = none,
  from_rest: Bool = false,
  min_speed: MinSpeed? = none,
}

// Each reaching sample is a place where the user held a comfortable full push.
pub data Samples { resting: List<Position>, reaching: List<Position> }

pub type Problem =
  | no_resting_samples
  | no_reaching_samples(origin: Position)
  | rests_at_rim
  | rests_outside_zone(Position)
  | too_few_get_out(Shortfall)

// A profile, and what the user should know about how it was made.
pub data Fit { profile: Profile, reaches: List<DirectionReach>, restless_samples: Int }

pub spec fn Fit.home(self) -> Home { Home { zone: @profile.zone, origin: @profile.origin() } }

// Whether the zone leaves out the origin, or the reaching samples are unusable from there, or too
// many of some direction's are short.
spec fn cannot_fit(samples: Samples, zone: Zone, from_rest: Bool) -> Bool {
  require samples.resting.size > 0

  origin = if from_rest { rest_point_of(samples.resting) } else { Position { x: 0, y: 0 } }
  home = Home { zone, origin }
  not zone.holds(origin)
    or are_unusable(samples.reaching, home)
    or any direction: Direction { are_half_short(direction, samples.reaching, home) }
}

pub fn fit(samples: Samples, choices: Choices) -> Fit {
  // The user's choices reach the profile unchanged.
  claim if succeeds {
    result.profile.top_speed == choices.top_speed
      and result.profile.min_speed == choices.min_speed
      and (choices.zone is none or choices.zone == result.profile.zone)
      and every direction: Direction {
        result.profile.locks(direction) == choices.locked.has(direction)
      }
  }

  // Unless they chose a zone, it holds every place where their hand rested.
  claim if succeeds and choices.zone is none {
    every sample in samples.resting { result.profile.zone.holds(sample) }
  }

  // There's a rest point just when they asked for one, and it's the median of where they rested.
  claim if succeeds { (result.profile.rest_point is not none) == choices.from_rest }
  claim if succeeds and result.profile.rest_point is some(point) {
    is_rest_point(point, samples.resting)
  }

  // A direction's reach comes from its own samples, or if it has none, from its neighbors'.
  claim if succeeds {
    are_measured(result.reaches, samples.reaching, result.home())
  }

  claim if succeeds { are_estimated(result.reaches, result.home()) }

  // Each unlocked direction's table gets to the top speed at that direction's reach.
  claim if succeeds {
    every measured in result.reaches {
      if result.profile.listed_curve(measured.direction) is :fitted(speeds) {
        rises_to(speeds, measured.reach, choices.top_speed)
      }
    }
  }

  // The warning about drift counts every resting sample that the zone leaves out.
  claim if succeeds {
    result.restless_samples
      == samples.resting.count(sample => not result.profile.zone.holds(sample))
  }

  // Most pushes up, down, left and right get past the zone's edge on that side.
  claim if succeeds {
    every direction: Direction {
      not are_half_short(direction, samples.reaching, result.home())
    }
  }

  // Usable samples are never refused.
  claim if (choices.zone else Zone.around(samples.resting)) is some(zone) {
    fails == (samples.resting.size == 0 or cannot_fit(samples, zone, choices.from_rest))
      and if succeeds { result.profile.zone == zone }
  } else {
    fails
  }

  // Only a zone that they chose can leave out the rest point.
  claim if fails Problem(:rests_outside_zone(point)) {
    choices.zone is some(zone) and not zone.holds(point)
  }

  claim never panics

  if samples.resting.is_empty() { fail Problem.no_resting_samples }
  zone = choices.zone else Zone.around(samples.resting) else fail Problem.rests_at_rim
  rest_point = if choices.from_rest { some(rest_point_of(samples.resting)) } else { none }
  origin = rest_point else grid.center
  if not zone.contains(origin) { fail Problem.rests_outside_zone(origin) }

  grouped = GroupedSamples(samples.reaching, Home { zone, origin })
  if grouped.are_all_at_origin() { fail Problem.no_reaching_samples(origin) }
  if first_shortfall(grouped) is some(found) { fail Problem.too_few_get_out(found) }

  reaches = measure_reaches(grouped)
  curves =
    Direction.all.map(direction => curve_for(direction, reaches[Int(direction)].reach, choices))

  Fit {
    profile: Profile {
      zone,
      top_speed: choices.top_speed,
      curves,
      rest_point,
      min_speed: choices.min_speed,
    },
    reaches,
    restless_samples: samples.resting.count(sample => not zone.contains(sample)),
  }
}

fn curve_for(direction: Direction, reach: Reach, choices: Choices) -> Curve {
  if choices.locked.has(direction) { :locked } else { :fitted(table_for(reach, choices.top_speed)) }
}
