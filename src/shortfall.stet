// Judges whether enough of each direction's reaching samples get out of the resting zone.
import ./compass { Direction }
import ./grid { Position }
import ./grouped_samples { GroupedSamples }
import ./home { Home }
import ./median { is_median }
import ./resting_zone { Zone }

// The ways that a sample can fail to get out, in the order that they're reported. A trapped one is
// inside the zone. One that's short of the edge may have veered out by another side, and so have a
// reach, though the same push made straight would move nothing.
pub type Miss = trapped | short_of_edge

// Half or more of this direction's samples miss in this way.
pub data Shortfall { direction: Direction, miss: Miss }

// Whether a direction has samples, and half or more of them are inside the zone.
pub spec fn are_half_trapped(direction: Direction, reaching: [Position], home: Home) -> Bool {
  is_median(0, home.pushes_toward(direction, reaching))
}

// Whether no sample is off the origin, or half or more of some direction's are inside the zone.
pub spec fn are_unusable(reaching: [Position], home: Home) -> Bool {
  (every direction: Direction { home.pushes_toward(direction, reaching).size == 0 })
    or any direction: Direction { are_half_trapped(direction, reaching, home) }
}

// Whether a sample fails to get past the zone's edge on one side. A diagonal has no such edge.
pub spec fn is_short(sample: Position, direction: Direction, zone: Zone) -> Bool {
  match direction {
    :up => sample.y >= -zone.up
    :down => sample.y <= zone.down
    :left => sample.x >= -zone.left
    :right => sample.x <= zone.right
    else => false
  }
}

// Whether a direction has samples, and half or more of them are short of its edge.
pub spec fn are_half_short(direction: Direction, reaching: [Position], home: Home) -> Bool {
  own = home.samples_toward(direction, reaching)
  0 < own.size <= 2 * own.count(sample => is_short(sample, direction, home.zone))
}

pub spec fn Shortfall.is_in(self, reaching: [Position], home: Home) -> Bool {
  match @miss {
    :trapped => are_half_trapped(@direction, reaching, home)
    :short_of_edge => are_half_short(@direction, reaching, home)
  }
}

pub fn first_shortfall(grouped: GroupedSamples) -> Shortfall? {
  claim if result is some(found) { found.is_in(grouped.all, grouped.home) }

  // A trapped direction comes before any that's short of its edge.
  claim if result?.miss != :trapped {
    every direction: Direction { not are_half_trapped(direction, grouped.all, grouped.home) }
  }

  claim if result is none {
    every direction: Direction { not are_half_short(direction, grouped.all, grouped.home) }
  }

  for miss in Miss.all {
    for direction in Direction.all {
      if half_miss(miss, direction, grouped) { return Shortfall { direction, miss } }
    }
  }

  none
}

fn half_miss(miss: Miss, direction: Direction, grouped: GroupedSamples) -> Bool {
  claim result == Shortfall { direction, miss }.is_in(grouped.all, grouped.home)

  own = grouped.toward(direction)
  missed = own.count(sample => misses(miss, sample, direction, grouped.home.zone))
  proof misses_are_counted(miss, own, direction, grouped.home.zone)
  not own.is_empty() and 2 * missed >= own.size
}

proof fn misses_are_counted(miss: Miss, own: [Position], direction: Direction, zone: Zone) {
  spec missed = own.count(sample => misses(miss, sample, direction, zone))
  spec pushes = own.map(sample => Int(zone.push(sample)))
  claim pushes.count(push => push < 0) == 0
  claim if miss is :trapped { missed == pushes.count(push => push <= 0) }
  claim if miss is :short_of_edge {
    missed == own.count(sample => is_short(sample, direction, zone))
  }
}

fn misses(miss: Miss, sample: Position, direction: Direction, zone: Zone) -> Bool {
  match miss {
    :trapped => zone.contains(sample)
    :short_of_edge => edge_toward(direction, zone) is some(edge)
      and direction.x * sample.x + direction.y * sample.y <= edge
  }
}

fn edge_toward(direction: Direction, zone: Zone) -> resting_zone.Extent? {
  match direction {
    :up => zone.up
    :down => zone.down
    :left => zone.left
    :right => zone.right
    else => none
  }
}
