// The resting zone is a box around the center. Its sides are separate, since a hand may rest
// off-center or shake more one way than another.
import ./grid { Position }

// How many steps the zone extends from the center. It always leaves the rim outside.
pub type Extent = Int where 0 <= it < grid.rim

pub data Zone { left: Extent, right: Extent, up: Extent, down: Extent }

// The zone's edge is inside it.
pub fn Zone.contains(self, position: Position) -> Bool {
  -@left <= position.x <= @right and -@up <= position.y <= @down
}

// From the center to a corner of the grid, rounded up.
pub const max_push = 44

// How many steps the stick is from the nearest point of the zone, rounded up.
pub type Push = Int where 0 <= it <= max_push

pub fn Zone.push(self, position: Position) -> Push {
  claim (result == 0) == @contains(position)

  x = max(max(position.x - @right, -@left - position.x), 0)
  y = max(max(position.y - @down, -@up - position.y), 0)
  grid.root_rounded_up(x * x + y * y)
}

// Room for a hand that shakes a little more than it did in the samples.
const margin = 1

// The smallest zone that holds every sample with a margin, or none if that would meet the rim.
pub fn Zone.around(samples: [Position]) -> Zone? {
  claim if result is some(zone) {
    every sample in samples { zone.contains(sample) }
  }

  claim (result is not none)
    == every sample in samples { max(sample.x.abs(), sample.y.abs()) + margin < grid.rim }

  var zone = Zone { left: margin, right: margin, up: margin, down: margin }
  for sample in samples {
    zone.left = try Extent.of(max(zone.left, margin - sample.x))
    zone.right = try Extent.of(max(zone.right, margin + sample.x))
    zone.up = try Extent.of(max(zone.up, margin - sample.y))
    zone.down = try Extent.of(max(zone.down, margin + sample.y))
  }

  zone
}
