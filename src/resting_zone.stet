// The resting zone is a box around the center. Its sides are separate, since a hand may rest
// off-center or shake more one way than another.
import ./grid { Position }

// How many steps the zone extends from the center. It always leaves the rim outside.
pub type Extent = Int where 0 <= it < grid.rim

pub data Zone { left: Extent, right: Extent, up: Extent, down: Extent }

// Whether a position is no farther out than the zone is on that side, so its edge is inside it.
// Claims use this and not `contains`, so that a slip there can't change the rule as well.
pub spec fn Zone.holds(self, position: Position) -> Bool {
  width = if position.x < 0 { @left } else { @right }
  height = if position.y < 0 { @up } else { @down }
  position.x.abs() <= width and position.y.abs() <= height
}

pub fn Zone.contains(self, position: Position) -> Bool {
  claim result == @holds(position)

  -@left <= position.x <= @right and -@up <= position.y <= @down
}

// From the center to a corner of the grid, rounded up.
pub const max_push = 44

// How many steps the stick is from the nearest point of the zone, rounded up.
pub type Push = Int where 0 <= it <= max_push

// A comfortable full push, which has to leave the zone.
pub type Reach = Push where it > 0

spec fn distance_squared(a: Position, b: Position) -> Int {
  (a.x - b.x) * (a.x - b.x) + (a.y - b.y) * (a.y - b.y)
}

spec fn is_within_steps(a: Position, b: Position, steps: Int) -> Bool {
  steps >= 0 and distance_squared(a, b) <= steps * steps
}

proof fn square_grows(small: Int, large: Int) {
  require 0 <= small <= large.abs()
  claim small * small <= large * large
}

pub fn Zone.push(self, position: Position) -> Push {
  claim (result == 0) == @holds(position)

  // Some of the zone is within that many steps, and none of it is within fewer.
  claim any inside: Position { @holds(inside) and is_within_steps(inside, position, result) }
  claim every inside: Position {
    if @holds(inside) { not is_within_steps(inside, position, result - 1) }
  }

  x = max(max(position.x - @right, -@left - position.x), 0)
  y = max(max(position.y - @down, -@up - position.y), 0)
  push = grid.root_rounded_up(x * x + y * y)

  spec nearest = Position { x: position.x.clamp(-@left, @right), y: position.y.clamp(-@up, @down) }
  prove @holds(nearest) and is_within_steps(nearest, position, push)
  prove every inside: Position {
    if @holds(inside) { x * x + y * y <= distance_squared(inside, position) }
  } by {
    proof square_grows(x, inside.x - position.x)
    proof square_grows(y, inside.y - position.y)
  }

  push
}

// Room for a hand that shakes a little more than it did in the samples.
const margin = 1

spec fn is_one_beyond(extent: Int, distances: [Int]) -> Bool {
  extent >= 1
    and (every distance in distances { distance < extent })
    and (extent == 1 or distances.has(extent - 1))
}

// The smallest zone that holds every sample with a margin, or none if that would meet the rim.
pub fn Zone.around(samples: [Position]) -> Zone? {
  claim if result is some(zone) {
    every sample in samples { zone.holds(sample) }
  }

  // Each side is just one step beyond the farthest sample, or beyond the center.
  claim if result is some(zone) {
    is_one_beyond(zone.left, samples.map(sample => -sample.x))
      and is_one_beyond(zone.right, samples.map(sample => Int(sample.x)))
      and is_one_beyond(zone.up, samples.map(sample => -sample.y))
      and is_one_beyond(zone.down, samples.map(sample => Int(sample.y)))
  }

  claim (result is not none)
    == every sample in samples { max(sample.x.abs(), sample.y.abs()) + margin < grid.rim }

  var zone = Zone { left: margin, right: margin, up: margin, down: margin }
  for sample in samples {
    zone.left = try Extent.of(max(zone.left, margin - sample.x))
    zone.right = try Extent.of(max(zone.right, margin + sample.x))
    zone.up = try Extent.of(max(zone.up, margin - sample.y))
    zone.down = try Extent.of(max(zone.down, margin + sample.y))
  }

  zone
}
