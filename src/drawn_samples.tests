// Samples for tests, whether they're written out or drawn.
import ./compass
import ./grid { Position }
import ./resting_zone { Zone }

pub fn positions(pairs: [(Int, Int)]) -> List<Position> { pairs.map(((x, y)) => Position { x, y }) }

// Leaves out the samples inside the zone, and a direction's that are short of its edge if they'd
// get the fit refused. Directions start at the center.
pub fn usable(reaching: [Position], zone: Zone) -> List<Position> {
  outside = reaching.filter(sample => not zone.contains(sample))
  outside.filter(sample => {
    own = outside.filter(other => direction_of(other) == direction_of(sample))
    not is_short(sample, zone) or 2 * own.count(other => is_short(other, zone)) < own.size
  })
}

fn direction_of(sample: Position) -> compass.Direction? {
  compass.direction_of(sample.offset_from(grid.center))
}

fn is_short(sample: Position, zone: Zone) -> Bool {
  match direction_of(sample) {
    some(:up | :down) => zone.contains(Position { x: 0, y: sample.y })
    some(:left | :right) => zone.contains(Position { x: sample.x, y: 0 })
    else => false
  }
}
