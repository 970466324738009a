// What takes the old curve's place: the user's choices, and a table for each unlocked direction.
import json { Json }
import ./compass { Direction }
import ./grid { Offset, Position }
import ./resting_zone { Zone }

// In pixels a second. The old module's velocities have 16 bits.
const fastest = 32767
pub type Speed = Int where 0 <= it <= fastest

// Any slower, and a diagonal would round to no movement.
pub const slowest = 2
pub type TopSpeed = Int where slowest <= it <= fastest
pub type MinSpeed = Int where slowest <= it <= fastest

// A speed for each push beyond the resting zone, from 0 up.
pub type Table = List<Speed> where it.size == resting_zone.max_push + 1

pub type Curve = locked | fitted(Table)

// `curves` is in the order of Direction.all. Only a fit with --from-rest has a rest point.
// `min_speed` may be above the top speed in a fit that an earlier version saved.
pub data Profile {
  zone: Zone,
  top_speed: TopSpeed,
  curves: List<Curve>,
  rest_point: Position? = none,
  min_speed: MinSpeed? = none,
}
  where curves.size == 8,
    curves.all(curve => curve.stays_within(top_speed)),
    zone.contains(rest_point else grid.center), "the rest point is outside the resting zone"

pub Profile is Json { is_saved = true }

fn Curve.stays_within(self, top_speed: Int) -> Bool {
  match self {
    :locked => true
    :fitted(speeds) => speeds.all(speed => speed <= top_speed)
  }
}

// What the minimum makes of a speed. Claims use this and not `apply_minimum`, so that a slip there
// can't change a rule as well.
pub spec fn Profile.promised_speed(self, speed: Int) -> Int {
  if @min_speed is some(minimum) and speed < minimum { min(minimum, @top_speed) } else { speed }
}

// Brings a slow speed up to the minimum, but never past the top speed.
pub fn Profile.apply_minimum(self, speed: Speed) -> Speed {
  claim if speed <= @top_speed { result == @promised_speed(speed) }

  minimum = @min_speed else return speed
  max(speed, min(minimum, @top_speed))
}

// Where the directions start.
pub fn Profile.origin(self) -> Position {
  claim if @rest_point is some(rest) { result == rest } else { result.x == 0 and result.y == 0 }
  claim @zone.holds(result)

  @rest_point else grid.center
}

// The way that the stick is pushed when it's at a position.
pub fn Profile.aim(self, position: Position) -> Offset {
  claim result.x == position.x - @origin().x and result.y == position.y - @origin().y

  position.offset_from(@origin())
}

// The curve that's listed in a direction's place. Claims use this and `locks`, and not the two
// lookups below, so that a slip in those can't change a rule as well.
pub spec fn Profile.listed_curve(self, direction: Direction) -> Curve {
  match direction {
    :up => @curves[0]
    :up_right => @curves[1]
    :right => @curves[2]
    :down_right => @curves[3]
    :down => @curves[4]
    :down_left => @curves[5]
    :left => @curves[6]
    :up_left => @curves[7]
  }
}

pub spec fn Profile.locks(self, direction: Direction) -> Bool {
  @listed_curve(direction) is not :fitted(_)
}

pub fn Profile.curve(self, direction: Direction) -> read Curve {
  claim result == @listed_curve(direction)

  @curves[Int(direction)]
}

pub fn Profile.is_locked(self, direction: Direction) -> Bool {
  claim result == @locks(direction)

  @curve(direction) is :locked
}
