// The stick's readings and positions, and the pointer's velocity. As on a screen, x grows to the
// right and y grows downward.
import csv

// What the stick's two sensors report.
pub data Reading { x: u8, y: u8 }
pub Reading is csv.Csv

// The old module's centering leaves this many steps on each side of the center.
pub const rim = 31

pub type Coordinate = Int where -rim <= it <= rim
pub data Position { x: Coordinate, y: Coordinate }

pub const center = Position { x: 0, y: 0 }

// The steps from one position to another.
pub type Span = Int where -2 * rim <= it <= 2 * rim
pub data Offset { x: Span, y: Span }

pub fn Position.offset_from(self, origin: Position) -> Offset {
  claim origin.x + result.x == @x and origin.y + result.y == @y

  Offset { x: @x - origin.x, y: @y - origin.y }
}

// In pixels a second.
pub data Velocity { x: i16, y: i16 }

pub const still = Velocity { x: 0, y: 0 }

// Speeds are compared by their squares, which are exact.
pub fn Velocity.speed_squared(self) -> Int { Int(@x) * @x + Int(@y) * @y }

// The speed, rounded up to a whole pixel a second.
pub fn Velocity.speed(self) -> Int {
  claim 0 <= result and @x * @x + @y * @y <= result * result
  claim result == 0 or (result - 1) * (result - 1) < @x * @x + @y * @y

  root_rounded_up(@speed_squared())
}

pub fn root_rounded_up(square: Int) -> Int {
  require 0 <= square
  claim 0 <= result and square <= result * result
  claim result == 0 or (result - 1) * (result - 1) < square

  root = square.isqrt()
  if root * root == square { root } else { root + 1 }
}

// Every position, in reading order.
pub fn all_positions() -> List<Position> {
  claim result.size == position_count
  claim every position: Position { result[position.index()] == position }

  List.filled_by(position_count, at => Position { x: at % side - rim, y: at / side - rim })
}

pub const side = 2 * rim + 1
pub const position_count = side * side

pub fn Position.index(self) -> Int { (@y + rim) * side + @x + rim }

// A velocity for each position, in the order of all_positions.
pub data Field { velocities: List<Velocity> } where velocities.size == position_count

// The velocity that's listed for a position, in rows from the top left. Claims use this and not
// `at`, so that a slip there can't change a rule as well.
pub spec fn Field.listed(self, position: Position) -> Velocity {
  @velocities[63 * (position.y + 31) + position.x + 31]
}

pub fn Field.at(self, position: Position) -> Velocity {
  claim result == @listed(position)

  @velocities[position.index()]
}
