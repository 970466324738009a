// The eight directions. Each is a wedge of 45 degrees that starts at an origin, which is the
// stick's center or the user's rest point. Offsets here are from that origin.
import ./grid { Offset, Position }

// They're in clockwise order, and (x, y) points along the middle of each wedge.
pub table Direction | label: Str   | x: Int | y: Int {
  up                | "up"         | 0      | -1
  up_right          | "up-right"   | 1      | -1
  right             | "right"      | 1      | 0
  down_right        | "down-right" | 1      | 1
  down              | "down"       | 0      | 1
  down_left         | "down-left"  | -1     | 1
  left              | "left"       | -1     | 0
  up_left           | "up-left"    | -1     | -1
}

// The direction that's this many eighths of a turn clockwise from this one.
pub fn Direction.rotated(self, eighths: Int) -> Direction {
  Direction.all[(Int(self) + eighths).floor_mod(8)]
}

// How many steps the middle of this direction runs before x or y meets the rim.
pub fn Direction.steps_to_rim(self, origin: Position) -> Int {
  across = grid.rim - @x * origin.x
  down = grid.rim - @y * origin.y
  if @x == 0 { down } else if @y == 0 { across } else { min(across, down) }
}

// The position that's this many steps along the middle of this direction.
pub fn Direction.along_middle(self, origin: Position, steps: Int) -> Position {
  require 0 <= steps <= @steps_to_rim(origin)

  Position { x: origin.x + @x * steps, y: origin.y + @y * steps }
}

// Whether an offset is less than 22.5 degrees from the direction. The tangent of that angle is
// the square root of 2, less 1.
pub spec fn Direction.holds(self, offset: Offset) -> Bool {
  along = @x * offset.x + @y * offset.y
  across = (@x * offset.y - @y * offset.x).abs()
  along > 0 and (along + across) * (along + across) < 2 * along * along
}

// The slope of the border between two directions, from the nearer axis. It's so near the tangent
// of 22.5 degrees that no offset falls between them.
pub const border_rise = 29
pub const border_run = 70

// Only the origin has no direction.
pub fn direction_of(offset: Offset) -> Direction? {
  claim every direction: Direction { (result == direction) == direction.holds(offset) }
  claim (result is none) == (offset.x == 0 and offset.y == 0)

  width = offset.x.abs()
  height = offset.y.abs()
  x = if border_run * width < border_rise * height { 0 } else { offset.x.sign() }
  y = if border_run * height < border_rise * width { 0 } else { offset.y.sign() }
  direction_by_signs(x, y)
}

table direction_by_signs(x: Int, y: Int) -> Direction? {
  0  | -1 => :up
  1  | -1 => :up_right
  1  | 0  => :right
  1  | 1  => :down_right
  0  | 1  => :down
  -1 | 1  => :down_left
  -1 | 0  => :left
  -1 | -1 => :up_left
  _  | _  => none
}

// 1 if (x, y) is clockwise from the middle of the direction, -1 if it's counterclockwise, or
// else 0.
pub spec fn Direction.side_of(self, x: Int, y: Int) -> Int { (@x * y - @y * x).sign() }

pub spec fn Direction.has_on_middle(self, offset: Offset) -> Bool {
  @holds(offset) and @side_of(offset.x, offset.y) == 0
}

// Whether `other` is the next direction on the side where an offset is. For an offset in the
// middle of this direction, it's this one.
pub spec fn Direction.leans_toward(self, other: Direction, offset: Offset) -> Bool {
  @x * other.x + @y * other.y > 0 and @side_of(other.x, other.y) == @side_of(offset.x, offset.y)
}

// The direction that an offset leans toward from the middle of its own, and how far: 0 percent in
// the middle, and nearly 100 at their border.
pub data Lean { toward: Direction, percent: Int } where 0 <= percent <= 100

pub fn lean_of(offset: Offset) -> Lean {
  require offset.x != 0 or offset.y != 0
  claim every own: Direction {
    every other: Direction {
      if own.holds(offset) { (result.toward == other) == own.leans_toward(other, offset) }
    }
  }

  direction = direction_of(offset) else panic("only the origin has no direction")
  along = direction.x * offset.x + direction.y * offset.y
  clockwise = direction.x * offset.y - direction.y * offset.x

  // At the border, clockwise / along is 100 / 241.4.
  Lean { toward: direction.rotated(clockwise.sign()), percent: 241 * clockwise.abs() / along }
}
