// The stick's readings and positions, and the pointer's velocity. As on a screen, x grows to the
// right and y grows downward.

// What the stick's two sensors report.
pub data Reading { x: u8, y: u8 }

// The old module's centering leaves this many steps on each side of the center.
pub const rim = 31

pub type Coordinate = Int where -rim <= it <= rim
pub data Position { x: Coordinate, y: Coordinate }

// In pixels a second.
pub data Velocity { x: i16, y: i16 }

pub const still = Velocity { x: 0, y: 0 }
