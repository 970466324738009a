// The tests' own way to measure angles, in floats. It uses none of the code that it checks. As on a
// screen, y grows downward.

// In degrees clockwise from straight up.
pub fn bearing(x: Int, y: Int) -> F64 { F64(x).atan2(F64(-y)).to_degrees() }

// In degrees clockwise from straight right, as SVG turns a shape.
pub fn heading(x: Int, y: Int) -> F64 { F64(y).atan2(F64(x)).to_degrees() }

// The nearest of the eight directions.
pub fn direction_name(x: Int, y: Int) -> Text {
  clockwise = ["up", "up-right", "right", "down-right", "down", "down-left", "left", "up-left"]
  eighths = (bearing(x, y) / 45.0).round().to_int() else panic("a bearing is finite")
  clockwise[eighths.floor_mod(8)]
}

// Whether two velocities both move the pointer, and are more than 22.5 degrees apart.
pub fn are_far_apart(one: (Int, Int), other: (Int, Int)) -> Bool {
  turn = (heading(one.0, one.1) - heading(other.0, other.1)).abs()
  one != (0, 0) and other != (0, 0) and 22.5 < turn < 337.5
}
