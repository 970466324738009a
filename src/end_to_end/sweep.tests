// Steers through every position of the stick. The tests list those themselves, and not by
// grid.stet.
import server/scenarios { run_command }

// Each is (x, y) in steps from the center, in rows from the top left.
pub fn every_position() -> List<(Int, Int)> {
  var positions = List<(Int, Int)>()
  for y in -31..=31 {
    for x in -31..=31 { positions.push((x, y)) }
  }

  positions
}

// The velocity at each position.
pub type Velocities = Map<(Int, Int), (Int, Int)>

// What a command prints for each position.
pub fn velocities_from(command: Str) -> Velocities {
  positions = every_position()
  input = positions.map(((x, y)) => "{128 + 4 * x},{128 + 4 * y}\n").join("")
  var lines = run_command(command, input: input).stdout.lines()
  expect lines.pop() == "0,0"  // The last position is a push, so the end has to stop the pointer.
  expect lines.size == 3969

  Map.of_pairs(List.filled_by(3969, at => (positions[at], velocity_in(lines[at]))))
}

fn velocity_in(line: Str) -> (Int, Int) {
  [x, y] = line.split(',').filter_map(axis => axis.to_int()) else panic("a velocity has two axes")
  (x, y)
}

pub fn speed_of(velocity: (Int, Int)) -> F64 {
  F64(velocity.0 * velocity.0 + velocity.1 * velocity.1).sqrt()
}
