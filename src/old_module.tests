// These tests call the real C code.

fn centered(x: u8, y: u8) -> (Int, Int) {
  position = OldModule.center(Reading { x, y })
  (position.x, position.y)
}

fn curve(x: grid.Coordinate, y: grid.Coordinate) -> (Int, Int) {
  velocity = OldModule.curve(Position { x, y })
  (Int(velocity.x), Int(velocity.y))
}

test "readings are centered on 128, at four counts to a step" {
  expect centered(128, 128) == (0, 0)
  expect centered(125, 131) == (0, 0)
  expect centered(124, 132) == (-1, 1)
  expect centered(0, 255) == (-31, 31)
}

test "every reading lands on the grid, in order, and each axis is centered alike" {
  for raw in 0..255 {
    (x, next_y) = centered(u8(raw), u8(raw + 1))
    expect next_y - x is 0 | 1
    expect centered(u8(raw + 1), u8(raw)) == (next_y, x)
  }
}

// An approval code doesn't cover the centering, so a change here moves every approved resting zone.
test "each reading's position stays the same from one version to the next" {
  for raw in 1..=255 {
    steps = (raw - 128) / 4
    expect centered(u8(raw), 128) == (steps, 0) and centered(128, u8(raw)) == (0, steps)
  }
}

test "the curve has a dead zone, a soft start and a full speed of 600" {
  expect curve(0, 0) == (0, 0)
  expect curve(2, 0) == (0, 0)
  expect curve(3, 0) == (6, 0)
  expect curve(0, -12) == (0, -108)
  expect curve(31, 0) == (600, 0)
  expect curve(-31, 31) == (-423, 423)
}

test "the curve is symmetric" (position: Position) {
  (x, y) = curve(position.x, position.y)
  expect curve(-position.x, position.y) == (-x, y)
  expect curve(position.y, position.x) == (y, x)
}

test "the old field holds the C curve's answer at every position" {
  field = old_field()
  for position in grid.all_positions() { expect field.at(position) == OldModule.curve(position) }
}
