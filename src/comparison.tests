import ./protractor

fn cell_with(before: (i16, i16), after: (i16, i16)) -> Cell {
  Cell {
    position: Position { x: 3, y: 4 },
    before: Velocity { x: before.0, y: before.1 },
    after: Velocity { x: after.0, y: after.1 },
  }
}

fn change(before: (i16, i16), after: (i16, i16)) -> Change { cell_with(before, after).change() }

expect change((0, 0), (0, 0)) == :same
expect change((3, 4), (3, 4)) == :same
expect change((-3, 4), (-3, 5)) == :faster
expect change((-3, 4), (-2, 4)) == :slower
expect change((3, 4), (0, 0)) == :stopped
expect change((0, 0), (0, 1)) == :started
expect change((3, 4), (4, 3)) == :same_speed
expect change((3, 4), (-4, 3)).label == "the same speed, turned"

// These are 22.48 and 22.504 degrees.
expect not cell_with((9, 0), (29, 12)).is_turned_far()
expect cell_with((9, 0), (70, -29)).is_turned_far()

expect cell_with((3, 4), (-3, -4)).is_turned_far()
expect not cell_with((0, 0), (3, 4)).is_turned_far()
expect not cell_with((3, 4), (0, 0)).is_turned_far()
expect not cell_with((-32768, -32768), (-32768, -32768)).is_turned_far()

test "a turn is far just when a protractor says so" (cell: Cell) {
  before = (Int(cell.before.x), Int(cell.before.y))
  after = (Int(cell.after.x), Int(cell.after.y))
  expect cell.is_turned_far() == protractor.are_far_apart(before, after)
}
