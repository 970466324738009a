import ./protractor

expect direction_of(Offset { x: 0, y: 0 }) is none
expect direction_of(Offset { x: 0, y: -1 }) == :up
expect direction_of(Offset { x: 29, y: 12 }) == :right
expect direction_of(Offset { x: 12, y: 5 }) == :down_right

expect Direction.up.rotated(-1) == :up_left
expect Direction.left.rotated(3) == :up_right

test "every offset has the direction that a protractor gives" {
  for y in -62..=62 {
    for x in -62..=62 {
      if x == 0 and y == 0 { continue }
      expect direction_of(Offset { x, y })?.label == protractor.direction_name(x, y)
    }
  }
}

expect lean_of(Offset { x: 9, y: 0 }) == Lean { toward: :right, percent: 0 }
expect lean_of(Offset { x: 20, y: -4 }) == Lean { toward: :up_right, percent: 48 }
expect lean_of(Offset { x: 29, y: 12 }) == Lean { toward: :down_right, percent: 99 }
expect lean_of(Offset { x: 12, y: 5 }) == Lean { toward: :right, percent: 99 }
