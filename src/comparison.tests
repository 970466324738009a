fn change(before: (i16, i16), after: (i16, i16)) -> Change {
  Cell {
    position: Position { x: 3, y: 4 },
    before: Velocity { x: before.0, y: before.1 },
    after: Velocity { x: after.0, y: after.1 },
  }.change()
}

expect change((0, 0), (0, 0)) == :same
expect change((3, 4), (3, 4)) == :same
expect change((-3, 4), (-3, 5)) == :faster
expect change((-3, 4), (-2, 4)) == :slower
expect change((3, 4), (0, 0)) == :stopped
expect change((0, 0), (0, 1)) == :started
expect change((3, 4), (4, 3)) == :turned
expect change((3, 4), (-4, 3)).label == "the same speed, turned"
