test "the smallest change has a color of its own" {
  before = Velocity { x: 100, y: 0 }
  cell = Cell { position: Position { x: 1, y: -2 }, before, after: Velocity { x: 101, y: 0 } }
  expect change_square(cell, 32767).text()
    == "<rect x='5' y='-25' width='10' height='10' fill='#c0d9ef'>"
      + "<title>faster: 100 to 101</title></rect>\n"
}

expect speed_color.tint(0) == "#ffffff"
expect speed_color.tint(100) == "#0a7d5f"
