expect all_positions().size == 3969
expect all_positions()[0] == Position { x: -31, y: -31 }
expect all_positions()[64] == Position { x: -30, y: -30 }

expect Velocity { x: -3, y: 4 }.speed() == 5
expect Velocity { x: 1, y: 1 }.speed() == 2
expect Velocity { x: -32768, y: -32768 }.speed() == 46341
