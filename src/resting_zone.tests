const lopsided = Zone { left: 1, right: 6, up: 2, down: 4 }

test "a push is measured from the zone's edge" {
  expect lopsided.push(Position { x: 6, y: -2 }) == 0
  expect lopsided.push(Position { x: 7, y: 0 }) == 1
  expect lopsided.push(Position { x: -7, y: 0 }) == 6
  expect lopsided.push(Position { x: 0, y: -7 }) == 5
  expect lopsided.push(Position { x: 9, y: 8 }) == 5
  expect Zone { left: 0, right: 0, up: 0, down: 0 }.push(Position { x: 31, y: -31 }) == max_push
}

test "a zone is drawn around the samples and the center" {
  expect Zone.around([Position { x: 5, y: -1 }, Position { x: 3, y: 3 }]) == lopsided
  expect Zone.around([Position { x: -29, y: 0 }]) == Zone { left: 30, right: 1, up: 1, down: 1 }
  expect Zone.around([Position { x: 0, y: each(-30, 30, 31) }]) is none
}
