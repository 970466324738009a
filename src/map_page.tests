import ./compass { Direction }
import ./drawn_samples
import ./fitting { Choices, Fit, Samples }
import ./map_layout { Point, reach_corners, square_of, unit }
import ./page_reading { Area, Picture, Spot, read_page }
import ./protractor
import ./response { Response }
import ./resting_zone { Zone }

test "the smallest change has a color of its own" {
  before = Velocity { x: 100, y: 0 }
  cell = Cell { position: Position { x: 1, y: -2 }, before, after: Velocity { x: 101, y: 0 } }
  expect change_square(cell, 32767).text()
    == "<rect x='5' y='-25' width='10' height='10' fill='#c0d9ef'>"
      + "<title>faster: 100 to 101</title></rect>\n"
}

const still_field = grid.Field { velocities: List.filled(grid.position_count, grid.still) }

fn compare_with_still(fit: Fit) -> Comparison {
  Comparison(fit, Response(fit.profile, still_field))
}

// The marks for someone who reaches this many steps along the middle of each direction, as they're
// read back from the markup.
fn marks_drawn(zone: Zone, locked: [Direction], steps: [Int]) -> Picture {
  reaching = Direction.all.map(direction => {
    Position { x: direction.x * steps[Int(direction)], y: direction.y * steps[Int(direction)] }
  })

  samples = Samples { resting: [Position { x: 0, y: 0 }], reaching }
  marks_of(fitting.fit(samples, Choices { top_speed: 600, locked, zone }))
}

fn marks_of(fit: Fit) -> Picture {
  marks = OriginParts(compare_with_still(fit)).marks
  read_page(picture("", [], marks).text()).pictures[0]
}

fn square_drawn(x: grid.Coordinate, y: grid.Coordinate) -> Area {
  unmarked = Marks { view: square_of(Position { x, y }), shapes: "" }
  page = picture("", [square(Position { x, y }, "#ffffff", "")], unmarked)
  read_page(page.text()).pictures[0].squares[0].area
}

const lopsided = Zone { left: 1, right: 6, up: 0, down: 4 }
const to_the_rim = [31; 8]

test "the box is drawn around the squares of the resting zone" (zone: Zone) {
  top_left = square_drawn(-zone.left, -zone.up)
  bottom_right = square_drawn(zone.right, zone.down)
  expect marks_drawn(zone, [], to_the_rim).boxes
    == [Area { ..top_left, right: bottom_right.right, bottom: bottom_right.bottom }]
}

type Steps = Int where 7 <= it <= 31

test "the reach line goes through the squares that the user reached" (steps: [Steps; 8]) {
  reached = Direction.all.map(direction => {
    square_drawn(direction.x * steps[Int(direction)], direction.y * steps[Int(direction)]).middle()
  })

  expect marks_drawn(lopsided, [], steps.map(each => Int(each))).reach == reached
}

test "a reach that's past the rim is drawn on the rim" {
  samples = Samples { resting: [Position { x: 0, y: 0 }], reaching: [Position { x: 31, y: 31 }] }
  fit = fitting.fit(samples, Choices { top_speed: 600 })
  expect reach_corners(compare_with_still(fit))[0] == Point { x: 0, y: -310 }
}

test "every reach that's listed is where the line is drawn" (reaching: List<Position>, zone: Zone) {
  outside = drawn_samples.usable(reaching, zone) + [Position { x: 31, y: 31 }]
  samples = Samples { resting: [Position { x: 0, y: 0 }], reaching: outside }
  fit = fitting.fit(samples, Choices { top_speed: 600, zone })
  for at, corner in reach_corners(compare_with_still(fit)) {
    push = zone.push(Position { x: corner.x / unit, y: corner.y / unit })

    // A diagonal step can add two to a push.
    expect push - fit.reaches[at].reach is 0 | 1
  }
}

test "each direction is named on its own side, and only the locked say so" (
  locked: List<Direction>,
) {
  drawn = marks_drawn(lopsided, locked, to_the_rim)
  sides = drawn.labels.map(each => protractor.direction_name(each.spot.x, each.spot.y))
  expect Set.of(sides).size == 8
  for at, each in drawn.labels {
    name = sides[at]
    is_locked = locked.any(direction => direction.label == name)
    expect each.text == if is_locked { "{name} (locked)" } else { name }

    // It's in the picture, and clear of the squares.
    expect drawn.view is some(view) and view.has(each.spot)
    expect max(each.spot.x.abs(), each.spot.y.abs()) > square_drawn(31, 31).right
  }
}

test "the borders are drawn halfway between the directions" {
  ends = marks_drawn(lopsided, [], to_the_rim).borders
  for line in ends.chunks(2) { expect line[0] == Spot { x: -line[1].x, y: -line[1].y } }

  bearings = ends.map(end => protractor.bearing(end.x, end.y)).sorted_by(degrees => degrees)
  expect bearings.size == 8
  for at, degrees in bearings { expect (degrees - (45.0 * F64(at) - 157.5)).abs() < 0.2 }
}

// No zone holds the rim, so no rest point is on it.
type Resting = Int where -30 <= it <= 30

// A fit for someone who rests at (x, y), and reaches the rim along the middle of each direction.
fn fit_from(x: Resting, y: Resting) -> Fit {
  zone = Zone { left: max(-x, 0), right: max(x, 0), up: max(-y, 0), down: max(y, 0) }
  samples = Samples { resting: [Position { x, y }], reaching: rim_from(x, y) }
  fitting.fit(samples, Choices { top_speed: 600, zone, from_rest: true })
}

fn rim_from(x: Resting, y: Resting) -> List<Position> {
  Direction.all.map(direction => {
    var at = Position { x, y }
    while at.x.abs() < 31 and at.y.abs() < 31 {
      at = Position { x: at.x + direction.x, y: at.y + direction.y }
    }

    at
  })
}

fn check_marks_from(x: Resting, y: Resting) {
  drawn = marks_of(fit_from(x, y))
  rest = square_drawn(x, y).middle()
  expect drawn.rings == [rest]
  expect drawn.reach == rim_from(x, y).map(at => square_drawn(at.x, at.y).middle())

  // The borders cross at the rest point, and divide all that's in view.
  view = drawn.view else panic("a picture has a view")
  for line in drawn.borders.chunks(2) {
    expect line[0].x + line[1].x == 2 * rest.x and line[0].y + line[1].y == 2 * rest.y
    expect not line.any(end => view.has(end))
  }

  expect view.has(Spot { x: -315, y: -315 }) and view.has(Spot { x: 315, y: 315 })
  for each in drawn.labels {
    expect view.has(each.spot) and max(each.spot.x.abs(), each.spot.y.abs()) > 315
  }

  // Each square is between the same borders as the name of its direction, and no other name.
  for position in grid.all_positions() {
    spot = Spot { x: position.x * 10, y: position.y * 10 }
    if spot == rest { continue }
    expect drawn.labels_with(spot) == [protractor.direction_name(spot.x - rest.x, spot.y - rest.y)]
  }
}

test "the marks start from the rest point" (x: Resting, y: Resting) {
  set_time_limit(120s)
  check_marks_from(x, y)
}

test "the marks are right for a rest point at the center or next to the rim" {
  check_marks_from(each(-30, 0, 30), each(-30, 0, 30))
}

expect marks_drawn(lopsided, [], to_the_rim).rings == []
