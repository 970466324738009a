// Where things go in the map's pictures.
import ./comparison { Comparison }
import ./compass { Direction }
import ./grid { Position }
import ./resting_zone { Zone }

// A step of the stick is this many units in a picture.
pub const unit = 10

// From the center to the edge of the grid.
pub const edge = grid.side * unit / 2

// In a picture's units. As on the grid, y grows downward.
pub data Point { x: Int, y: Int }
pub data Rectangle { x: Int, y: Int, width: Int, height: Int }

spec fn Rectangle.covers(self, other: Rectangle) -> Bool {
  @x <= other.x
    and other.x + other.width <= @x + @width
    and @y <= other.y
    and other.y + other.height <= @y + @height
}

spec fn Rectangle.overlaps(self, other: Rectangle) -> Bool {
  @x < other.x + other.width
    and other.x < @x + @width
    and @y < other.y + other.height
    and other.y < @y + @height
}

spec fn Rectangle.is_centered_on(self, x: Int, y: Int) -> Bool {
  2 * @x + @width == 2 * x and 2 * @y + @height == 2 * y
}

pub fn point_of(position: Position) -> Point {
  Point { x: position.x * unit, y: position.y * unit }
}

pub fn square_of(position: Position) -> Rectangle {
  claim result.is_centered_on(position.x * unit, position.y * unit)
  claim result.width == unit and result.height == unit

  Rectangle {
    x: position.x * unit - unit / 2,
    y: position.y * unit - unit / 2,
    width: unit,
    height: unit,
  }
}

pub fn box_around(zone: Zone) -> Rectangle {
  // It covers the square of every position in the zone, and no part of any other.
  claim every position: Position {
    if zone.holds(position) {
      result.covers(square_of(position))
    } else {
      not result.overlaps(square_of(position))
    }
  }

  Rectangle {
    x: -zone.left * unit - unit / 2,
    y: -zone.up * unit - unit / 2,
    width: (zone.left + zone.right + 1) * unit,
    height: (zone.up + zone.down + 1) * unit,
  }
}

pub fn reach_corners(compared: Comparison) -> List<Point> {
  // Each direction's corner is in the middle of the square where a push first gets to its reach.
  claim result.size == compared.fit.reaches.size
  claim every at, measured in compared.fit.reaches {
    any position: Position {
      comparison.is_at_reach(position, compared.fit.profile, measured.direction, measured.reach)
        and square_of(position).is_centered_on(result[at].x, result[at].y)
    }
  }

  compared.reach_cells.map(cell => point_of(cell.position))
}

// The length of the longest arrow in map_shapes.stet.
const longest_arrow = 56

pub const font_size = 22

// The labels are in a band of this height, just outside the frame.
const label_height = 45

// The box that the labels go around. It holds the grid, and is at least as far from the origin as
// the grid's edge is from the center. So each label fits between its own direction's borders, even
// for a hand that rests near the rim. The gap around the grid is for arrows that start on the rim.
// `border_length` is how far the borders between directions run from the origin, along their
// nearer axis.
pub type Frame { origin: Point, gap: Int, border_length: Int }

// From the center, the borders end at the grid's edge.
pub fn Frame.from_center() -> Frame {
  Frame { origin: point_of(grid.center), gap: 0, border_length: edge }
}

// From a rest point, the borders run between the labels and out of any view. Their length is
// rounded up so that their slope is exact, which leaves each square's middle on its own side.
pub fn Frame.from_rest_point(rest_point: Position) -> Frame {
  farthest_in_view = 2 * edge + longest_arrow + label_height
  Frame {
    origin: point_of(rest_point),
    gap: longest_arrow,
    border_length: farthest_in_view.round_up(compass.border_run),
  }
}

// How far the frame is from the origin: to the left or up for -1, and to the right or down for 1.
fn Frame.across(self, way: Int) -> Int { max(edge + @gap - way * @origin.x, edge) }
fn Frame.down(self, way: Int) -> Int { max(edge + @gap - way * @origin.y, edge) }

pub fn Frame.view(self) -> Rectangle {
  Rectangle {
    x: @origin.x - @across(-1) - label_height,
    y: @origin.y - @down(-1) - label_height,
    width: @across(-1) + @across(1) + 2 * label_height,
    height: @down(-1) + @down(1) + 2 * label_height,
  }
}

// The ends of four lines through the origin, each at 22.5 degrees to an axis.
pub fn Frame.borders(self) -> List<(Point, Point)> {
  far = @border_length
  near = far * compass.border_rise / compass.border_run
  [(far, near), (far, -near), (near, far), (-near, far)].map(((x, y)) => {
    (@point_at(-x, -y), @point_at(x, y))
  })
}

fn Frame.point_at(self, x: Int, y: Int) -> Point { Point { x: @origin.x + x, y: @origin.y + y } }

// A label's middle stays this far from the frame's corners, so that all of it is in view.
const corner_gap = 85

// From the frame to the middle of the labels' band.
const to_label_middle = label_height.ceil_div(2)

// Text is placed by its baseline, which is about a third of its size below its middle.
const to_baseline = font_size.ceil_div(3)

// The middle of a label's baseline, and how far the label is rotated clockwise around that.
pub data LabelPlace { baseline: Point, degrees: Int }

// A label goes where its direction's middle meets the frame. At the sides it's rotated to fit, with
// its baseline toward the grid.
pub fn Frame.place_label(self, direction: Direction) -> LabelPlace {
  across = @across(direction.x)
  down = @down(direction.y)
  if direction.y == 0 or (direction.x != 0 and across < down) {
    x = direction.x * (across + to_label_middle - to_baseline)
    y = direction.y * min(across, down - corner_gap)
    LabelPlace { baseline: @point_at(x, y), degrees: direction.x * 90 }
  } else {
    x = direction.x * min(down, across - corner_gap)
    y = direction.y * (down + to_label_middle) + to_baseline
    LabelPlace { baseline: @point_at(x, y), degrees: 0 }
  }
}
