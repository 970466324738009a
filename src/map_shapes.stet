// Draws the map's pictures, in SVG.
import markup
import ./comparison { Cell, Comparison }
import ./compass { Direction }
import ./grid { Position, Velocity }
import ./map_colors as colors
import ./map_layout {
  Frame, Point, Rectangle, box_around, edge, font_size, point_of, reach_corners, square_of,
}
import ./profile { Profile }
import ./summary

pub fn picture(caption: Str, squares: [Html], marks: Marks) -> Html {
  Rectangle { x, y, width, height } = marks.view
  """
    <figure><figcaption>{caption}</figcaption>
    <svg class="map" viewBox="{x} {y} {width} {height}" role="img" aria-label="{caption}">
    <g shape-rendering="crispEdges">{squares}</g>
    {marks.shapes}</svg></figure>
    """
}

pub fn square(position: Position, fill: Str, tip: Str) -> Html {
  Rectangle { x, y, width, height } = square_of(position)
  "<rect x='{x}' y='{y}' width='{width}' height='{height}' fill='{fill}'><title>{tip}</title></rect>\n"
}

pub fn swatch(fill: Str) -> Html {
  """
    <svg class="swatch" viewBox="0 0 1 1"><rect width="1" height="1"
    fill="{fill}"/></svg>
    """
}

// What's drawn over each picture, and the view that has room for it.
pub data Marks { view: Rectangle, shapes: Html }

pub fn Marks.from_center(compared: Comparison) -> Marks {
  marks_in(Frame.from_center(), compared, "")
}

pub fn Marks.from_rest_point(compared: Comparison, rest_point: Position) -> Marks {
  marks_in(Frame.from_rest_point(rest_point), compared, ring(point_of(rest_point)))
}

// The resting zone, the reach and the directions.
fn marks_in(frame: Frame, compared: Comparison, origin_mark: Html) -> Marks {
  shown = compared.fit.profile
  borders = frame.borders().map(((from, to)) => "M{from.x},{from.y} {to.x},{to.y}")
  box = box_around(shown.zone)
  reach = reach_corners(compared).map(corner => "{corner.x},{corner.y}")
  labels = Direction.all.map(direction => label(direction, shown, frame))

  shapes: Html = """
    <g fill="none" stroke="{colors.ink}" pointer-events="none">
    <path d="{borders.join(" ")}" opacity="0.3"/>
    <rect x="{box.x}" y="{box.y}" stroke-width="3"
    width="{box.width}" height="{box.height}"/>
    <polygon points="{reach.join(" ")}" stroke-width="3" stroke-dasharray="9 6"/>
    {origin_mark}</g>
    <g font-size="{font_size}" text-anchor="middle">{labels}</g>
    """

  Marks { view: frame.view(), shapes }
}

fn ring(at: Point) -> Html {
  "<circle class='rest-point' cx='{at.x}' cy='{at.y}' r='6' fill='{colors.ring_fill}' stroke-width='3'/>"
}

fn label(direction: Direction, shown: Profile, frame: Frame) -> Html {
  place = frame.place_label(direction)
  var transform = "translate({place.baseline.x} {place.baseline.y})"
  if place.degrees != 0 { transform.add(" rotate({place.degrees})") }
  "<text transform='{transform}'>{summary.name_of(direction, shown)}</text>"
}

// Adds the old and new headings at each of these cells.
pub fn Marks.with_arrows(self, cells: [Cell]) -> Marks {
  arrows = cells.flat_map(cell => {
    [arrow(:before, cell.position, cell.before), arrow(:now, cell.position, cell.after)]
  })

  // Most squares under the arrows are blank, so the grid needs an outline.
  shapes: Html = """
    {@shapes}
    <rect x="{-edge}" y="{-edge}" width="{2 * edge}" height="{2 * edge}"
    fill="none" stroke="{colors.outline}"/>
    {arrows}
    """

  Marks { view: @view, shapes }
}

// Each shape starts at 0,0 and points to the right. The thin one is longer, so that both show where
// the heading hasn't changed. map_layout.longest_arrow leaves room for it.
pub table Arrow | shape: Str                               | fill: Str {
  before        | "M0,0 56,0 M46,-7 56,0 46,7"             | "none"
  now           | "M0,-3 22,-3 22,-9 38,0 22,9 22,3 0,3 Z" | colors.arrow_fill
}

fn arrow(kind: Arrow, position: Position, velocity: Velocity) -> Html {
  if velocity == grid.still { return "" }

  tail = point_of(position)
  degrees = F64(velocity.y).atan2(F64(velocity.x)).to_degrees()
  """
    <path class="arrow" transform="translate({tail.x} {tail.y}) rotate({degrees.to_fixed(1)})"
    d="{kind.shape}" fill="{kind.fill}" stroke="{colors.ink}" stroke-width="1.5"/>
    """
}

pub fn sample_arrow(kind: Arrow) -> Html {
  sample = arrow(kind, grid.center, Velocity { x: 1, y: 0 })
  """
    <svg width="60" height="20" viewBox="-2 -10 60 20">{sample}</svg>
    """
}
