// The page that the user looks at before approving. It's one file, with no script.
import markup
import ./approval
import ./comparison { Cell, Change, Comparison }
import ./compass { Direction }
import ./grid { Position, Velocity }
import ./map_layout {
  Frame, Point, Rectangle, box_around, edge, font_size, point_of, reach_corners, square_of,
}
import ./profile { Profile }
import ./summary { Summary }

const style: Html = embed "style.html"

pub fn render(compared: Comparison, overview: Summary) -> Html {
  claim before approval.code_of(coded) { coded == compared.response }

  cells = compared.cells
  fastest = cells.map(cell => max(cell.before.speed(), cell.after.speed())).max()
    else panic("the grid has positions")

  OriginParts { marks, rest_note, aim } = OriginParts(compared)
  changes = picture("What changes", cells.map(cell => change_square(cell, fastest)), marks)
  before = cells.map(cell => speed_square(cell.position, cell.before, fastest))
  after = cells.map(cell => speed_square(cell.position, cell.after, fastest))

  """
    <!doctype html>
    <html lang="en">
    <meta charset="utf-8">
    <meta name="viewport" content="width=device-width, initial-scale=1">
    <title>Your joystick, fitted</title>
    {style}
    <h1>Your joystick, fitted</h1>
    <p>Each square is a place where the stick can be. The box in the middle is your resting zone,
    where the pointer stays still. The dashed line is how far you reach.{rest_note}</p>
    <p>{summary.baseline}</p>
    {changes}
    <ul>{overview.counts.map(((change, count)) => legend_item(change, count))}</ul>
    <p>A deeper blue or orange is a bigger change. Even the smallest shows, as a pale speck.</p>
    {aim}<h2>Speed</h2>
    <p>White is still, and the darkest green is {fastest} pixels a second.</p>
    <div class="pair">{picture("Before", before, marks)}{picture("Now", after, marks)}</div>
    <h2>In numbers</h2>
    {numbers(overview)}
    <h2>Does it look right?</h2>
    <p>Nothing changes until you say so. If it does, run <code>joyfit approve</code> with your folder
    and this code: <strong id="code">{approval.code_of(compared.response)}</strong></p>
    </html>
    """
}

// The parts of the page that depend on where the directions start.
data OriginParts { marks: Marks, rest_note: Text, aim: Html }

fn OriginParts.new(compared: Comparison) -> OriginParts {
  if compared.fit.profile.rest_point is some(rest_point) {
    marks = Marks.from_rest_point(compared, rest_point)
    rest_note = " The ring is your rest point, where the eight directions start."
    aim = aim_section(compared, marks)
    OriginParts { marks, rest_note, aim }
  } else {
    OriginParts { marks: Marks.from_center(compared), rest_note: "", aim: "" }
  }
}

fn aim_section(compared: Comparison, marks: Marks) -> Html {
  turned_far = compared.cells.filter(cell => cell.is_turned_far())
  squares = turned_far.map(cell => square(cell.position, turned_far_fill, summary.turned_far_label))
  arrows = compared.reach_cells.flat_map(cell => {
    [arrow(:before, cell.position, cell.before), arrow(:now, cell.position, cell.after)]
  })

  // The other squares are blank, so the grid needs an outline.
  shapes: Html = """
    {marks.shapes}
    <rect x="{-edge}" y="{-edge}" width="{2 * edge}" height="{2 * edge}"
    fill="none" stroke="#767676"/>
    {arrows}
    """

  """
    <h2>Aim</h2>
    {picture("Aim", squares, Marks { ..marks, shapes })}
    <ul><li>{swatch(turned_far_fill)} {summary.turned_far_label}: {turned_far.size}.</li>
    {Arrow.all.map(kind => arrow_key(kind))}</ul>
    <p>The arrows start at the corners of your reach. Where the pointer is still, there's no
    arrow.</p>

    """
}

// It's pale, so that the arrows show on it.
const turned_far_fill = "#c9a7f0"

// Each shape starts at 0,0 and points to the right. The thin one is longer, so that both show where
// the heading hasn't changed.
table Arrow | shape: Str                               | fill: Str | looks: Str {
  before    | "M0,0 56,0 M46,-7 56,0 46,7"             | "none"    | "A long, thin arrow"
  now       | "M0,-3 22,-3 22,-9 38,0 22,9 22,3 0,3 Z" | "#3b1378" | "A short, thick arrow"
}

fn arrow(kind: Arrow, position: Position, velocity: Velocity) -> Html {
  if velocity == grid.still { return "" }

  tail = point_of(position)
  degrees = F64(velocity.y).atan2(F64(velocity.x)).to_degrees()
  """
    <path class="arrow" transform="translate({tail.x} {tail.y}) rotate({degrees.to_fixed(1)})"
    d="{kind.shape}" fill="{kind.fill}" stroke="#000" stroke-width="1.5"/>
    """
}

fn arrow_key(kind: Arrow) -> Html {
  sample = arrow(kind, grid.center, Velocity { x: 1, y: 0 })
  """
    <li><svg width="60" height="20" viewBox="-2 -10 60 20">{sample}</svg>
    {kind.looks} is the pointer's heading {kind.name}.</li>
    """
}

fn numbers(overview: Summary) -> Html {
  var facts = List<Html>(), headings = List<Html>(), rows = List<Html>()
  for fact in overview.facts { facts.push("<p>{fact}</p>") }
  for heading in summary.headings { headings.push("<th>{heading}</th>") }
  for row in overview.rows {
    var entries = List<Html>()
    for entry in row { entries.push("<td>{entry}</td>") }
    rows.push("<tr>{entries}</tr>\n")
  }

  "{facts}<table><tr>{headings}</tr>\n{rows}</table><p>{summary.explanation}</p>"
}

data Color { red: Int, green: Int, blue: Int }

// Blue and orange can be told apart with the common kinds of color blindness.
table color_of(change: Change) -> Color {
  :same       => Color { red: 228, green: 228, blue: 228 }
  :faster     => Color { red: 0, green: 100, blue: 190 }
  :slower     => Color { red: 220, green: 100, blue: 0 }
  :stopped    => Color { red: 60, green: 60, blue: 60 }
  :started    => Color { red: 200, green: 40, blue: 150 }
  :same_speed => Color { red: 240, green: 220, blue: 40 }
}

const speed_color = Color { red: 10, green: 125, blue: 95 }

// The color at a strength from 0, which is white, to 100.
fn Color.tint(self, percent: Int) -> Text {
  channels = [@red, @green, @blue].map(full => (255 - (255 - full) * percent / 100).hex(2))
  "#{channels.join("")}"
}

// The smallest amount still gets the `faintest` strength, so that it can't pass for none.
fn strength(amount: Int, most: Int, faintest: Int) -> Int {
  if amount == 0 { faintest } else { faintest + (100 - faintest) * amount / most }
}

fn change_square(cell: Cell, fastest: Int) -> Html {
  change = cell.change()
  before = cell.before.speed()
  after = cell.after.speed()
  percent = if change is :faster | :slower {
    strength((after - before).abs(), fastest, 25)
  } else {
    100
  }

  square(cell.position, color_of(change).tint(percent), "{change.label}: {before} to {after}")
}

fn speed_square(position: Position, velocity: Velocity, fastest: Int) -> Html {
  percent = if velocity == grid.still { 0 } else { strength(velocity.speed(), fastest, 10) }
  square(position, speed_color.tint(percent), "{velocity.speed()}")
}

fn square(position: Position, fill: Str, tip: Str) -> Html {
  Rectangle { x, y, width, height } = square_of(position)
  "<rect x='{x}' y='{y}' width='{width}' height='{height}' fill='{fill}'><title>{tip}</title></rect>\n"
}

fn legend_item(change: Change, count: Int) -> Html {
  "<li>{swatch(color_of(change).tint(100))} {count} {change.label}</li>"
}

fn swatch(fill: Str) -> Html {
  """
    <svg class="swatch" viewBox="0 0 1 1"><rect width="1" height="1"
    fill="{fill}"/></svg>
    """
}

fn picture(caption: Str, squares: [Html], marks: Marks) -> Html {
  Rectangle { x, y, width, height } = marks.view
  """
    <figure><figcaption>{caption}</figcaption>
    <svg class="map" viewBox="{x} {y} {width} {height}" role="img" aria-label="{caption}">
    <g shape-rendering="crispEdges">{squares}</g>
    {marks.shapes}</svg></figure>
    """
}

// What's drawn over each picture, and the view that has room for it.
data Marks { view: Rectangle, shapes: Html }

fn Marks.from_center(compared: Comparison) -> Marks { marks_in(Frame.from_center(), compared, "") }

fn Marks.from_rest_point(compared: Comparison, rest_point: Position) -> Marks {
  marks_in(Frame.from_rest_point(rest_point), compared, ring(point_of(rest_point)))
}

// The resting zone, the reach and the directions.
fn marks_in(frame: Frame, compared: Comparison, origin_mark: Html) -> Marks {
  shown = compared.fit.profile
  borders = frame.borders().map(((from, to)) => "M{from.x},{from.y} {to.x},{to.y}")
  box = box_around(shown.zone)
  reach = reach_corners(compared).map(corner => "{corner.x},{corner.y}")
  labels = Direction.all.map(direction => label(direction, shown, frame))

  shapes: Html = """
    <g fill="none" stroke="#000" pointer-events="none">
    <path d="{borders.join(" ")}" opacity="0.3"/>
    <rect x="{box.x}" y="{box.y}" stroke-width="3"
    width="{box.width}" height="{box.height}"/>
    <polygon points="{reach.join(" ")}" stroke-width="3" stroke-dasharray="9 6"/>
    {origin_mark}</g>
    <g font-size="{font_size}" text-anchor="middle">{labels}</g>
    """

  Marks { view: frame.view(), shapes }
}

fn ring(at: Point) -> Html {
  "<circle class='rest-point' cx='{at.x}' cy='{at.y}' r='6' fill='#fff' stroke-width='3'/>"
}

fn label(direction: Direction, shown: Profile, frame: Frame) -> Html {
  place = frame.place_label(direction)
  var transform = "translate({place.baseline.x} {place.baseline.y})"
  if place.degrees != 0 { transform.add(" rotate({place.degrees})") }
  "<text transform='{transform}'>{summary.name_of(direction, shown)}</text>"
}
