// The page that the user looks at before approving. It's one file, with no script. Its words are
// here, and map_shapes.stet draws its pictures.
import markup
import ./approval
import ./comparison { Cell, Change, Comparison }
import ./grid { Position, Velocity }
import ./map_colors { change_fill, legend_fill, speed_fill, turned_far_fill }
import ./map_shapes { Arrow, Marks, picture, sample_arrow, square, swatch }
import ./summary { Summary }

const style: Html = embed "style.html"

pub fn render(compared: Comparison, overview: Summary) -> Html {
  claim before approval.code_of(coded) { coded == compared.response }

  cells = compared.cells
  fastest = cells.map(cell => max(cell.before.speed(), cell.after.speed())).max()
    else panic("the grid has positions")

  OriginParts { marks, rest_note, aim } = OriginParts(compared)
  changes = picture("What changes", cells.map(cell => change_square(cell, fastest)), marks)
  before = cells.map(cell => speed_square(cell.position, cell.before, fastest))
  after = cells.map(cell => speed_square(cell.position, cell.after, fastest))

  """
    <!doctype html>
    <html lang="en">
    <meta charset="utf-8">
    <meta name="viewport" content="width=device-width, initial-scale=1">
    <title>Your joystick, fitted</title>
    {style}
    <h1>Your joystick, fitted</h1>
    <p>Each square is a place where the stick can be. The box in the middle is your resting zone,
    where the pointer stays still. The dashed line is how far you reach.{rest_note}</p>
    <p>{summary.baseline}</p>
    {changes}
    <ul>{overview.counts.map(((change, count)) => legend_item(change, count))}</ul>
    <p>A deeper blue or orange is a bigger change. Even the smallest shows, as a pale speck.</p>
    {aim}<h2>Speed</h2>
    <p>White is still, and the darkest green is {fastest} pixels a second.</p>
    <div class="pair">{picture("Before", before, marks)}{picture("Now", after, marks)}</div>
    <h2>In numbers</h2>
    {numbers(overview)}
    <h2>Does it look right?</h2>
    <p>Nothing changes until you say so. If it does, run <code>joyfit approve</code> with your folder
    and this code: <strong id="code">{approval.code_of(compared.response)}</strong></p>
    </html>
    """
}

fn change_square(cell: Cell, fastest: Int) -> Html {
  change = cell.change()
  before = cell.before.speed()
  after = cell.after.speed()
  fill = change_fill(change, after - before, fastest)
  square(cell.position, fill, "{change.label}: {before} to {after}")
}

fn speed_square(position: Position, velocity: Velocity, fastest: Int) -> Html {
  speed = velocity.speed()
  square(position, speed_fill(speed, fastest), "{speed}")
}

fn legend_item(change: Change, count: Int) -> Html {
  "<li>{swatch(legend_fill(change))} {count} {change.label}</li>"
}

// The parts of the page that depend on where the directions start.
data OriginParts { marks: Marks, rest_note: Text, aim: Html }

fn OriginParts.new(compared: Comparison) -> OriginParts {
  if compared.fit.profile.rest_point is some(rest_point) {
    marks = Marks.from_rest_point(compared, rest_point)
    rest_note = " The ring is your rest point, where the eight directions start."
    aim = aim_section(compared, marks)
    OriginParts { marks, rest_note, aim }
  } else {
    OriginParts { marks: Marks.from_center(compared), rest_note: "", aim: "" }
  }
}

fn aim_section(compared: Comparison, marks: Marks) -> Html {
  turned_far = compared.cells.filter(cell => cell.is_turned_far())
  squares = turned_far.map(cell => square(cell.position, turned_far_fill, summary.turned_far_label))

  """
    <h2>Aim</h2>
    {picture("Aim", squares, marks.with_arrows(compared.reach_cells))}
    <ul><li>{swatch(turned_far_fill)} {summary.turned_far_label}: {turned_far.size}.</li>
    {Arrow.all.map(kind => arrow_key(kind))}</ul>
    <p>The arrows start at the corners of your reach. Where the pointer is still, there's no
    arrow.</p>

    """
}

fn arrow_key(kind: Arrow) -> Html {
  words = match kind {
    :before => "A long, thin arrow"
    :now => "A short, thick arrow"
  }

  "<li>{sample_arrow(kind)}\n{words} is the pointer's heading {kind.name}.</li>"
}

fn numbers(overview: Summary) -> Html {
  var facts = List<Html>(), headings = List<Html>(), rows = List<Html>()
  for fact in overview.facts { facts.push("<p>{fact}</p>") }
  for heading in summary.headings { headings.push("<th>{heading}</th>") }
  for row in overview.rows {
    var entries = List<Html>()
    for entry in row { entries.push("<td>{entry}</td>") }
    rows.push("<tr>{entries}</tr>\n")
  }

  "{facts}<table><tr>{headings}</tr>\n{rows}</table><p>{summary.explanation}</p>"
}
