// Says in words and numbers what a fit changes.
import unicode
import ./comparison { Cell, Change, Comparison }
import ./compass { Direction }
import ./fitting { Fit }
import ./profile { Profile }
import ./reach { DirectionReach }
import ./grid { Position }

// `rows` has a row for each direction, under `headings`. Only a fit with a rest point counts the
// positions that are turned by more than 22.5 degrees.
pub data Summary {
  facts: List<Text>,
  rows: List<List<Text>>,
  counts: List<(Change, Int)>,
  turned_far_count: Int?,
}

pub const headings: List<Text> = ["Direction", "Reach", "Samples", "Speed before", "Speed now"]

// Once a fit has been approved, "before" could be taken to mean that one.
pub const baseline = "Before is the old curve, and not a fit that was approved earlier. "
  + "A lock keeps the old curve."

pub const explanation = "Reach is in steps beyond the resting zone.\n"
  + "Speeds are for a straight push that far, in pixels a second."

pub const turned_far_label = "Turned by more than 22.5 degrees"

pub fn Summary.new(compared: Comparison) -> Summary {
  fit = compared.fit
  cells = compared.cells
  rows = List.filled_by(fit.reaches.size, at => {
    row_of(fit.reaches[at], compared.reach_cells[at], fit.profile)
  })

  counts = Change.all.map(change => (change, cells.count(cell => cell.change() == change)))
  turned_far_count = fit.profile.rest_point.map(_ => cells.count(cell => cell.is_turned_far()))
  Summary {
    facts: facts_of(fit),
    rows,
    counts: counts.filter(((_, count)) => count > 0),
    turned_far_count,
  }
}

fn row_of(measured: DirectionReach, at_reach: Cell, shown: Profile) -> List<Text> {
  [
    name_of(measured.direction, shown),
    "{measured.reach}",
    if measured.sample_count == 0 { "estimated" } else { "{measured.sample_count}" },
    "{at_reach.before.speed()}",
    "{at_reach.after.speed()}",
  ]
}

// What the summary and the map call a direction.
pub fn name_of(direction: Direction, shown: Profile) -> Text {
  claim result.starts_with(direction.label)
  claim result.ends_with("(locked)") == shown.locks(direction)

  if shown.is_locked(direction) { "{direction.label} (locked)" } else { "{direction.label}" }
}

// Where a position is, as in "6 right, 2 up".
pub fn steps_to(position: Position) -> Text {
  sideways = if position.x < 0 { "left" } else { "right" }
  vertical = if position.y < 0 { "up" } else { "down" }
  "{position.x.abs()} {sideways}, {position.y.abs()} {vertical}"
}

expect steps_to(Position { x: 0, y: -2 }) == "0 right, 2 up"

fn facts_of(fit: Fit) -> List<Text> {
  zone = fit.profile.zone
  var facts: List<Text> = ["Top speed: {fit.profile.top_speed} pixels a second."]
  if fit.profile.min_speed is some(minimum) {
    facts.push("Minimum speed: {minimum} pixels a second.")
  }

  facts.push(
    "Resting zone, in steps: {zone.left} left, {zone.right} right, {zone.up} up, {zone.down} down."
  )

  if fit.profile.rest_point is some(point) {
    facts.push("Rest point, in steps: {steps_to(point)}.")
  }

  if fit.restless_samples > 0 {
    outside = fit.restless_samples.with_noun("resting sample is", "resting samples are")
    facts.push("Careful: {outside} outside the zone, where the pointer may drift.")
  }

  facts
}

pub fn Summary.text(self) -> Text {
  directions = unicode.format_table([headings] + @rows, [:left, :right, :right, :right, :right])
  var text = "{@facts.join("\n")}\n\n{directions}{explanation}\n{baseline}\n\n"
  text.add("Of the stick's {grid.position_count} positions:\n")
  for (change, count) in @counts { text.add("{"{count}".pad_start(6)}  {change.label}\n") }
  if @turned_far_count is some(count) { text.add("{turned_far_label}: {count}.\n") }
  text
}
