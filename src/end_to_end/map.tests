// The map that a fit saves, read back from its HTML and compared with what the pointer does.
import server/scenarios { read_file, run_command }
import ../page_reading { Area, Page, Picture, Spot, read_page }
import ../protractor
import ./hands { fit_from_down_left, write_hand_resting_down_left, write_samples }
import ./harness {
  approve_fit, file_text, fit_from_rest, fit_sam, sam_summary, slow_fit, with_tool,
}
import ./sweep { Velocities, every_position, speed_of, velocities_from }

fn sam_page() -> Page { read_page(file_text("sam/map.html")) }

// The marks and the numbers

test "every picture has the fit's marks, and the page has its numbers" with scenarios {
  with_tool(() => {
    expect run_command(fit_sam).exit_code == 0
    page = sam_page()
    expect page.pictures.map(picture => picture.caption) == ["What changes", "Before", "Now"]
    for picture in page.pictures {
      expect picture.boxes == [Area { left: -25, top: -15, right: 45, bottom: 35 }]
      expect picture.reach.map(spot => "{spot.x},{spot.y}").join(" ")
        == "0,-150 150,-150 280,0 180,180 0,220 -110,110 -120,0 -70,-70"
      expect picture.labels.map(label => label.text).filter(text => text.contains("locked"))
        == ["right (locked)", "down-right (locked)"]
    }

    printed = sam_summary.lines()
    expect page.rows.map(row => row.join(" "))
      == printed[3..12].map(line => line.words().list().join(" "))
    expect page.legend.map(((_, words)) => words)
      == printed[17..22].map(line => line.words().list().join(" "))
  })
}

test "every picture of a fit from the rest point has its marks" with scenarios {
  with_tool(() => {
    write_hand_resting_down_left()
    expect run_command(fit_from_down_left).exit_code == 0
    page = sam_page()
    expect page.pictures.map(picture => picture.caption) == ["What changes", "Aim", "Before", "Now"]
    for picture in page.pictures {
      expect picture.rings == [Spot { x: -60, y: 30 }]
      expect picture.borders == page.pictures[0].borders
        and picture.labels == page.pictures[0].labels
      expect picture.reach.map(spot => "{spot.x},{spot.y}").join(" ")
        == "-60,-130 60,-90 100,30 50,140 -60,150 -190,160 -310,30 -210,-120"
    }

    expect file_text("sam/map.html").contains("<p>Rest point, in steps: 6 left, 3 down.</p>")
    expect page.legend.last()?.1 == "Turned by more than 22.5 degrees: 300."
  })
}

// The squares

test "the map draws every position, as the summary counts it" with scenarios {
  with_tool(() => {
    expect run_command(fit_sam).exit_code == 0
    page = read_file("sam/map.html") else panic("a fit saves its map")
    expect page.count("</title></rect>") == 3 * 3969
    expect page.count("fill='#e4e4e4'><title>exactly as before") == 1381
    expect page.count("<title>faster") == 2545 and page.count("<title>slower") == 23
    expect page.count("<title>now still") == 17 and page.count("<title>now moving") == 3

    // Twelve steps to the left, on the maps of the changes, the old speed and the new speed.
    square = "<rect x='-125' y='-5' width='10' height='10'"
    tips = page.lines().filter(line => line.starts_with(square)).map(line => line.split('>').get(2))
    expect tips == ["faster: 108 to 600</title", "108</title", "600</title"]
  })
}

fn words_for(before: (Int, Int), after: (Int, Int)) -> Str {
  if before == after { return "exactly as before" }
  if after == (0, 0) { return "now still" }
  if before == (0, 0) { return "now moving" }
  if speed_of(after) == speed_of(before) { return "the same speed, turned" }
  if speed_of(after) > speed_of(before) { "faster" } else { "slower" }
}

// How far a color's red, green and blue are from white.
fn ink(fill: Str) -> List<Int> {
  [1, 3, 5].map(at => 255 - Int(fill[at..at + 2].parse_digits(16) else panic("a color is in hex")))
}

// Whether a color is another one thinned with white, to no less than a fifth.
fn is_tint(fill: Str, full: Str) -> Bool {
  (thinned, whole) = (ink(fill), ink(full))
  whole.sum() / 5 <= thinned.sum() <= whole.sum()
    and [0, 1, 2].all(at => (thinned[at] - whole[at] * thinned.sum() / whole.sum()).abs() <= 2)
}

test "each square of the map shows what the pointer does there once it's approved" with scenarios {
  set_time_limit(120s)
  option = each("", " --min-speed 60")
  with_tool(() => {
    approve_fit(fit_sam + option)
    before = velocities_from("old-curve")
    after = velocities_from("steer sam")
    page = sam_page()
    [changes, old_speeds, new_speeds] = page.pictures else panic("a map has three pictures")

    for picture in page.pictures {
      view = picture.view else panic("a picture has a view")
      expect picture.squares.size == 3969
      for at, (x, y) in every_position() {
        (left, top) = (10 * x - 5, 10 * y - 5)
        expect picture.squares[at].area == Area { left, top, right: left + 10, bottom: top + 10 }
        expect view.has(Spot { x: left, y: top }) and view.has(Spot { x: left + 10, y: top + 10 })
      }
    }

    // A square has the legend's color for its change, and can't pass for any other.
    for at, position in every_position() {
      (square, was, now) = (changes.squares[at], before[position], after[position])
      words = words_for(was, now)
      expect square.tip == "{words}: {speed_of(was).ceil()} to {speed_of(now).ceil()}"
      for (color, item) in page.legend {
        if item.ends_with(words) {
          expect is_tint(square.fill, color)
        } else {
          expect square.fill != color
        }
      }
    }

    // White is still, and a faster square is never paler.
    for (squares, velocities) in [(old_speeds.squares, before), (new_speeds.squares, after)] {
      for at, position in every_position() {
        expect squares[at].tip == "{speed_of(velocities[position]).ceil()}"
        expect (squares[at].fill == "#ffffff") == (velocities[position] == (0, 0))
      }

      by_speed = squares.sorted_by(square => square.tip.to_int() else panic("a speed is a number"))
      expect by_speed.map(square => ink(square.fill).sum()).is_sorted()
    }
  })
}

// What "before" means once a fit has been approved

const old_curve_is_named = "Before is the old curve, and not a fit that was approved earlier."

test "a second fit says that before, and a lock, mean the old curve" with scenarios {
  with_tool(() => {
    approve_fit(fit_sam)

    // This takes Sam's push to the left from 600 back to 108.
    printed = run_command("fit sam --top-speed 600 --lock left").stdout
    for text in [printed, file_text("sam/map.html")] {
      expect text.contains(old_curve_is_named) and text.contains("A lock keeps the old curve")
    }

    expect run_command("fit --help").stdout.contains("keep the old curve in this direction")
  })
}

test "a map's changes are from the old curve, as it says, whatever steers today" with scenarios {
  set_time_limit(120s)
  (earlier, later) = each((fit_sam, slow_fit), (slow_fit, fit_sam), (fit_sam, fit_sam))
  with_tool(() => {
    approve_fit(earlier)
    approve_fit(later)
    expect file_text("sam/map.html").contains(old_curve_is_named)
    before = velocities_from("old-curve")
    after = velocities_from("steer sam")
    squares = sam_page().pictures[0].squares
    for at, position in every_position() {
      expect squares[at].tip.starts_with(words_for(before[position], after[position]))
    }
  })
}

// The picture "Aim"

// Compares the arrows that the key gives these words with the velocities at the reach's corners.
fn check_arrows(page: Page, aim: Picture, words: Str, velocities: Velocities) {
  (sample, _) = page.key.first_where(((_, text)) => text.ends_with(words))
    else panic("the key explains each arrow")

  // Before it's turned, it points to the right from its tail.
  expect sample.shape.max_by(spot => spot.x)?.y == 0 and sample.shape.all(spot => spot.x >= 0)

  var drawn = aim.arrows.filter(arrow => arrow.shape == sample.shape)
  for corner in aim.reach {
    velocity = velocities[(corner.x / 10, corner.y / 10)]
    if velocity == (0, 0) { continue }
    arrow = drawn.remove(0)
    expect arrow.tail == corner
    expect (arrow.degrees - protractor.heading(velocity.0, velocity.1)).abs() < 0.06
  }

  expect drawn.is_empty()
}

test "the map shows the aim and the locks that steer once it's approved" with scenarios {
  set_time_limit(120s)
  has_tiny_reach = each(false, true)
  with_tool(() => {
    if has_tiny_reach {
      // The old curve is still at most corners, and a lock keeps the left one still.
      write_samples("132,128", "124,128")
      approve_fit("{fit_from_rest} --lock left --resting-zone 0 2 0 0")
    } else {
      write_hand_resting_down_left()
      approve_fit(fit_from_down_left)
    }

    before = velocities_from("old-curve")
    after = velocities_from("steer sam")
    page = sam_page()
    aim = page.pictures[1]
    var turned_far = List<Spot>()
    for position in every_position() {
      spot = Spot { x: 10 * position.0, y: 10 * position.1 }
      if protractor.are_far_apart(before[position], after[position]) { turned_far.push(spot) }
      if not aim.boxes[0].has(spot) and aim.labels_with(spot)[0].ends_with("(locked)") {
        expect after[position] == before[position]
      }
    }

    (color, words) = page.legend.last() else panic("a map has a legend")
    expect words == "Turned by more than 22.5 degrees: {turned_far.size}."
    expect aim.squares.map(square => square.area.middle()) == turned_far
    expect aim.squares.all(square => square.fill == color)

    check_arrows(page, aim, "before.", before)
    check_arrows(page, aim, "now.", after)
    expect (aim.arrows.size < 16) == has_tiny_reach
  })
}
