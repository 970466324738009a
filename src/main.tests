// These tests run the real main on a simulated machine, with the real C module.
import server/scenarios { CommandResult, read_file, run_command, write_file }
import ./grid { Position }
import ./page_reading { Area, Page, Picture, Spot, read_page }
import ./end_to_end/hands {
  fit_from_down_left, write_hand_barely_reaching_left, write_hand_resting_down_left,
  write_hand_resting_right, write_samples,
}
import ./end_to_end/harness {
  approve_fit, file_text, fit_from_rest, fit_sam, has_no_fit, heading_of, refusal, slow_fit,
  speed_of, velocities_from, with_tool,
}

const sam_summary = """
  Top speed: 600 pixels a second.
  Resting zone, in steps: 2 left, 4 right, 1 up, 3 down.

  Direction            Reach  Samples  Speed before  Speed now
  up                      14        5           161        600
  up-right                18        5           300        600
  right (locked)          24        5           497        497
  down-right (locked)     21        5           418        418
  down                    19        5           320        600
  down-left               12        5           172        600
  left                    10        5           108        600
  up-left                  8        5            77        600
  Reach is in steps beyond the resting zone.
  Speeds are for a straight push that far, in pixels a second.
  Before is the old curve, and not a fit that was approved earlier. A lock keeps the old curve.

  Of the stick's 3969 positions:
    1381  exactly as before
    2545  faster
      23  slower
      17  now still
       3  now moving

  Open map.html to see the changes, and the code to approve.

  """

test "a fit says what it changes" with scenarios {
  with_tool(() => {
    expect run_command(fit_sam) == CommandResult { stdout: sam_summary }
  })
}

test "a fit warns of resting samples outside a chosen zone, and marks estimates" with scenarios {
  with_tool(() => {
    write_file("sam/reaching.csv", "y,x\n128,0\n")
    printed = run_command("fit sam --top-speed 500 --resting-zone 1 2 3 4").stdout
    expect printed.contains(
      "1 left, 2 right, 3 up, 4 down.\nCareful: 2 resting samples are outside"
    )
    expect printed.count("estimated") == 7
  })
}

test "choices that can't all be kept are refused, with a way out" with scenarios {
  with_tool(() => {
    expect run_command("fit sam --top-speed 599 --lock right") == refusal(
      1,
      "locked, right would go faster than the top speed; "
        + "unlock it, or give a --top-speed of at least 600",
    )

    expect run_command("fit sam --top-speed 600 --resting-zone 2 2 20 2") == refusal(
      1,
      "half or more of the up reaching samples are inside the resting zone; "
        + "record them again, or give a smaller --resting-zone",
    )
  })
}

test "options out of range are refused" with scenarios {
  options = each("1", "32768", "9 --lock sideways", "9 --resting-zone 1 1 1 31")
  with_tool(() => {
    expect run_command("fit sam --top-speed {options}").exit_code == 2
  })
}

test "missing, empty and damaged samples are refused" with scenarios {
  with_tool(() => {
    expect run_command("fit kim --top-speed 9")
      == refusal(2, `"kim/resting.csv": no such file or folder`)

    write_file("sam/reaching.csv", "x,y\n")
    expect run_command(fit_sam) == refusal(1, "reaching.csv has no samples away from the center")
    write_file("sam/resting.csv", "x,y\n")
    expect run_command(fit_sam) == refusal(1, "resting.csv has no samples")
    write_file("sam/resting.csv", "x,y\n128,128\n128,256\n")
    expect run_command(fit_sam) == refusal(2, "resting.csv: y: must be from 0 to 255, on line 3")
  })
}

test "a sample file with no heading is told that it needs one" with scenarios {
  file = each("resting.csv", "reaching.csv")
  with_tool(() => {
    for contents in ["128,128\n132,128\n", "80,128\n200,128\n", ""] {
      write_file("sam/{file}", contents)
      expect run_command(fit_sam) == refusal(2, "{file}: the first line must be the heading x,y")
      expect has_no_fit()
    }
  })
}

test "the map draws every position, as the summary counts it" with scenarios {
  with_tool(() => {
    expect run_command(fit_sam).exit_code == 0
    page = read_file("sam/map.html") else panic("a fit saves its map")
    expect page.count("</title></rect>") == 3 * 3969
    expect page.count("fill='#e4e4e4'><title>exactly as before") == 1381
    expect page.count("<title>faster") == 2545 and page.count("<title>slower") == 23
    expect page.count("<title>now still") == 17 and page.count("<title>now moving") == 3

    // Twelve steps to the left, on the maps of the changes, the old speed and the new speed.
    square = "<rect x='-125' y='-5' width='10' height='10'"
    tips = page.lines().filter(line => line.starts_with(square)).map(line => line.split('>').get(2))
    expect tips == ["faster: 108 to 600</title", "108</title", "600</title"]
  })
}

fn sam_page() -> Page { read_page(file_text("sam/map.html")) }

test "every picture has the fit's marks, and the page has its numbers" with scenarios {
  with_tool(() => {
    expect run_command(fit_sam).exit_code == 0
    page = sam_page()
    expect page.pictures.map(picture => picture.caption) == ["What changes", "Before", "Now"]
    for picture in page.pictures {
      expect picture.boxes == [Area { left: -25, top: -15, right: 45, bottom: 35 }]
      expect picture.reach.map(spot => "{spot.x},{spot.y}").join(" ")
        == "0,-150 150,-150 280,0 180,180 0,220 -110,110 -120,0 -70,-70"
      expect picture.labels.map(label => label.text).filter(text => text.contains("locked"))
        == ["right (locked)", "down-right (locked)"]
    }

    printed = sam_summary.lines()
    expect page.rows.map(row => row.join(" "))
      == printed[3..12].map(line => line.words().list().join(" "))
    expect page.legend.map(((_, words)) => words)
      == printed[17..22].map(line => line.words().list().join(" "))
  })
}

fn words_for(before: (Int, Int), after: (Int, Int)) -> Str {
  if before == after { return "exactly as before" }
  if after == (0, 0) { return "now still" }
  if before == (0, 0) { return "now moving" }
  if speed_of(after) == speed_of(before) { return "the same speed, turned" }
  if speed_of(after) > speed_of(before) { "faster" } else { "slower" }
}

// How far a color's red, green and blue are from white.
fn ink(fill: Str) -> List<Int> {
  [1, 3, 5].map(at => 255 - Int(fill[at..at + 2].parse_digits(16) else panic("a color is in hex")))
}

// Whether a color is another one thinned with white, to no less than a fifth.
fn is_tint(fill: Str, full: Str) -> Bool {
  (thinned, whole) = (ink(fill), ink(full))
  whole.sum() / 5 <= thinned.sum() <= whole.sum()
    and [0, 1, 2].all(at => (thinned[at] - whole[at] * thinned.sum() / whole.sum()).abs() <= 2)
}

test "each square of the map shows what the pointer does there once it's approved" with scenarios {
  set_time_limit(120s)
  option = each("", " --min-speed 60")
  with_tool(() => {
    approve_fit(fit_sam + option)
    before = velocities_from("old-curve")
    after = velocities_from("steer sam")
    page = sam_page()
    [changes, old_speeds, new_speeds] = page.pictures else panic("a map has three pictures")
    expect before.size == 3969 and after.size == 3969

    for picture in page.pictures {
      view = picture.view else panic("a picture has a view")
      expect picture.squares.size == 3969
      for at, square in picture.squares {
        (left, top) = (at % 63 * 10 - 315, at / 63 * 10 - 315)
        expect square.area == Area { left, top, right: left + 10, bottom: top + 10 }
        expect view.has(Spot { x: left, y: top }) and view.has(Spot { x: left + 10, y: top + 10 })
      }
    }

    // A square has the legend's color for its change, and can't pass for any other.
    for at, square in changes.squares {
      words = words_for(before[at], after[at])
      expect square.tip == "{words}: {speed_of(before[at]).ceil()} to {speed_of(after[at]).ceil()}"
      for (color, item) in page.legend {
        if item.ends_with(words) {
          expect is_tint(square.fill, color)
        } else {
          expect square.fill != color
        }
      }
    }

    // White is still, and a faster square is never paler.
    for (squares, velocities) in [(old_speeds.squares, before), (new_speeds.squares, after)] {
      for at, square in squares {
        expect square.tip == "{speed_of(velocities[at]).ceil()}"
        expect (square.fill == "#ffffff") == (velocities[at] == (0, 0))
      }

      by_speed = squares.sorted_by(square => square.tip.to_int() else panic("a speed is a number"))
      expect by_speed.map(square => ink(square.fill).sum()).is_sorted()
    }
  })
}

test "the pointer obeys the options that were typed, at each of their limits" with scenarios {
  set_time_limit(120s)
  clockwise = ["up", "up-right", "right", "down-right", "down", "down-left", "left", "up-left"]

  // No two directions are locked in the same cases.
  (top_speed, locks) = each(
    (2, ""),
    (600, "up-right down-right down-left up-left"),
    (601, "right down-right left up-left left"),
    (32767, "down down-left left up-left"),
    (600, "up up-right right down-right down down-left left up-left"),
  )

  options = locks.words().map(name => " --lock {name}").join("")
  with_tool(() => {
    approve_fit("fit sam --top-speed {top_speed} --resting-zone 3 5 4 2{options}")
    before = velocities_from("old-curve")
    after = velocities_from("steer sam")
    for at in 0..3969 {
      (x, y) = (at % 63 - 31, at / 63 - 31)
      eighths = (F64(x).atan2(F64(-y)).to_degrees() / 45.0).round().to_int()
        else panic("a bearing is finite")

      if -3 <= x <= 5 and -4 <= y <= 2 {
        expect after[at] == (0, 0)
      } else if locks.words().has(clockwise[eighths.floor_mod(8)]) {
        expect after[at] == before[at]
      } else {
        expect after[at] != (0, 0)
      }
    }

    expect after.map(velocity => speed_of(velocity).ceil()).max() == F64(top_speed)
  })
}

const old_curve_is_named = "Before is the old curve, and not a fit that was approved earlier."

test "a second fit says that before, and a lock, mean the old curve" with scenarios {
  with_tool(() => {
    approve_fit(fit_sam)

    // This takes Sam's push to the left from 600 back to 108.
    printed = run_command("fit sam --top-speed 600 --lock left").stdout
    for text in [printed, file_text("sam/map.html")] {
      expect text.contains(old_curve_is_named) and text.contains("A lock keeps the old curve")
    }

    expect run_command("fit --help").stdout.contains("keep the old curve in this direction")
  })
}

test "a map's changes are from what steers today, unless it names the old curve" with scenarios {
  set_time_limit(120s)
  (earlier, later) = each((fit_sam, slow_fit), (slow_fit, fit_sam), (fit_sam, fit_sam))
  with_tool(() => {
    approve_fit(earlier)
    today = velocities_from("steer sam")
    approve_fit(later)
    names_old_curve = file_text("sam/map.html").contains(old_curve_is_named)
    before = if names_old_curve { velocities_from("old-curve") } else { today }
    after = velocities_from("steer sam")
    squares = sam_page().pictures[0].squares
    for at in 0..3969 {
      expect squares[at].tip.starts_with(words_for(before[at], after[at]))
    }
  })
}

const two_sample_summary = """
  Top speed: 600 pixels a second.
  Resting zone, in steps: 1 left, 1 right, 1 up, 1 down.

  Direction   Reach    Samples  Speed before  Speed now
  up             14  estimated           161        600
  up-right       14  estimated           172        600
  right          17          1           223        600
  down-right     14  estimated           172        600
  down           14  estimated           161        600
  down-left      14  estimated           172        600
  left           11          1           108        600
  up-left        14  estimated           172        600
  Reach is in steps beyond the resting zone.
  Speeds are for a straight push that far, in pixels a second.
  Before is the old curve, and not a fit that was approved earlier. A lock keeps the old curve.

  Of the stick's 3969 positions:
     453  exactly as before
    3504  faster
      12  now moving

  Open map.html to see the changes, and the code to approve.

  """

test "a fit with just two reaching samples steers, and stops at the end" with scenarios {
  with_tool(() => {
    write_file("sam/resting.csv", "x,y\n128,128\n")
    write_file("sam/reaching.csv", "x,y\n80,128\n200,128\n")
    expect run_command("fit sam --top-speed 600") == CommandResult { stdout: two_sample_summary }
    expect run_command("approve sam ca96ae6d") == CommandResult { stdout: "Approved.\n" }
    expect run_command("steer sam", input: "128,128\n200,128\n80,128\n")
      == CommandResult { stdout: "0,0\n600,0\n-600,0\n0,0\n" }
  })
}

const resting_right_summary = """
  Top speed: 600 pixels a second.
  Resting zone, in steps: 1 left, 8 right, 2 up, 2 down.
  Rest point, in steps: 6 right, 0 down.

  Direction   Reach  Samples  Speed before  Speed now
  up              8        1           103        600
  up-right        8        1           156        600
  right           8        1           181        600
  down-right      8        1           156        600
  down            8        1           103        600
  down-left       5        1            42        600
  left            3        1            13        600
  up-left         5        1            42        600
  Reach is in steps beyond the resting zone.
  Speeds are for a straight push that far, in pixels a second.
  Before is the old curve, and not a fit that was approved earlier. A lock keeps the old curve.

  Of the stick's 3969 positions:
      20  exactly as before
    3714  faster
     198  slower
      32  now still
       3  now moving
       2  the same speed, turned
  Turned by more than 22.5 degrees: 330.

  Open map.html to see the changes, and the code to approve.

  """

test "a fit from the rest point steers from there" with scenarios {
  with_tool(() => {
    write_hand_resting_right()
    expect run_command(fit_from_rest) == CommandResult { stdout: resting_right_summary }
    expect run_command("approve sam f9f08a35") == CommandResult { stdout: "Approved.\n" }

    input = "152,128\n152,88\n152,104\n124,156\n128,128\n112,128\n160,96\n"
    expect run_command("steer sam", input: input)
      == CommandResult { stdout: "0,0\n0,-600\n0,-187\n-424,424\n0,0\n-600,0\n88,-354\n0,0\n" }
  })
}

const resting_down_left_summary = """
  Top speed: 700 pixels a second.
  Resting zone, in steps: 7 left, 1 right, 1 up, 6 down.
  Rest point, in steps: 6 left, 3 down.
  Careful: 1 resting sample is outside the zone, where the pointer may drift.

  Direction    Reach    Samples  Speed before  Speed now
  up (locked)     12          1           148        148
  up-right        10  estimated            91        699
  right            9          1            84        700
  down-right       9  estimated           158        699
  down             9          1           184        700
  down-left       16  estimated           399        699
  left            24          1           599        700
  up-left         18  estimated           379        699
  Reach is in steps beyond the resting zone.
  Speeds are for a straight push that far, in pixels a second.
  Before is the old curve, and not a fit that was approved earlier. A lock keeps the old curve.

  Of the stick's 3969 positions:
     501  exactly as before
    3264  faster
     141  slower
      57  now still
       6  now moving
  Turned by more than 22.5 degrees: 300.

  Open map.html to see the changes, and the code to approve.

  """

test "a lock from the rest point keeps its old heading" with scenarios {
  with_tool(() => {
    write_hand_resting_down_left()
    expect run_command(fit_from_down_left) == CommandResult { stdout: resting_down_left_summary }
    expect run_command("approve sam 28872702") == CommandResult { stdout: "Approved.\n" }

    input = "104,88\n128,116\n128,88\n4,140\n168,140\n104,140\n"
    expect run_command("steer sam", input: input)
      == CommandResult { stdout: "-52,-88\n39,-39\n57,-125\n-700,0\n700,0\n0,0\n" }
  })
}

test "for a hand that rests at the center, the option only adds two lines" with scenarios {
  with_tool(() => {
    write_samples("128,128", "80,128 200,128")
    expect run_command(fit_from_rest).stdout
      == two_sample_summary
        .replace("1 down.\n", "1 down.\nRest point, in steps: 0 right, 0 down.\n")
        .replace("now moving\n", "now moving\nTurned by more than 22.5 degrees: 0.\n")
    expect run_command("approve sam ca96ae6d").exit_code == 0
  })
}

expect summary.steps_to(Position { x: 0, y: -2 }) == "0 right, 2 up"

test "a fit from the rest point that's refused writes nothing" with scenarios {
  with_tool(() => {
    far = "156,128 160,132 164,124"
    write_samples(far, "160,100 180,108 188,128 180,148 160,156 140,148 132,128 140,108")
    expect run_command(fit_from_rest) == refusal(
      1,
      "half or more of the left reaching samples are inside the resting zone; "
        + "record them again, or give a smaller --resting-zone",
    )

    expect run_command("{fit_from_rest} --resting-zone 2 7 2 2") == refusal(
      1,
      "the rest point (8 right, 0 down) is outside the resting zone; "
        + "give a --resting-zone that holds it, or none",
    )

    write_samples(far, "160,128")
    expect run_command(fit_from_rest)
      == refusal(1, "reaching.csv has no samples away from the rest point")
    expect has_no_fit()
  })
}

test "every picture of a fit from the rest point has its marks" with scenarios {
  with_tool(() => {
    write_hand_resting_down_left()
    expect run_command(fit_from_down_left).exit_code == 0
    page = sam_page()
    expect page.pictures.map(picture => picture.caption) == ["What changes", "Aim", "Before", "Now"]
    for picture in page.pictures {
      expect picture.rings == [Spot { x: -60, y: 30 }]
      expect picture.borders == page.pictures[0].borders
        and picture.labels == page.pictures[0].labels
      expect picture.reach.map(spot => "{spot.x},{spot.y}").join(" ")
        == "-60,-130 60,-90 100,30 50,140 -60,150 -190,160 -310,30 -210,-120"
    }

    expect file_text("sam/map.html").contains("<p>Rest point, in steps: 6 left, 3 down.</p>")
    expect page.legend.last()?.1 == "Turned by more than 22.5 degrees: 300."
  })
}

fn spot_at(index: Int) -> Spot { Spot { x: index % 63 * 10 - 310, y: index / 63 * 10 - 310 } }

// Compares the arrows that the key gives these words with the velocities at the reach's corners.
fn check_arrows(page: Page, aim: Picture, words: Str, velocities: [(Int, Int)]) {
  (sample, _) = page.key.first_where(((_, text)) => text.ends_with(words))
    else panic("the key explains each arrow")

  // Before it's turned, it points to the right from its tail.
  expect sample.shape.max_by(spot => spot.x)?.y == 0 and sample.shape.all(spot => spot.x >= 0)

  var drawn = aim.arrows.filter(arrow => arrow.shape == sample.shape)
  for corner in aim.reach {
    velocity = velocities[(corner.y / 10 + 31) * 63 + corner.x / 10 + 31]
    if velocity == (0, 0) { continue }
    arrow = drawn.remove(0)
    expect arrow.tail == corner and (arrow.degrees - heading_of(velocity)).abs() < 0.06
  }

  expect drawn.is_empty()
}

test "the map shows the aim and the locks that steer once it's approved" with scenarios {
  set_time_limit(120s)
  has_tiny_reach = each(false, true)
  with_tool(() => {
    if has_tiny_reach {
      // The old curve is still at most corners, and a lock keeps the left one still.
      write_samples("132,128", "124,128")
      approve_fit("{fit_from_rest} --lock left --resting-zone 0 2 0 0")
    } else {
      write_hand_resting_down_left()
      approve_fit(fit_from_down_left)
    }

    before = velocities_from("old-curve")
    after = velocities_from("steer sam")
    page = sam_page()
    aim = page.pictures[1]
    var turned = List<Spot>()
    for at in 0..3969 {
      spot = spot_at(at)
      turn = (heading_of(before[at]) - heading_of(after[at])).abs()
      if before[at] != (0, 0) and after[at] != (0, 0) and 22.5 < turn < 337.5 { turned.push(spot) }
      if not aim.boxes[0].has(spot) and aim.labels_with(spot)[0].ends_with("(locked)") {
        expect after[at] == before[at]
      }
    }

    (color, words) = page.legend.last() else panic("a map has a legend")
    expect words == "Turned by more than 22.5 degrees: {turned.size}."
    expect aim.squares.map(square => square.area.middle()) == turned
    expect aim.squares.all(square => square.fill == color)

    check_arrows(page, aim, "before.", before)
    check_arrows(page, aim, "now.", after)
    expect (aim.arrows.size < 16) == has_tiny_reach
  })
}

const minimum_summary = """
  Top speed: 600 pixels a second.
  Minimum speed: 60 pixels a second.
  Resting zone, in steps: 2 left, 2 right, 2 up, 2 down.

  Direction   Reach  Samples  Speed before  Speed now
  up              8        1            78        600
  up-right        6        1            57        600
  right          24        1           434        600
  down-right     20        1           338        600
  down           18        1           270        600
  down-left      12        1           145        600
  left           10        1           108        600
  up-left         9        1            97        600
  Reach is in steps beyond the resting zone.
  Speeds are for a straight push that far, in pixels a second.
  Before is the old curve, and not a fit that was approved earlier. A lock keeps the old curve.

  Of the stick's 3969 positions:
     465  exactly as before
    3500  faster
       4  now still

  Open map.html to see the changes, and the code to approve.

  """

test "a small push goes at the minimum speed" with scenarios {
  with_tool(() => {
    write_samples(
      "128,128 132,132 124,124",
      "128,88 152,104 232,128 192,192 128,208 88,168 80,128 96,96",
    )

    expect run_command("fit sam --top-speed 600 --min-speed 60")
      == CommandResult { stdout: minimum_summary }
    expect file_text("sam/map.html")
      .contains("<p>Top speed: 600 pixels a second.</p><p>Minimum speed: 60 pixels a second.</p>")
    expect run_command("approve sam 987c38a2") == CommandResult { stdout: "Approved.\n" }

    input = "140,128\n156,128\n160,128\n140,140\n116,132\n152,120\n232,128\n136,128\n128,116\n"
    expect run_command("steer sam", input: input) == CommandResult {
      stdout: "60,0\n60,0\n65,0\n42,42\n-56,18\n134,-44\n600,0\n0,0\n0,-60\n0,0\n",
    }
  })
}

const minimum_from_rest_summary = """
  Top speed: 500 pixels a second.
  Minimum speed: 100 pixels a second.
  Resting zone, in steps: 1 left, 8 right, 2 up, 2 down.
  Rest point, in steps: 6 right, 0 down.

  Direction   Reach    Samples  Speed before  Speed now
  up             18          1           292        500
  up-right       18  estimated           428        500
  right          18          1           434        500
  down-right     15  estimated           311        500
  down           12          1           166        500
  down-left      11  estimated           131        500
  left           11          1           108        500
  up-left        14  estimated           182        500
  Reach is in steps beyond the resting zone.
  Speeds are for a straight push that far, in pixels a second.
  Before is the old curve, and not a fit that was approved earlier. A lock keeps the old curve.

  Of the stick's 3969 positions:
      18  exactly as before
    2268  faster
    1648  slower
      32  now still
       3  now moving
  Turned by more than 22.5 degrees: 329.

  Open map.html to see the changes, and the code to approve.

  """

test "a raised push heads along the line from the rest point" with scenarios {
  with_tool(() => {
    write_samples("148,128 152,132 156,124", "152,48 232,128 152,184 80,128")
    expect run_command("fit sam --top-speed 500 --min-speed 100 --from-rest")
      == CommandResult { stdout: minimum_from_rest_summary }
    expect run_command("approve sam 14e7ab41") == CommandResult { stdout: "Approved.\n" }

    input = "152,116\n164,128\n120,128\n140,140\n160,116\n152,80\n152,128\n"
    expect run_command("steer sam", input: input)
      == CommandResult { stdout: "0,-100\n100,0\n-100,0\n-70,70\n55,-83\n0,-185\n0,0\n" }
  })
}

test "a bad minimum speed is refused, and nothing is written" with scenarios {
  value = each("1", "0", "-60", "32768", "12.5", "60.0", "fast", "")
  with_tool(() => {
    outcome = run_command("{fit_sam} --min-speed {value}")
    expect outcome.exit_code == 2 and outcome.stdout == "" and outcome.stderr.contains("min-speed")
    expect has_no_fit()
  })
}

test "a minimum above the top speed is a bad option, whatever the folder holds" with scenarios {
  (top_speed, minimum) = each((300, 600), (599, 600), (2, 3), (32766, 32767))
  with_tool(() => {
    write_hand_barely_reaching_left()
    for name in ["sam", "missing"] {
      outcome = run_command("fit {name} --top-speed {top_speed} --min-speed {minimum} --from-rest")
      expect outcome.exit_code == 2 and outcome.stdout == "" and has_no_fit()
      expect outcome.stderr.contains("--min-speed is above --top-speed")
    }
  })
}

test "a minimum may equal the top speed" with scenarios {
  speed = each(2, 32767)
  with_tool(() => {
    approve_fit("fit sam --top-speed {speed} --min-speed {speed}")
    expect run_command("steer sam", input: "148,128\n").stdout == "{speed},0\n0,0\n"
  })
}

test "a minimum changes only the unlocked pushes that were slower" with scenarios {
  set_time_limit(120s)
  with_tool(() => {
    // With this zone, some pushes beside the lock stay still until there's a minimum.
    fit = "fit sam --top-speed 600 --lock right --resting-zone 1 1 1 1"
    approve_fit(fit)
    plain = velocities_from("steer sam")
    for minimum in [2, 60, 600] {
      approve_fit("{fit} --min-speed {minimum}")
      raised = velocities_from("steer sam")
      wanted = F64(min(minimum, 600))
      for at in 0..3969 {
        (x, y) = (at % 63 - 31, at / 63 - 31)
        is_resting = x.abs() <= 1 and y.abs() <= 1
        is_locked = heading_of((x, y)).abs() < 22.5
        if is_resting or is_locked or speed_of(plain[at]).ceil() >= wanted {
          expect raised[at] == plain[at]
        } else {
          // Rounding takes less than one from each axis.
          expect wanted - 2.0.sqrt() < speed_of(raised[at]) <= wanted
          expect speed_of(raised[at]) >= speed_of(plain[at])
        }
      }
    }

    // An earlier version could save a minimum above the top speed, which only raises to that.
    at_top_speed = velocities_from("steer sam")
    saved = file_text("sam/approved.json")
    expect saved.contains(`"min_speed":600`)
    write_file("sam/approved.json", saved.replace(`"min_speed":600`, `"min_speed":32767`))
    expect velocities_from("steer sam") == at_top_speed
  })
}

fn short_of_edge(direction: Str) -> CommandResult {
  refusal(
    1,
    "half or more of the {direction} reaching samples don't get past the resting zone's edge on "
      + "that side; record them again, give a smaller --resting-zone, or remount the stick",
  )
}

test "a push that leaves the zone only by veering is refused, locked or not" with scenarios {
  locks = each("", " --lock left --lock down")
  with_tool(() => {
    write_samples("176,128", "176,60 240,128 176,220 136,120")
    expect run_command(fit_from_rest + locks) == short_of_edge("left")

    // The first is on the edge, which isn't past it, and that's half of the pushes down.
    write_samples("128,128", "136,160 128,164 200,128 80,128")
    expect run_command("fit sam --top-speed 600 --resting-zone 1 1 1 8{locks}")
      == short_of_edge("down")
    expect has_no_fit()
  })
}

const barely_left_summary = """
  Top speed: 600 pixels a second.
  Minimum speed: 600 pixels a second.
  Resting zone, in steps: 1 left, 13 right, 1 up, 1 down.
  Rest point, in steps: 12 right, 0 down.

  Direction   Reach    Samples  Speed before  Speed now
  up             16          1           290        600
  up-right       15  estimated           418        600
  right          15          1           497        600
  down-right     18  estimated           548        600
  down           22          1           433        600
  down-left      11  estimated           108        600
  left            1          3             0        600
  up-left         6          1            59        600
  Reach is in steps beyond the resting zone.
  Speeds are for a straight push that far, in pixels a second.
  Before is the old curve, and not a fit that was approved earlier. A lock keeps the old curve.

  Of the stick's 3969 positions:
      14  exactly as before
    3751  faster
     162  slower
      33  now still
       9  now moving
  Turned by more than 22.5 degrees: 1474.

  Open map.html to see the changes, and the code to approve.

  """

test "a fit is accepted if most pushes get past the edge, whatever a diagonal does" with scenarios {
  with_tool(() => {
    write_hand_barely_reaching_left()
    expect run_command("{fit_from_rest} --min-speed 600")
      == CommandResult { stdout: barely_left_summary }
    expect run_command("fit sam --top-speed 599 --min-speed 600 --from-rest").exit_code == 2
    expect run_command("approve sam 694a331e") == CommandResult { stdout: "Approved.\n" }
  })
}
