// Fitting and steering with --min-speed.
import server/scenarios { CommandResult, run_command, write_file }
import ../protractor
import ./hands { write_samples }
import ./harness { approve_fit, file_text, with_tool }
import ./sweep { every_position, speed_of, velocities_from }

const minimum_summary = """
  Top speed: 600 pixels a second.
  Minimum speed: 60 pixels a second.
  Resting zone, in steps: 2 left, 2 right, 2 up, 2 down.

  Direction   Reach  Samples  Speed before  Speed now
  up              8        1            78        600
  up-right        6        1            57        600
  right          24        1           434        600
  down-right     20        1           338        600
  down           18        1           270        600
  down-left      12        1           145        600
  left           10        1           108        600
  up-left         9        1            97        600
  Reach is in steps beyond the resting zone.
  Speeds are for a straight push that far, in pixels a second.
  Before is the old curve, and not a fit that was approved earlier. A lock keeps the old curve.

  Of the stick's 3969 positions:
     465  exactly as before
    3500  faster
       4  now still

  Open map.html to see the changes, and the code to approve.

  """

test "a small push goes at the minimum speed" with scenarios {
  with_tool(() => {
    write_samples(
      "128,128 132,132 124,124",
      "128,88 152,104 232,128 192,192 128,208 88,168 80,128 96,96",
    )

    expect run_command("fit sam --top-speed 600 --min-speed 60")
      == CommandResult { stdout: minimum_summary }
    expect file_text("sam/map.html")
      .contains("<p>Top speed: 600 pixels a second.</p><p>Minimum speed: 60 pixels a second.</p>")
    expect run_command("approve sam 987c38a2") == CommandResult { stdout: "Approved.\n" }

    input = "140,128\n156,128\n160,128\n140,140\n116,132\n152,120\n232,128\n136,128\n128,116\n"
    expect run_command("steer sam", input: input) == CommandResult {
      stdout: "60,0\n60,0\n65,0\n42,42\n-56,18\n134,-44\n600,0\n0,0\n0,-60\n0,0\n",
    }
  })
}

const minimum_from_rest_summary = """
  Top speed: 500 pixels a second.
  Minimum speed: 100 pixels a second.
  Resting zone, in steps: 1 left, 8 right, 2 up, 2 down.
  Rest point, in steps: 6 right, 0 down.

  Direction   Reach    Samples  Speed before  Speed now
  up             18          1           292        500
  up-right       18  estimated           428        500
  right          18          1           434        500
  down-right     15  estimated           311        500
  down           12          1           166        500
  down-left      11  estimated           131        500
  left           11          1           108        500
  up-left        14  estimated           182        500
  Reach is in steps beyond the resting zone.
  Speeds are for a straight push that far, in pixels a second.
  Before is the old curve, and not a fit that was approved earlier. A lock keeps the old curve.

  Of the stick's 3969 positions:
      18  exactly as before
    2268  faster
    1648  slower
      32  now still
       3  now moving
  Turned by more than 22.5 degrees: 329.

  Open map.html to see the changes, and the code to approve.

  """

test "a raised push heads along the line from the rest point" with scenarios {
  with_tool(() => {
    write_samples("148,128 152,132 156,124", "152,48 232,128 152,184 80,128")
    expect run_command("fit sam --top-speed 500 --min-speed 100 --from-rest")
      == CommandResult { stdout: minimum_from_rest_summary }
    expect run_command("approve sam 14e7ab41") == CommandResult { stdout: "Approved.\n" }

    input = "152,116\n164,128\n120,128\n140,140\n160,116\n152,80\n152,128\n"
    expect run_command("steer sam", input: input)
      == CommandResult { stdout: "0,-100\n100,0\n-100,0\n-70,70\n55,-83\n0,-185\n0,0\n" }
  })
}

test "a minimum changes only the unlocked pushes that were slower" with scenarios {
  set_time_limit(120s)
  with_tool(() => {
    // With this zone, some pushes beside the lock stay still until there's a minimum.
    fit = "fit sam --top-speed 600 --lock right --resting-zone 1 1 1 1"
    approve_fit(fit)
    plain = velocities_from("steer sam")
    for minimum in [2, 60, 600] {
      approve_fit("{fit} --min-speed {minimum}")
      raised = velocities_from("steer sam")
      wanted = F64(minimum)
      for position in every_position() {
        (x, y) = position
        is_resting = x.abs() <= 1 and y.abs() <= 1
        is_locked = protractor.direction_name(x, y) == "right"
        if is_resting or is_locked or speed_of(plain[position]).ceil() >= wanted {
          expect raised[position] == plain[position]
        } else {
          // Rounding takes less than one from each axis.
          expect wanted - 2.0.sqrt() < speed_of(raised[position]) <= wanted
          expect speed_of(raised[position]) >= speed_of(plain[position])
        }
      }
    }

    // An earlier version could save a minimum above the top speed, which only raises to that.
    at_top_speed = velocities_from("steer sam")
    saved = file_text("sam/approved.json")
    expect saved.contains(`"min_speed":600`)
    write_file("sam/approved.json", saved.replace(`"min_speed":600`, `"min_speed":32767`))
    expect velocities_from("steer sam") == at_top_speed
  })
}
