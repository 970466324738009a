// Fitting and steering with --from-rest. Its map is tested in map.tests.
import server/scenarios { CommandResult, run_command }
import ./hands {
  fit_from_down_left, resting_at_center_summary, write_hand_resting_at_center,
  write_hand_resting_down_left, write_hand_resting_right, write_samples,
}
import ./harness { fit_from_rest, has_no_fit, refusal, with_tool }

const resting_right_summary = """
  Top speed: 600 pixels a second.
  Resting zone, in steps: 1 left, 8 right, 2 up, 2 down.
  Rest point, in steps: 6 right, 0 down.

  Direction   Reach  Samples  Speed before  Speed now
  up              8        1           103        600
  up-right        8        1           156        600
  right           8        1           181        600
  down-right      8        1           156        600
  down            8        1           103        600
  down-left       5        1            42        600
  left            3        1            13        600
  up-left         5        1            42        600
  Reach is in steps beyond the resting zone.
  Speeds are for a straight push that far, in pixels a second.
  Before is the old curve, and not a fit that was approved earlier. A lock keeps the old curve.

  Of the stick's 3969 positions:
      20  exactly as before
    3714  faster
     198  slower
      32  now still
       3  now moving
       2  the same speed, turned
  Turned by more than 22.5 degrees: 330.

  Open map.html to see the changes, and the code to approve.

  """

test "a fit from the rest point steers from there" with scenarios {
  with_tool(() => {
    write_hand_resting_right()
    expect run_command(fit_from_rest) == CommandResult { stdout: resting_right_summary }
    expect run_command("approve sam f9f08a35") == CommandResult { stdout: "Approved.\n" }

    input = "152,128\n152,88\n152,104\n124,156\n128,128\n112,128\n160,96\n"
    expect run_command("steer sam", input: input)
      == CommandResult { stdout: "0,0\n0,-600\n0,-187\n-424,424\n0,0\n-600,0\n88,-354\n0,0\n" }
  })
}

const resting_down_left_summary = """
  Top speed: 700 pixels a second.
  Resting zone, in steps: 7 left, 1 right, 1 up, 6 down.
  Rest point, in steps: 6 left, 3 down.
  Careful: 1 resting sample is outside the zone, where the pointer may drift.

  Direction    Reach    Samples  Speed before  Speed now
  up (locked)     12          1           148        148
  up-right        10  estimated            91        699
  right            9          1            84        700
  down-right       9  estimated           158        699
  down             9          1           184        700
  down-left       16  estimated           399        699
  left            24          1           599        700
  up-left         18  estimated           379        699
  Reach is in steps beyond the resting zone.
  Speeds are for a straight push that far, in pixels a second.
  Before is the old curve, and not a fit that was approved earlier. A lock keeps the old curve.

  Of the stick's 3969 positions:
     501  exactly as before
    3264  faster
     141  slower
      57  now still
       6  now moving
  Turned by more than 22.5 degrees: 300.

  Open map.html to see the changes, and the code to approve.

  """

test "a lock from the rest point keeps its old heading" with scenarios {
  with_tool(() => {
    write_hand_resting_down_left()
    expect run_command(fit_from_down_left) == CommandResult { stdout: resting_down_left_summary }
    expect run_command("approve sam 28872702") == CommandResult { stdout: "Approved.\n" }

    input = "104,88\n128,116\n128,88\n4,140\n168,140\n104,140\n"
    expect run_command("steer sam", input: input)
      == CommandResult { stdout: "-52,-88\n39,-39\n57,-125\n-700,0\n700,0\n0,0\n" }
  })
}

test "for a hand that rests at the center, the option only adds two lines" with scenarios {
  with_tool(() => {
    write_hand_resting_at_center()
    expect run_command(fit_from_rest).stdout
      == resting_at_center_summary
        .replace("1 down.\n", "1 down.\nRest point, in steps: 0 right, 0 down.\n")
        .replace("now moving\n", "now moving\nTurned by more than 22.5 degrees: 0.\n")
    expect run_command("approve sam ca96ae6d").exit_code == 0
  })
}

test "a fit from the rest point that's refused writes nothing" with scenarios {
  with_tool(() => {
    far = "156,128 160,132 164,124"
    write_samples(far, "160,100 180,108 188,128 180,148 160,156 140,148 132,128 140,108")
    expect run_command(fit_from_rest) == refusal(
      1,
      "half or more of the left reaching samples are inside the resting zone; "
        + "record them again, or give a smaller --resting-zone",
    )

    expect run_command("{fit_from_rest} --resting-zone 2 7 2 2") == refusal(
      1,
      "the rest point (8 right, 0 down) is outside the resting zone; "
        + "give a --resting-zone that holds it, or none",
    )

    write_samples(far, "160,128")
    expect run_command(fit_from_rest)
      == refusal(1, "reaching.csv has no samples away from the rest point")
    expect has_no_fit()
  })
}
