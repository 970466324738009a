// Which samples `fit` refuses, and what it says about them.
import server/scenarios { CommandResult, run_command, write_file }
import ./hands { write_hand_barely_reaching_left, write_samples }
import ./harness { fit_from_rest, fit_sam, has_no_fit, refusal, with_tool }

test "missing, empty and damaged samples are refused" with scenarios {
  with_tool(() => {
    expect run_command("fit kim --top-speed 9")
      == refusal(2, `"kim/resting.csv": no such file or folder`)

    write_file("sam/reaching.csv", "x,y\n")
    expect run_command(fit_sam) == refusal(1, "reaching.csv has no samples away from the center")
    write_file("sam/resting.csv", "x,y\n")
    expect run_command(fit_sam) == refusal(1, "resting.csv has no samples")
    write_file("sam/resting.csv", "x,y\n128,128\n128,256\n")
    expect run_command(fit_sam) == refusal(2, "resting.csv: y: must be from 0 to 255, on line 3")
  })
}

test "a sample file with no heading is told that it needs one" with scenarios {
  file = each("resting.csv", "reaching.csv")
  with_tool(() => {
    for contents in ["128,128\n132,128\n", "80,128\n200,128\n", ""] {
      write_file("sam/{file}", contents)
      expect run_command(fit_sam) == refusal(2, "{file}: the first line must be the heading x,y")
      expect has_no_fit()
    }
  })
}

test "resting samples that go out to the rim are refused" with scenarios {
  with_tool(() => {
    write_samples("128,128 248,128", "128,72 240,128 128,208 80,128")
    expect run_command("fit sam --top-speed 600") == refusal(
      1,
      "the resting samples go out to the rim; record them again, or give --resting-zone",
    )
  })
}

fn short_of_edge(direction: Str) -> CommandResult {
  refusal(
    1,
    "half or more of the {direction} reaching samples don't get past the resting zone's edge on "
      + "that side; record them again, give a smaller --resting-zone, or remount the stick",
  )
}

test "a push that leaves the zone only by veering is refused, locked or not" with scenarios {
  locks = each("", " --lock left --lock down")
  with_tool(() => {
    write_samples("176,128", "176,60 240,128 176,220 136,120")
    expect run_command(fit_from_rest + locks) == short_of_edge("left")

    // The first is on the edge, which isn't past it, and that's half of the pushes down.
    write_samples("128,128", "136,160 128,164 200,128 80,128")
    expect run_command("fit sam --top-speed 600 --resting-zone 1 1 1 8{locks}")
      == short_of_edge("down")
    expect has_no_fit()
  })
}

const barely_left_summary = """
  Top speed: 600 pixels a second.
  Minimum speed: 600 pixels a second.
  Resting zone, in steps: 1 left, 13 right, 1 up, 1 down.
  Rest point, in steps: 12 right, 0 down.

  Direction   Reach    Samples  Speed before  Speed now
  up             16          1           290        600
  up-right       15  estimated           418        600
  right          15          1           497        600
  down-right     18  estimated           548        600
  down           22          1           433        600
  down-left      11  estimated           108        600
  left            1          3             0        600
  up-left         6          1            59        600
  Reach is in steps beyond the resting zone.
  Speeds are for a straight push that far, in pixels a second.
  Before is the old curve, and not a fit that was approved earlier. A lock keeps the old curve.

  Of the stick's 3969 positions:
      14  exactly as before
    3751  faster
     162  slower
      33  now still
       9  now moving
  Turned by more than 22.5 degrees: 1474.

  Open map.html to see the changes, and the code to approve.

  """

test "a fit is accepted if most pushes get past the edge, whatever a diagonal does" with scenarios {
  with_tool(() => {
    write_hand_barely_reaching_left()
    expect run_command("{fit_from_rest} --min-speed 600")
      == CommandResult { stdout: barely_left_summary }
    expect run_command("fit sam --top-speed 599 --min-speed 600 --from-rest").exit_code == 2
    expect run_command("approve sam 694a331e") == CommandResult { stdout: "Approved.\n" }
  })
}
