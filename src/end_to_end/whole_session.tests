// One user's commands in order, from a first try at a fit to steering.
import server/scenarios { CommandResult, run_command, write_file }
import ./harness { garbled, refusal, with_tool }

const locked_summary = """
  Top speed: 600 pixels a second.
  Minimum speed: 60 pixels a second.
  Resting zone, in steps: 2 left, 2 right, 2 up, 2 down.

  Direction       Reach    Samples  Speed before  Speed now
  up                 12          1           142        600
  up-right           19  estimated           300        600
  right (locked)     26          1           497        497
  down-right         22  estimated           377        600
  down               18          1           270        600
  down-left          14  estimated           200        600
  left               10          1           108        600
  up-left            11  estimated           145        600
  Reach is in steps beyond the resting zone.
  Speeds are for a straight push that far, in pixels a second.
  Before is the old curve, and not a fit that was approved earlier. A lock keeps the old curve.

  Of the stick's 3969 positions:
     938  exactly as before
    3003  faster
      24  slower
       4  now still

  Open map.html to see the changes, and the code to approve.

  """

const slow_summary = """
  Top speed: 200 pixels a second.
  Resting zone, in steps: 2 left, 2 right, 2 up, 2 down.

  Direction   Reach    Samples  Speed before  Speed now
  up             12          1           142        200
  up-right       19  estimated           300        200
  right          26          1           497        200
  down-right     22  estimated           377        200
  down           18          1           270        200
  down-left      14  estimated           200        200
  left           10          1           108        200
  up-left        11  estimated           145        200
  Reach is in steps beyond the resting zone.
  Speeds are for a straight push that far, in pixels a second.
  Before is the old curve, and not a fit that was approved earlier. A lock keeps the old curve.

  Of the stick's 3969 positions:
      31  exactly as before
     336  faster
    3598  slower
       4  now still

  Open map.html to see the changes, and the code to approve.

  """

test "Kim fits, approves and fits again, and then steers with the first fit" with scenarios {
  with_tool(() => {
    write_file("kim/resting.csv", "time,y,x\n1,128,128\n2,132,132\n3,124,124\n")
    write_file("kim/reaching.csv", "y,x\r\n72,128\r\n128,240\r\n208,128\r\n128,80\r\n")
    expect run_command("fit kim --top-speed 599 --lock right") == refusal(
      1,
      "locked, right would go faster than the top speed; "
        + "unlock it, or give a --top-speed of at least 600",
    )

    expect run_command("fit kim --top-speed 600 --lock right --min-speed 60")
      == CommandResult { stdout: locked_summary }
    expect run_command("steer kim", input: "80,128\n")
      == refusal(1, "no fit has been approved; run fit, and then approve")
    expect run_command("approve kim 235F0FBA") == CommandResult { stdout: "Approved.\n" }

    expect run_command("fit kim --top-speed 200") == CommandResult { stdout: slow_summary }
    expect run_command("approve kim 235f0fba")
      == refusal(1, "that isn't the latest fit's code; look at map.html, or run fit again")

    input = "148,128\n116,128\n 80 , 128 \n256,128\n136,136\n240,128\n"
    expect run_command("steer kim", input: input) == CommandResult {
      exit_code: 1,
      stdout: "21,0\n-60,0\n-600,0\n0,0\n0,0\n497,0\n0,0\n",
      stderr: garbled(4),
    }
  })
}
