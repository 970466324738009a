// What `fit` prints.
import server/scenarios { CommandResult, run_command, write_file }
import ./hands { resting_at_center_summary, write_hand_resting_at_center }
import ./harness { fit_sam, sam_summary, with_tool }

test "a fit says what it changes" with scenarios {
  with_tool(() => {
    expect run_command(fit_sam) == CommandResult { stdout: sam_summary }
  })
}

test "a fit warns of resting samples outside a chosen zone, and marks estimates" with scenarios {
  with_tool(() => {
    write_file("sam/reaching.csv", "y,x\n128,0\n")
    printed = run_command("fit sam --top-speed 500 --resting-zone 1 2 3 4").stdout
    expect printed.contains(
      "1 left, 2 right, 3 up, 4 down.\nCareful: 2 resting samples are outside"
    )
    expect printed.count("estimated") == 7
  })
}

test "a fit with just two reaching samples steers, and stops at the end" with scenarios {
  with_tool(() => {
    write_hand_resting_at_center()
    expect run_command("fit sam --top-speed 600")
      == CommandResult { stdout: resting_at_center_summary }
    expect run_command("approve sam ca96ae6d") == CommandResult { stdout: "Approved.\n" }
    expect run_command("steer sam", input: "128,128\n200,128\n80,128\n")
      == CommandResult { stdout: "0,0\n600,0\n-600,0\n0,0\n" }
  })
}
