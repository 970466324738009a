// Nothing steers but a fit whose map was approved, and an approved fit goes on steering.
import server/scenarios {
  CommandResult, check_all_or_nothing, check_concurrent, read_file, run_command, write_file,
}
import ../old_module { OldModule }
import ./harness { approve_fit, code_from, file_text, fit_sam, refusal, slow_fit, with_tool }

// At rest, at Sam's reach to the left, and part of the way to the right.
const sam_readings = "144,132\n80,128\n176,128\n"
const sam_steers = CommandResult { stdout: "0,0\n-600,0\n108,0\n0,0\n" }

fn steer_sam() -> CommandResult { run_command("steer sam", input: sam_readings) }

test "a fit steers only once it's approved" with scenarios {
  with_tool(() => {
    expect run_command("approve sam 0") == refusal(1, "there's no fit to approve; run fit first")
    code = code_from(fit_sam)
    expect run_command("approve sam {code[..7]}").exit_code == 1
    expect steer_sam() == refusal(1, "no fit has been approved; run fit, and then approve")
    expect run_command("approve sam {code.upper_ascii()}").exit_code == 0
    expect steer_sam() == sam_steers
  })
}

test "a new fit leaves the approved one in use, and needs its own code" with scenarios {
  with_tool(() => {
    first = code_from(fit_sam)
    expect run_command("approve sam {first}").exit_code == 0
    second = code_from(slow_fit)
    expect run_command("approve sam {first}")
      == refusal(1, "that isn't the latest fit's code; look at map.html, or run fit again")
    expect steer_sam() == sam_steers
    expect run_command("approve sam {second}").exit_code == 0
    expect steer_sam() == CommandResult { stdout: "0,0\n-200,0\n33,0\n0,0\n" }
  })
}

// Changes after the map was drawn

test "a proposal that was edited after its map was drawn can't be approved" with scenarios {
  with_tool(() => {
    code = code_from(fit_sam)
    write_file("sam/proposal.json", file_text("sam/proposal.json").replace(`"up":1`, `"up":2`))
    expect run_command("approve sam {code}")
      == refusal(1, "that isn't the latest fit's code; look at map.html, or run fit again")
    expect read_file("sam/approved.json") is none
  })
}

test "an approved fit that has been edited doesn't steer" with scenarios {
  with_tool(() => {
    approve_fit(fit_sam)
    saved = file_text("sam/approved.json")
    write_file("sam/approved.json", saved.replace(`"left":2`, `"left":1`))
    expect steer_sam()
      == refusal(1, "approved.json or the old curve has changed since the approval; run fit again")

    for damaged in [
      saved.replace(`"top_speed":600`, `"top_speed":599`),
      saved.replace(`"locked",`, ""),
    ] {
      write_file("sam/approved.json", damaged)
      outcome = steer_sam()
      expect outcome.exit_code == 2 and outcome.stdout == ""
    }
  })
}

test "a saved rest point outside its zone makes the file unusable" with scenarios {
  with_tool(() => {
    approve = "approve sam {code_from(fit_sam)}"
    expect run_command(approve).exit_code == 0
    for (file, command) in [("proposal.json", approve), ("approved.json", "steer sam")] {
      saved = file_text("sam/{file}")
      expect not saved.contains("rest_point")

      // The zone ends 4 steps to the right. On its edge, the file is only one that wasn't approved.
      for (x, exit_code) in [(4, 1), (5, 2)] {
        rest_point = `"rest_point":{"y":0,"x":` + "{x}" + `},`
        write_file("sam/{file}", saved.replace(`"zone"`, rest_point + `"zone"`))
        outcome = run_command(command, input: sam_readings)
        expect outcome.exit_code == exit_code and outcome.stdout == ""
        expect outcome.stderr.contains("rest point") == (exit_code == 2)
      }
    }
  })
}

test "a minimum that's added to a saved fit doesn't steer" with scenarios {
  with_tool(() => {
    approve_fit(fit_sam)
    saved = file_text("sam/approved.json")
    expect not saved.contains("min_speed")

    // The first wasn't approved, and the second makes the file unusable.
    for (field, exit_code) in [(`"min_speed":60,`, 1), (`"min_speed":1,`, 2)] {
      write_file("sam/approved.json", saved.replace(`"zone"`, field + `"zone"`))
      outcome = steer_sam()
      expect outcome.exit_code == exit_code and outcome.stdout == ""
    }
  })
}

test "a different old curve needs a new approval" with scenarios {
  with_tool(() => {
    approve_fit(fit_sam)
    var velocities = copy old_module.old_field().velocities
    velocities[0].x += 1
    OldModule.curve_each.answer_next(velocities)
    expect steer_sam().exit_code == 1
  })
}

// Interruptions, and two runs at once

test "an interrupted approval leaves the old fit or the new one" with scenarios {
  set_time_limit(120s)
  with_tool(() => {
    approve_fit(fit_sam)
    check_all_or_nothing("approve sam {code_from(slow_fit)}")
  })
}

test "an interrupted fit leaves the approved one steering" with scenarios {
  set_time_limit(120s)
  with_tool(() => {
    approve_fit(fit_sam)
    simulate(() => { _ = run_command(slow_fit) })
    expect steer_sam() == sam_steers
  })
}

test "two fits at once leave a map that goes with the proposal" with scenarios {
  set_time_limit(120s)
  with_tool(() => check_concurrent(fit_sam, slow_fit))
}

test "an approval during another fit accepts only its own map" with scenarios {
  set_time_limit(120s)
  with_tool(() => check_concurrent("approve sam {code_from(fit_sam)}", slow_fit))
}

// Fits that earlier versions saved

// If this changes, everyone's approved fit stops steering when they upgrade.
test "a fit's code stays the same from one version to the next" with scenarios {
  with_tool(() => { expect code_from(fit_sam) == "17c1fc4a" })
}

// Checks that an earlier version's approved.json steers, and that its proposal can be approved.
fn check_earlier_fit(approved: Str, input: Str, output: Str) {
  write_file("sam/approved.json", approved)
  expect run_command("steer sam", input: input) == CommandResult { stdout: output }

  (start, some(rest)) = approved.cut_text(`","profile":`) else panic("an approval has a profile")
  write_file("sam/proposal.json", rest.trim_suffix("}"))
  write_file("sam/approved.json", "")
  expect run_command("approve sam {start.last_bytes(8)}") == CommandResult { stdout: "Approved.\n" }
  expect file_text("sam/approved.json") == approved
}

const saved_short_of_edge: Str = embed "../../testdata/short_of_edge.json"

test "a saved fit still works, though its pushes left would be refused" with scenarios {
  with_tool(() => {
    check_earlier_fit(saved_short_of_edge, "156,120\n80,128\n", "-300,-120\n-600,0\n0,0\n")
  })
}

const saved_minimum_above_top: Str = embed "../../testdata/minimum_above_top.json"

test "a saved fit still works, though its minimum would be refused" with scenarios {
  with_tool(() => {
    check_earlier_fit(saved_minimum_above_top, "148,128\n80,128\n", "300,0\n-300,0\n0,0\n")
  })
}
