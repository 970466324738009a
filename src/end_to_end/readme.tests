// The examples in README.md.
import server/scenarios { CommandResult, run_command }
import ./hands { write_samples }
import ./harness { approve_fit, fit_from_rest, fit_sam, with_tool }

const readme: Str = embed "../../README.md"

fn shows_command(command: Str) -> Bool { readme.contains("\n    {command}\n") }

fn shows_output(outcome: CommandResult) -> Bool {
  outcome.exit_code == 0 and readme.contains("```text\n{outcome.stdout}```")
}

test "README.md's example runs as it's shown" with scenarios {
  with_tool(() => {
    expect shows_command("out/joyfit {fit_sam}")
    expect shows_output(run_command(fit_sam))

    approve = "approve sam 17c1fc4a"
    expect shows_command("out/joyfit {approve}")
    expect run_command(approve) == CommandResult { stdout: "Approved.\n" }

    input = "144,132\n80,128\n176,128\n"
    escaped = input.replace("\n", `\n`)
    expect shows_command("printf '{escaped}' | out/joyfit steer sam")
    expect shows_output(run_command("steer sam", input: input))
  })
}

test "the heading can jump at a lock's border, as README.md warns" with scenarios {
  with_tool(() => {
    write_samples("176,128", "176,60 240,128 176,220 80,128")
    approve_fit("{fit_from_rest} --lock up")
    expect run_command("steer sam", input: "160,88\n156,88\n")
      == CommandResult { stdout: "75,-94\n-68,-136\n0,0\n" }
  })
}
