// How `steer` and `old-curve` answer their input, and when they stop the pointer.
import sim
import tasks
import unix { SignalKind }
import server/scenarios { CommandResult, HostProcess, run_command, start_command }
import ../grid { Position, Reading, Velocity }
import ../old_module { OldModule }
import ./harness { approve_fit, fit_sam, garbled, with_tool }

// Tries both commands that steer. They agree at the rim and to the right, where Sam has a lock.
fn with_each_steering(scene: fn(Str)) {
  command = each("old-curve", "steer sam")
  with_tool(() => {
    if command == "steer sam" { approve_fit(fit_sam) }
    scene(command)
  })
}

fn pass_time(duration: Duration) { expect tasks.sleep(duration) is :woke }

fn start_steering(command: Str, input: Str) -> HostProcess {
  process = start_command(command)
  process.type_text(input)
  pass_time(10ms)
  process
}

test "the old module steers" with scenarios {
  with_tool(() => {
    expect run_command("old-curve", input: "128,128\n255,128\r\n128,80\n")
      == CommandResult { stdout: "0,0\n600,0\n0,-108\n0,0\n" }
    expect run_command("old-curve") == CommandResult {}
  })
}

// Garbled lines

test "a garbled line stops the pointer, and steering goes on" with scenarios {
  with_tool(() => {
    expect run_command("old-curve", input: "255,128\n25x\n0,128\n")
      == CommandResult { exit_code: 1, stdout: "600,0\n0,0\n-600,0\n0,0\n", stderr: garbled(2) }
  })
}

test "a garbled line stops an approved fit's pointer too, and steering goes on" with scenarios {
  with_tool(() => {
    approve_fit(fit_sam)
    expect run_command("steer sam", input: "128,0\n128\n128,255\n")
      == CommandResult { exit_code: 1, stdout: "0,-600\n0,0\n0,600\n0,0\n", stderr: garbled(2) }
  })
}

test "a last line with no newline is garbled, even if it looks whole" with scenarios {
  with_each_steering(command => {
    for last_line in ["128,12", "255,128", "255,128\r", " "] {
      expect run_command(command, input: "0,128\n{last_line}")
        == CommandResult { exit_code: 1, stdout: "-600,0\n0,0\n", stderr: garbled(2) }
    }
  })
}

test "a byte-order mark is allowed only at the start of the input" with scenarios {
  with_tool(() => {
    expect run_command("old-curve", input: "\u{feff}0,128\n\u{feff}0,128\n")
      == CommandResult { exit_code: 1, stdout: "-600,0\n0,0\n", stderr: garbled(2) }
  })
}

test "a line of more than 100 bytes is garbled, whatever it holds" with scenarios {
  with_each_steering(command => {
    for reading in ["176,128", "176,128\r"] {
      input = "{reading.pad_start(100)}\n{reading.pad_start(101)}\n0,128\n"
      expect run_command(command, input: input)
        == CommandResult { exit_code: 1, stdout: "108,0\n0,0\n-600,0\n0,0\n", stderr: garbled(2) }
    }

    expect run_command(command, input: "0,128\n" + "176,128\r".repeat(30))
      == CommandResult { exit_code: 1, stdout: "-600,0\n0,0\n", stderr: garbled(2) }
  })
}

test "a long line is answered as soon as it's too long, and only then" with scenarios {
  with_each_steering(command => {
    process = start_steering(command, "0,128\n" + "8".repeat(100))
    expect process.stdout() == "-600,0\n" and process.stderr() == ""

    process.type_text("8")
    pass_time(10ms)
    expect process.stdout() == "-600,0\n0,0\n" and process.stderr() == garbled(2)

    process.type_text(" ".repeat(300) + "0,128\n176,128\nx\n")
    process.close_input()
    expect process.wait_for_exit(1s) == 1
    expect process.stdout() == "-600,0\n0,0\n108,0\n0,0\n"
    expect process.stderr() == garbled(2) + garbled(4)
  })
}

const no_more_reports = "joyfit: more garbled lines won't be reported\n"

test "only 50 garbled lines are reported, and all are answered" with scenarios {
  with_each_steering(command => {
    expect run_command(command, input: "176,128\n" + "x\n".repeat(50) + "0,128\n")
      == CommandResult {
        exit_code: 1,
        stdout: "108,0\n" + "0,0\n".repeat(50) + "-600,0\n0,0\n",
        stderr: List.filled_by(50, at => garbled(at + 2)).join(""),
      }

    // Good lines don't restart the count.
    for count in [51, 52, 60] {
      expect run_command(command, input: "x\n176,128\n".repeat(count) + "0,128\n")
        == CommandResult {
          exit_code: 1,
          stdout: "0,0\n108,0\n".repeat(count) + "-600,0\n0,0\n",
          stderr: List.filled_by(50, at => garbled(2 * at + 1)).join("") + no_more_reports,
        }
    }
  })
}

// Silences

test "half a second of silence stops a moving pointer, once" with scenarios {
  with_each_steering(command => {
    process = start_steering(command, "0,128\n")
    pass_time(480ms)
    expect process.stdout() == "-600,0\n"
    pass_time(30ms)
    expect process.stdout() == "-600,0\n0,0\n"

    pass_time(1h)
    process.type_text("176,128\n128,128\n")
    pass_time(1h)
    process.close_input()
    expect process.wait_for_exit(1s) == 0
    expect process.stdout() == "-600,0\n0,0\n108,0\n0,0\n" and process.stderr() == ""
  })
}

test "part of a line doesn't restart the half second, and is kept" with scenarios {
  with_each_steering(command => {
    process = start_steering(command, "0,128\n17")
    pass_time(400ms)
    process.type_text("6,1")
    pass_time(110ms)
    expect process.stdout() == "-600,0\n0,0\n"

    process.type_text("28\n")
    pass_time(10ms)
    expect process.stdout() == "-600,0\n0,0\n108,0\n" and process.stderr() == ""
  })
}

// The ways that steering ends

test "the end of the input stops a moving pointer" with scenarios {
  with_each_steering(command => {
    expect run_command(command, input: "176,128\n0,128\n")
      == CommandResult { stdout: "108,0\n-600,0\n0,0\n" }
    expect run_command(command, input: "0,128\r\n128,128\r\n")
      == CommandResult { stdout: "-600,0\n0,0\n" }
    expect run_command(command) == CommandResult {}
  })
}

test "input that can't be read stops a moving pointer" with scenarios {
  with_each_steering(command => {
    process = start_steering(command, "")
    Stdin.read.answer_next(:failed(:other))
    process.type_text("0,128\n")
    expect process.wait_for_exit(10ms) == 2
    expect process.stdout() == "-600,0\n0,0\n"
    expect process.stderr() == "joyfit: \"standard input\": the system reported an error\n"
  })
}

test "a signal stops a moving pointer, and then ends the program" with scenarios {
  with_each_steering(command => {
    for (signal, exit_code) in [
      (SignalKind.int, 130),
      (:term, 143),
      (:hup, 129),
      (:quit, 131),
      (:tstp, 148),
    ] {
      for (input, output) in [
        ("0,128\n", "-600,0\n0,0\n"),
        ("0,128\n128,12", "-600,0\n0,0\n"),
        ("128,128\n", "0,0\n"),
        ("", ""),
      ] {
        process = start_steering(command, input)
        process.signal(signal)
        expect process.wait_for_exit(10ms) == exit_code
        expect process.stdout() == output and process.stderr() == ""
      }
    }
  })
}

test "Ctrl-Z stops a moving pointer, and ends the program" with scenarios {
  with_each_steering(command => {
    process = start_steering(command, "0,128\n")
    process.signal(:tstp)
    process.type_text("128,128\n")
    expect process.wait_for_exit(10ms) == 148
    expect process.stdout() == "-600,0\n0,0\n" and process.stderr() == ""
  })
}

test "Ctrl-Z just as the input ends isn't taken for a clean end" with scenarios {
  with_each_steering(command => {
    process = start_steering(command, "0,128\n")
    process.close_input()
    process.signal(:tstp)
    expect process.wait_for_exit(10ms) == 148 and process.stdout() == "-600,0\n0,0\n"
  })
}

shared type CrashesAtRest {}

CrashesAtRest is OldModule {
  fn center(self, reading: Reading) -> Position {
    if reading.x == 128 { panic("the C side crashed") }
    Position { x: -31, y: 0 }
  }

  fn curve(self, _position: Position) -> Velocity { Velocity { x: -600, y: 0 } }
  fn curve_each(self, _positions: [Position]) -> List<Velocity> { [] }
  fn ignore_ctrl_z(self) {}
}

test "a crash of the old module stops a moving pointer"
    with scenarios, OldModule = CrashesAtRest {} {
  sim.allow_panics(1)
  with_tool(() => {
    outcome = run_command("old-curve", input: "0,128\n128,128\n0,128\n")
    expect outcome.exit_code == 101 and outcome.stdout == "-600,0\n0,0\n"
  })
}
