// Steers from drawn input, and compares all that's printed with a plain model of the rules.
import sockets { FakeSignals }
import system { FakeStdin, FakeStdout }

with Stdin = FakeStdin.new(""), Stdout = FakeStdout.new(), Signals = FakeSignals.new()

table Piece | text: Str {
  left      | "0,128\n"
  right     | "176,128\r\n"
  rest      | "128,128\n"
  cut_off   | "128,12"
  digit     | "8"
  newline   | "\n"
  carriage  | "\r"
  noise     | "x"
}

table Pause | ms: Int {
  at_once   | 0
  brief     | 3
}

// Spaces before a piece, which bring lines to each side of the limit.
table Padding | size: Int {
  bare        | 0
  one         | 1
  wide        | 92
  wider       | 95
  full        | 100
}

data Step { pause: Pause, padding: Padding, piece: Piece }

fn Step.text(self) -> Text { " ".repeat(@padding.size) + @piece.text }

// The old curve's answer to each reading that the pieces can spell.
table model_velocity(line: Str) -> Str? {
  "0,128"   => "-600,0"
  "80,128"  => "-108,0"
  "176,128" => "108,0"
  "128,128" => "0,0"
  "128,12"  => "0,-530"
  else      => none
}

// The answers that are due for the input so far, with none for a garbled line.
fn model_answers(input: Str, has_ended: Bool) -> List<Text?> {
  var lines = input.split('\n').list(), answers = List<Text?>()
  unfinished = lines.pop() else panic("a split has a last part")
  for line in lines {
    answers.push(if line.size > 100 { none } else { model_velocity(line.trim()) })
  }

  if unfinished.size > 100 or (has_ended and unfinished != "") { answers.push(none) }
  answers
}

test "steering prints what the model does" (steps: List<Step>) {
  var input = "", now = 0
  for step in steps {
    now += step.pause.ms
    Stdin.after(Duration.from_ms(now), step.text())
    input.add(step.text())
  }

  answers = model_answers(input, true)
  var expected = answers.map(answer => answer else "0,0")
  if expected.last() is some(latest) and latest != "0,0" { expected.push("0,0") }

  expect with_old_curve() == answers.all(answer => answer is not none)
  expect Stdout.out.utf8_lossy().lines() == expected
}
