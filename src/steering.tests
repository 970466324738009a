// Steers from drawn input, and compares what's printed, and when, with a plain model of the rules.
import sim
import sockets { FakeSignals }
import system { FakeStdin }

data Printed { ms: Int, text: Text }

shared type TimedStdout { start: MonotonicTime, printed: List<Printed> = [] }

TimedStdout is Stdout {
  fn write(self, _data: [u8]) { panic("a velocity mustn't wait in a buffer") }
  fn flush(self) -> Stdout.flush { :done }

  fn write_unbuffered(edit self, data: [u8], _more_ms: Int) -> Stdout.write_unbuffered {
    @printed.push(Printed { ms: (Clock.monotonic() - @start).ms(), text: data.utf8_lossy() })
    :done
  }
}

with Stdin = FakeStdin.new(""),
  Stdout = TimedStdout { start: Clock.monotonic() },
  Signals = FakeSignals.new()

table Piece | text: Str {
  left      | "0,128\n"
  right     | "176,128\r\n"
  rest      | "128,128\n"
  cut_off   | "128,12"
  digit     | "8"
  newline   | "\n"
  carriage  | "\r"
  noise     | "x"
}

// These are multiples of 3, so nothing arrives at exactly 500 ms, where either answer is right.
table Pause | ms: Int {
  at_once   | 0
  brief     | 3
  halfway   | 249
  nearly    | 498
  long      | 3000
}

// Spaces before a piece, which bring lines to each side of the limit.
table Padding | size: Int {
  bare        | 0
  one         | 1
  wide        | 92
  wider       | 95
  full        | 100
}

data Step { pause: Pause, padding: Padding, piece: Piece }

fn Step.text(self) -> Text { " ".repeat(@padding.size) + @piece.text }

// The old curve's answer to each reading that the pieces can spell.
table model_velocity(line: Str) -> Str? {
  "0,128"   => "-600,0"
  "80,128"  => "-108,0"
  "176,128" => "108,0"
  "128,128" => "0,0"
  "128,12"  => "0,-530"
  else      => none
}

// The answers that are due for the input so far, with none for a garbled line.
fn model_answers(input: Str, has_ended: Bool) -> List<Text?> {
  var lines = input.split('\n').list(), answers = List<Text?>()
  unfinished = lines.pop() else panic("a split has a last part")
  for line in lines {
    answers.push(if line.size > 100 { none } else { model_velocity(line.trim()) })
  }

  if unfinished.size > 100 or (has_ended and unfinished != "") { answers.push(none) }
  answers
}

const stop = "0,0\n"

// The input ends with its last step.
fn model_output(steps: [Step]) -> List<Printed> {
  var input = "", now = 0, answered = 0, printed = List<Printed>()
  for at, step in steps {
    now += step.pause.ms
    if printed.last() is some(latest) and latest.text != stop and now > latest.ms + 500 {
      printed.push(Printed { ms: latest.ms + 500, text: stop })
    }

    input.add(step.text())
    answers = model_answers(input, at == steps.size - 1)
    for answer in answers[answered..] {
      printed.push(Printed { ms: now, text: "{answer else "0,0"}\n" })
    }

    answered = answers.size
  }

  if printed.last() is some(latest) and latest.text != stop {
    printed.push(Printed { ms: now, text: stop })
  }

  printed
}

test "steering prints what the model does" (steps: List<Step>) {
  sim.set_max_delay(0s)  // The times are compared exactly.
  var input = "", now = 0
  for step in steps {
    now += step.pause.ms
    Stdin.after(Duration.from_ms(now), step.text())
    input.add(step.text())
  }

  expect with_old_curve() == model_answers(input, true).all(answer => answer is not none)
  expect Stdout.printed == model_output(steps)
}

test "nothing follows a write that failed, since part of it may have got through" {
  Stdin.after(0s, "0,128\n255,128\n128,128\n")
  Stdout.write_unbuffered.answer_next(:done)
  Stdout.write_unbuffered.answer_next(:failed(:full))
  expect with_old_curve() fails io.Error { reason: :full, .. }
  expect Stdout.write_unbuffered.calls.size == 2
}

test "a signal doesn't wait for the lines that have already been read" {
  Stdin.after(0s, "0,128\n".repeat(5000))
  Signals.after(50ms, :term)
  expect with_old_curve()
  expect Stdout.printed.size < 5000 and Stdout.printed.last()?.text == stop
}
