// Counts a run's garbled lines, and reports them up to a limit.

// Steering waits while standard error is full, so a run's messages have to fit in a pipe.
const max_reported_lines = 50

pub type GarbledLines { pub readonly count: Size }

pub fn GarbledLines.new() -> GarbledLines { GarbledLines { count: 0 } }

// How many messages the garbled lines so far have brought.
pub spec fn GarbledLines.message_count(self) -> Int { min(@count, 51) }

pub fn GarbledLines.report(edit self, line_number: Int) {
  if @count < max_reported_lines {
    Log.line("joyfit: line {line_number}: expected X,Y, each from 0 to 255")
  } else if @count == max_reported_lines {
    Log.line("joyfit: more garbled lines won't be reported")
  }

  @count += 1
}
