// Turns a stream of readings into a stream of pointer velocities, a line for a line.
import io
import ./approval { Approved }
import ./grid { Position, Reading, Velocity }
import ./old_module { OldModule }

spec fn spells(line: [u8], reading: Reading) -> Bool {
  line.cut(',') is (x, some(y))
    and parsed_int(x.trim()) == reading.x
    and parsed_int(y.trim()) == reading.y
}

// Reads a line such as "128,140".
fn parse_reading(line: [u8]) -> Reading? {
  claim every reading: Reading { (result == reading) == spells(line, reading) }

  (x, some(y)) = line.cut(',') else return none
  Reading { x: try u8.of(try x.trim().to_int()), y: try u8.of(try y.trim().to_int()) }
}

expect parse_reading("0, 255") == Reading { x: 0, y: 255 }
expect parse_reading(each("", "1", "1,", "1,2,3", "256,0", "0,-1", "1.5,2")) is none

spec fn pointer_is_still() -> Bool {
  move_pointer never called or (last move_pointer(velocity) returned _ and velocity == grid.still)
}

pub fn with_fit(approved: Approved) -> Bool {
  // Each velocity is the approved fit's for the latest reading, or stops the pointer if that was
  // garbled. Nothing else is printed.
  claim before move_pointer(velocity) {
    if last parse_reading(_) returned some(reading) {
      last OldModule.center(centered) returned position
        and centered == reading
        and velocity == approved.response.at(position)
    } else {
      velocity == grid.still
    }
  }

  claim never uses Stdout except [move_pointer]

  // A message can wait forever for its reader, so the pointer is always stopped first.
  claim before Log.line(_) {
    last move_pointer(velocity) returned _ and velocity == grid.still
  }

  claim never uses Stderr

  steer(position => approved.response.at(position))
}

pub fn with_old_curve() -> Bool { steer(position => OldModule.curve(position)) }

// Answers each line of standard input as it arrives, and returns whether all were readings. A
// garbled line stops the pointer but not the stream, since it may be its user's only pointer.
fn steer(respond: fn(Position) -> Velocity) -> Bool {
  // However steering ends, it leaves the pointer still, unless the output itself has failed.
  claim move_pointer failed _ or pointer_is_still()

  var line_number = 0, all_were_readings = true
  io.each_stdin_line(line => {
    // Each line gets one answer, and it's the line itself that's parsed.
    claim move_pointer.calls.size == 1
    claim before move_pointer(_) { last parse_reading(parsed) returned _ and parsed == line }

    line_number += 1
    if parse_reading(line) is some(reading) {
      move_pointer(respond(OldModule.center(reading)))
    } else {
      move_pointer(grid.still)
      Log.line("joyfit: line {line_number}: expected X,Y, each from 0 to 255")
      all_were_readings = false
    }
  })

  all_were_readings
}

fn move_pointer(velocity: Velocity) {
  claim if succeeds { io.printed() == "{velocity.x},{velocity.y}\n".bytes }

  io.write_stdout("{velocity.x},{velocity.y}\n")
}
