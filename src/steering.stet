// Turns a stream of readings into a stream of pointer velocities, a line for a line.
import io
import tasks
import ./approval { Approved }
import ./garbled_lines { GarbledLines }
import ./grid { Position, Velocity }
import ./interruption { until_interrupted }
import ./lines { Line, Splitter }
import ./old_module
import ./reading_parser { reading_in }

spec fn pointer_is_still() -> Bool {
  move_pointer never called or (last move_pointer(velocity) returned _ and velocity == grid.still)
}

pub fn with_fit(approved: Approved) -> Bool {
  // Each answer is the approved fit's for the latest reading, or stops the pointer if that was
  // garbled or the C side crashed. Nothing else is printed but a stop.
  claim before Session.send(_, velocity) {
    if last reading_in(_, _) returned some(reading) {
      if last old_module.isolated_center(centered) returned position {
        centered == reading and velocity == approved.response.at(position)
      } else {
        old_module.isolated_center failed _ and velocity == grid.still
      }
    } else {
      velocity == grid.still
    }
  }

  claim never uses Stdout except [move_pointer]

  // A message can wait forever for its reader, so the pointer is always stopped first.
  claim before Log.line(_) {
    last move_pointer(velocity) returned _ and velocity == grid.still
  }

  claim never uses Stderr

  steer(position => approved.response.at(position))
}

pub fn with_old_curve() -> Bool { steer(position => old_module.isolated_curve(position)) }

// Answers each line of standard input as it arrives, and returns whether all were readings.
fn steer(respond: fn(Position) -> Velocity fails tasks.StopReport) -> Bool {
  // However steering ends, it leaves the pointer still, unless the output itself has failed.
  claim move_pointer failed _ or pointer_is_still()
  claim before tasks.Exit.quit(_) { pointer_is_still() }

  // All that's printed is a line's answer, or a stop for a pointer that's moving.
  claim never uses Stdout except [move_pointer]
  claim never uses move_pointer except [Session.send, Session.stop]
  claim never uses Session.send except [Session.answer]
  claim before Session.stop(stopping) { stopping.stop_due is none or not pointer_is_still() }

  // Whatever the input is, there are too few messages to fill a pipe that nobody reads.
  claim Log.line.calls.size <= 51
  claim never uses Stderr

  var session = Session {}

  until_interrupted(() => {
    session.answer_lines(respond) catch e {
      session.stop()
      fail e
    }

    session.stop()
  })

  session.garbled.count == 0
}

// How long a velocity stands with no whole line after it.
const max_silence = 500ms

type Session {
  line_number: Int = 0,
  garbled: GarbledLines = GarbledLines(),
  stop_due: MonotonicTime? = none,  // set while the pointer is moving
}

spec fn Session.tracks_pointer(self) -> Bool {
  (@stop_due is none) == (move_pointer failed _ or pointer_is_still())
}

spec fn split_lines_are_answered() -> Bool {
  Session.answer.calls.size == Splitter.push.calls.count(call => call.result is some(some(_)))
}

// What holds between any two bytes of input. The session knows whether the pointer is moving, each
// line so far has had its answer, and each message has been counted.
spec fn Session.is_caught_up(self, start: Session) -> Bool {
  (if start.stop_due is none { @tracks_pointer() and move_pointer never failed _ })
    and split_lines_are_answered()
    and Log.line.calls.size == @garbled.message_count() - start.garbled.message_count()
}

// Goes on until the input ends or a signal comes.
fn Session.answer_lines(edit self, respond: fn(Position) -> Velocity fails tasks.StopReport) {
  claim if old @stop_due is none { @tracks_pointer() }
  claim Log.line.calls.size == @garbled.message_count() - old @garbled.message_count()

  // Until the input ends, the line that's answered is the one that was just split off.
  claim before Session.answer(_, line, _) {
    if last Stdin.read returned :closed {
      line is :broken
    } else {
      last Splitter.push(_, _) returned some(split) and split == line
    }
  }

  // Each line is answered once, before any more input is looked at or waited for.
  claim before Splitter.push(_, _) { split_lines_are_answered() }
  claim before Stdin.read(_) { split_lines_are_answered() }

  var splitter = Splitter()
  loop {
    invariant @is_caught_up(old self)

    time_left = @stop_due.map(due => due - Clock.monotonic()) else forever
    match tasks.limit_waits(time_left, () => Stdin.read(65_536)) {
      :ok(chunk) => for byte in chunk {
        invariant @is_caught_up(old self)

        line = splitter.push(byte) else continue
        if tasks.is_canceled() { return }
        @answer(line, respond)
      }
      :canceled if tasks.is_canceled() => return
      :timed_out | :canceled => @stop()  // A read with no time left is canceled too.
      :closed => break
      :failed(reason) => fail io.Error { path: "standard input", reason }
      :malformed => fail io.Error { path: "standard input", reason: :other }
    }
  }

  if splitter.has_unanswered() { @answer(:broken, respond) }
}

// A garbled line stops the pointer but not the stream, since it may be its user's only pointer.
fn Session.answer(edit self, line: Line, respond: fn(Position) -> Velocity fails tasks.StopReport) {
  // Each line gets one answer, and it's the line itself that's parsed.
  claim move_pointer.calls.size == 1
  claim before move_pointer(_) { last reading_in(parsed, _) returned _ and parsed == line }

  // Only a whole, well-formed line moves the pointer.
  claim before move_pointer(velocity) {
    velocity == grid.still or last reading_in(_, _) returned some(_)
  }

  @line_number += 1
  if reading_in(line, @line_number) is some(reading) {
    velocity = respond(old_module.isolated_center(reading)) catch crash {
      @send(grid.still)
      fail crash
    }

    @send(velocity)
  } else {
    @send(grid.still)
    @garbled.report(@line_number)
  }
}

fn Session.stop(edit self) {
  claim before move_pointer(velocity) { velocity == grid.still and old @stop_due is not none }
  claim move_pointer.calls.size <= 1

  if @stop_due.take() is not none { move_pointer(grid.still) }
}

// Prints a line's answer.
fn Session.send(edit self, velocity: Velocity) {
  claim before move_pointer(printed) { printed == velocity }

  // Nothing may follow a failed write. If it got as far as "60", a stop would make that "600,0".
  @stop_due = none
  move_pointer(velocity)
  if velocity != grid.still { @stop_due = Clock.monotonic() + max_silence }
}

fn move_pointer(velocity: Velocity) {
  claim if succeeds { io.printed() == "{velocity.x},{velocity.y}\n".bytes }

  // A signal mustn't cut a line short, or hold back the last one.
  tasks.uncanceled(forever, () => io.write_stdout("{velocity.x},{velocity.y}\n"))
}
