// The older C module in legacy/. old_module.c answers this port by calling it.
import tasks
import ./grid { Position, Reading, Velocity }

pub port OldModule {
  center(reading: Reading) readonly -> Position
  curve(position: Position) readonly -> Velocity

  // The same for many positions, since each call crosses into another process.
  curve_each(positions: [Position]) readonly -> List<Velocity>

  // Ctrl-Z reaches that process too, and a call never returns while it's suspended.
  ignore_ctrl_z()
}

// A crash of the C side is a panic. These two fail instead, so that steering can stop the pointer.
pub fn isolated_center(reading: Reading) -> Position {
  claim if succeeds {
    any OldModule.center(asked) returned answer { asked == reading and answer == result }
  }

  tasks.isolated(() => OldModule.center(reading))
}

pub fn isolated_curve(position: Position) -> Velocity {
  tasks.isolated(() => OldModule.curve(position))
}

pub fn center_each(readings: [Reading]) -> List<Position> {
  claim result.size == readings.size
  claim every at, reading in readings {
    any OldModule.center(asked) returned answer { asked == reading and answer == result[at] }
  }

  readings.map(reading => OldModule.center(reading))
}

// The old output at every position.
pub fn old_field() -> grid.Field {
  // The C module is asked about every position, and each answer is kept for the position asked.
  claim any OldModule.curve_each(asked) returned answers {
    answers.size == asked.size
      and (every position: Position { asked.has(position) })
      and every at, position in asked { result.listed(position) == answers[at] }
  }

  grid.Field { velocities: OldModule.curve_each(grid.all_positions()) }
}
