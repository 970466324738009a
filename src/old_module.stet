// The older C module in legacy/. old_module.c answers this port by calling it.
import ./grid { Position, Reading, Velocity }

pub port OldModule {
  center(reading: Reading) readonly -> Position
  curve(position: Position) readonly -> Velocity
}
