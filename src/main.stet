// The joyfit command: its options, its files and its exit codes.
import cli
import io
import ./old_module { OldModule }
import ./steering

// Fits a pointer joystick's response to its user's reach.
type Command =
  | old_curve  // turn readings into velocities with the old module alone

Command is cli.Cli

fn run(command: Command) -> u8 {
  match command {
    :old_curve => if steering.steer(position => OldModule.curve(position)) { 0 } else { 1 }
  }
}

fn main() -> u8 {
  command = cli.read<Command>("joyfit") catch e { return cli.report(e) }
  run(command) catch e { io.report(2, "joyfit: {e}") }
}
