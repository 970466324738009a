// The joyfit command: its options, its messages and its exit codes.
import cli
import io
import system
import ./comparison
import ./compass { Direction }
import ./fitting { Choices, Problem }
import ./folder
import ./map_page
import ./old_module { OldModule }
import ./profile { TopSpeed }
import ./response { LockTooFast, Response }
import ./resting_zone { Extent, Zone }
import ./steering
import ./summary { Summary }

// Fits a pointer joystick's response to its user's reach.
type Command =
  | fit(folder: cli.File, FitOptions)  // fit to the folder's resting.csv and reaching.csv
  | old_curve                          // turn readings into velocities with the old module alone

data FitOptions {
  top_speed: TopSpeed,                              // the fastest that the pointer may go
  lock: List<Direction>,                            // keep this direction as it is
  resting_zone: (Extent, Extent, Extent, Extent)?,  // in steps; by default, around the samples
}

Command is cli.Cli

FitOptions is cli.Cli {
  top_speed as "--top-speed PIXELS_A_SECOND"
  lock as "--lock"
  resting_zone as "--resting-zone LEFT RIGHT UP DOWN"
}

fn FitOptions.choices(self) -> Choices {
  Choices {
    top_speed: @top_speed,
    locked: @lock,
    zone: @resting_zone.map(((left, right, up, down)) => Zone { left, right, up, down }),
  }
}

fn propose(path: Path, choices: Choices) {
  fit = fitting.fit(folder.read_samples(path), choices)
  response = Response(fit.profile, old_module.old_field())
  cells = comparison.compare(response)
  overview = Summary(fit, response, cells)
  folder.save_map(path, map_page.render(fit, response, cells, overview))
  io.write_stdout(overview.text())
}

fn run(command: Command) -> u8 {
  all_were_readings = match command {
    :fit(named, options) => {
      propose(named.path(), options.choices())
      true
    }
    :old_curve => steering.steer(position => OldModule.curve(position))
  }

  if all_were_readings { 0 } else { 1 }
}

fn explain_problem(problem: Problem) -> Text {
  match problem {
    :no_resting_samples => "resting.csv has no samples"
    :no_reaching_samples => "reaching.csv has no samples away from the center"
    :rests_at_rim =>
      "the resting samples go out to the rim; record them again, or give --resting-zone"
    :trapped(direction) => "half or more of the {direction.label} reaching samples are inside the "
      + "resting zone; record them again, or give a smaller --resting-zone"
  }
}

fn explain_lock(lock: LockTooFast) -> Text {
  "locked, {lock.direction.label} would go faster than the top speed; "
    + "unlock it, or give a --top-speed of at least {lock.speed}"
}

fn report(exit_code: u8, message: Str) -> u8 {
  io.report(exit_code, "joyfit: {system.unquoted_line(message)}")
}

fn main() -> u8 {
  command = cli.read<Command>("joyfit") catch e { return cli.report(e) }
  run(command) catch e {
    match e {
      Problem(problem) => report(1, explain_problem(problem))
      LockTooFast(lock) => report(1, explain_lock(lock))
      folder.Damaged(damaged) => report(2, "{damaged.file}: {damaged.reason}")
      io.Error(error) => report(2, "{error}")
    }
  }
}
