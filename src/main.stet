// The joyfit command: its options, its messages and its exit codes.
import cli
import io
import system
import tasks
import ./comparison { Comparison }
import ./compass { Direction }
import ./fitting { Choices, Problem }
import ./folder
import ./grid
import ./map_page
import ./old_module
import ./profile { MinSpeed, Profile, TopSpeed }
import ./response { LockTooFast, Response }
import ./resting_zone { Extent, Zone }
import ./shortfall { Miss }
import ./steering
import ./summary { Summary }

// The old output that any response keeps, or is compared with, is the C module's.
claim before Response.new(_, old_field) {
  any old_module.old_field() returned collected { collected == old_field }
}

// Fits a pointer joystick's response to its user's reach.
type Command =
  | fit(folder: cli.File, FitOptions)      // fit to the folder's resting.csv and reaching.csv
  | approve(folder: cli.File, code: Text)  // accept the fit, by the code on its map
  | steer(folder: cli.File)                // turn readings into velocities with the approved fit
  | old_curve                              // do the same with the old module alone

data FitOptions {
  top_speed: TopSpeed,                              // the fastest that the pointer may go
  min_speed: MinSpeed?,                             // the slowest that an unlocked push goes
  lock: List<Direction>,                            // keep the old curve in this direction
  resting_zone: (Extent, Extent, Extent, Extent)?,  // in steps; by default, around the samples
  from_rest: Bool,                                  // aim from where the hand rests
} where (min_speed else top_speed) <= top_speed, "--min-speed is above --top-speed"

Command is cli.Cli

FitOptions is cli.Cli {
  top_speed as "--top-speed PIXELS_A_SECOND"
  min_speed as "--min-speed PIXELS_A_SECOND"
  lock as "--lock"
  resting_zone as "--resting-zone LEFT RIGHT UP DOWN"
}

fn FitOptions.choices(self) -> Choices {
  Choices {
    top_speed: @top_speed,
    locked: @lock,
    zone: @resting_zone.map(((left, right, up, down)) => Zone { left, right, up, down }),
    from_rest: @from_rest,
    min_speed: @min_speed,
  }
}

spec fn FitOptions.are_kept_by(self, proposal: Profile) -> Bool {
  zone = proposal.zone
  proposal.top_speed == @top_speed
    and proposal.min_speed == @min_speed
    and (proposal.rest_point is not none) == @from_rest
    and (@resting_zone is none or @resting_zone == (zone.left, zone.right, zone.up, zone.down))
    and every direction: Direction { proposal.locks(direction) == @lock.has(direction) }
}

fn propose(path: Path, choices: Choices) {
  // The proposal is the fit to this folder's samples and these choices, and the map is of that fit.
  claim before fitting.fit(samples, chosen) {
    chosen == choices
      and any folder.read_samples(from) returned found { from == path and found == samples }
  }

  claim before folder.save_proposal(to, proposal, page) {
    to == path and any map_page.render(shown, _) returned drawn {
      drawn.text() == page.text()
        and proposal == shown.fit.profile
        and any fitting.fit(_, _) returned made { made == shown.fit }
    }
  }

  fit = fitting.fit(folder.read_samples(path), choices)
  response = Response(fit.profile, old_module.old_field())
  compared = Comparison(fit, response)
  overview = Summary(compared)
  folder.save_proposal(path, compared.fit.profile, map_page.render(compared, overview))
  tell("{overview.text()}\nOpen map.html to see the changes, and the code to approve.")
}

fn tell(message: Str) { io.write_stdout("{message}\n") }

fn run(command: Command) -> u8 {
  // Only `fit` saves a proposal, and it keeps the options that were typed.
  claim before folder.save_proposal(path, proposal, _) {
    command is :fit(named, options) and path == named.path() and options.are_kept_by(proposal)
  }

  // The minimum that a new fit shows is one that the pointer really gets.
  claim before folder.save_proposal(_, proposal, _) {
    if proposal.min_speed is some(minimum) {
      every speed: profile.Speed { proposal.promised_speed(speed) >= minimum }
    }
  }

  // Only `approve` saves an approval, and it goes by the code that the user typed.
  claim before folder.approve(path, typed) {
    command is :approve(named, code) and path == named.path() and typed == code
  }

  claim never uses files except [files.read, folder.approve, folder.save_proposal]

  // `steer` prints nothing but the velocities of the fit that's approved in the user's folder.
  claim before steering.with_fit(approved) {
    command is :steer(named) and any folder.read_approved(path) returned saved {
      path == named.path() and saved == approved
    }
  }

  claim before steering.with_old_curve() { command is :old_curve }
  claim before tell(_) { command is :fit(_, _) | :approve(_, _) }
  claim never uses Stdout except [steering.with_fit, steering.with_old_curve, tell]

  match command {
    :fit(named, options) => propose(named.path(), options.choices())
    :approve(named, code) => {
      folder.approve(named.path(), code)
      tell("Approved.")
    }
    :steer(named) => if not steering.with_fit(folder.read_approved(named.path())) { return 1 }
    :old_curve => if not steering.with_old_curve() { return 1 }
  }

  0
}

table explain_unapproved(reason: folder.Unapproved) -> Str {
  :no_proposal   => "there's no fit to approve; run fit first"
  :wrong_code    => "that isn't the latest fit's code; look at map.html, or run fit again"
  :no_approval   => "no fit has been approved; run fit, and then approve"
  :changed_since => "approved.json or the old curve has changed since the approval; run fit again"
}

fn explain_problem(problem: Problem) -> Text {
  match problem {
    :no_resting_samples => "resting.csv has no samples"
    :no_reaching_samples(origin) => {
      start = if origin == grid.center { "center" } else { "rest point" }
      "reaching.csv has no samples away from the {start}"
    }
    :rests_at_rim =>
      "the resting samples go out to the rim; record them again, or give --resting-zone"
    :rests_outside_zone(point) => "the rest point ({summary.steps_to(point)}) is outside the "
      + "resting zone; give a --resting-zone that holds it, or none"
    :too_few_get_out(found) =>
      "half or more of the {found.direction.label} reaching samples {explain_miss(found.miss)}"
  }
}

fn explain_miss(miss: Miss) -> Text {
  match miss {
    :trapped => "are inside the resting zone; record them again, or give a smaller --resting-zone"
    :short_of_edge => "don't get past the resting zone's edge on that side; record them again, "
      + "give a smaller --resting-zone, or remount the stick"
  }
}

fn explain_lock(lock: LockTooFast) -> Text {
  "locked, {lock.direction.label} would go faster than the top speed; "
    + "unlock it, or give a --top-speed of at least {lock.speed}"
}

fn report(exit_code: u8, message: Str) -> u8 {
  io.report(exit_code, "joyfit: {system.unquoted_line(message)}")
}

fn main() -> u8 {
  // So the claims on `run` cover the whole program.
  claim before run(command) {
    any cli.read<Command>(_, _, _, _, _) returned typed { typed == command }
  }

  claim never uses files except [run]
  claim never uses Stdout except [run, cli.read, cli.report]

  command = cli.read<Command>("joyfit") catch e { return cli.report(e) }
  run(command) catch e {
    match e {
      Problem(problem) => report(1, explain_problem(problem))
      LockTooFast(lock) => report(1, explain_lock(lock))
      folder.Unapproved(reason) => report(1, explain_unapproved(reason))
      folder.Damaged(damaged) => report(2, "{damaged.file}: {damaged.reason}")
      io.Error(error) => report(2, "{error}")
      tasks.StopReport(crash) => report(101, "{crash}")
    }
  }
}
