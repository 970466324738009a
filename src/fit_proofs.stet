// What the user gets from a fit, all the way from their samples to the pointer. These claims join
// those in fitting.stet to those in response.stet, and nothing here runs.
import ./compass { Direction }
import ./fitting { Choices, Fit, Samples }
import ./grid { Position }
import ./profile { Profile, Speed }
import ./response { Response }
import ./shortfall

// Pushing along the middle of an unlocked direction as far as its reach gives the top speed.
pub proof fn reach_gives_top_speed(
  samples: Samples,
  choices: Choices,
  fit: Fit,
  fitted: Response,
  position: Position,
) {
  require fitting.fit(samples, choices) returns made and made == fit
  require fitted.profile == fit.profile

  spec aim = fit.profile.aim(position)
  claim every measured in fit.reaches {
    if not choices.locked.has(measured.direction)
        and measured.direction.has_on_middle(aim)
        and fit.profile.zone.push(position) >= measured.reach {
      response.goes_at(fitted.at(position), aim, choices.top_speed)
    }
  }

  // There's no easing on a middle, and no minimum changes the top speed.
  prove every measured in fit.reaches {
    if not choices.locked.has(measured.direction)
        and measured.direction.has_on_middle(aim)
        and fit.profile.zone.push(position) >= measured.reach {
      every speed: Speed {
        if fitted.is_eased(speed, position) {
          fit.profile.promised_speed(speed) == choices.top_speed
        }
      }
    }
  }
}

// Whatever the samples are, the stick has room to get to the top speed in each unlocked direction.
pub proof fn rim_gives_top_speed(
  samples: Samples,
  choices: Choices,
  fit: Fit,
  fitted: Response,
  direction: Direction,
  position: Position,
) {
  require fitting.fit(samples, choices) returns made and made == fit
  require fitted.profile == fit.profile
  require not choices.locked.has(direction)
  require direction.has_on_middle(fit.profile.aim(position))
  require max(position.x.abs(), position.y.abs()) == 31

  spec aim = fit.profile.aim(position)
  claim response.goes_at(fitted.at(position), aim, choices.top_speed)

  measured = fit.reaches[Int(direction)]
  prove measured.direction == direction
  prove fit.profile.zone.push(position) >= measured.reach
  reach_gives_top_speed(samples, choices, fit, fitted, position)
}

// Where a push up, down, left or right would have been if it hadn't veered.
spec fn straightened(sample: Position, direction: Direction, origin: Position) -> Position {
  if direction.x == 0 {
    Position { ..origin, y: sample.y }
  } else {
    Position { ..origin, x: sample.x }
  }
}

// No fit promises a way that the user can't go. Most of their pushes up, down, left or right would
// still leave the resting zone if they were made straight.
pub proof fn straight_pushes_leave_the_zone(
  samples: Samples,
  choices: Choices,
  fit: Fit,
  direction: Direction,
) {
  require fitting.fit(samples, choices) returns made and made == fit
  require direction is :up | :down | :left | :right

  spec origin = fit.profile.origin()
  spec own = fit.home().samples_toward(direction, samples.reaching)
  claim own.size == 0
    or 2 * own.count(sample => fit.profile.zone.holds(straightened(sample, direction, origin)))
      < own.size

  // The zone holds the origin, so a straight push stays inside only if it's short of the edge.
  spec zone = fit.profile.zone
  prove not shortfall.are_half_short(direction, samples.reaching, fit.home())
  prove own.size == 0
    or 2 * own.count(sample => shortfall.is_short(sample, direction, zone)) < own.size
  prove every sample in own {
    if zone.holds(straightened(sample, direction, origin)) {
      shortfall.is_short(sample, direction, zone)
    }
  }
}

// Outside the resting zone, a push in an unlocked direction moves the pointer. The one exception is
// beside a locked direction, where it eases toward an old speed that was a pixel a second or less.
pub proof fn a_push_moves_the_pointer(
  samples: Samples,
  choices: Choices,
  fit: Fit,
  fitted: Response,
  position: Position,
  own: Direction,
  neighbor: Direction,
) {
  require fitting.fit(samples, choices) returns made and made == fit
  require fitted.profile == fit.profile
  require own.holds(fit.profile.aim(position))
  require own.leans_toward(neighbor, fit.profile.aim(position))
  require not fit.profile.zone.holds(position), not choices.locked.has(own)

  claim fitted.at(position) != grid.still
    or (choices.locked.has(neighbor) and fitted.old_field.listed(position).speed() <= 1)

  prove fitted.speed_asked(own, position) >= 2 by { prove fit.reaches[Int(own)].direction == own }
  prove choices.locked.has(neighbor) or fitted.speed_asked(neighbor, position) >= 2 by {
    prove fit.reaches[Int(neighbor)].direction == neighbor
  }

  // Rounding each axis toward zero doesn't lose a speed of 2 or more, even on a diagonal.
  prove every speed: Speed {
    if speed >= 2 {
      not response.goes_at(grid.still, fit.profile.aim(position), speed)
    }
  }
}

// If the rest point is the center, --from-rest changes no velocity.
pub proof fn resting_at_the_center_changes_nothing(
  samples: Samples,
  choices: Choices,
  plain_fit: Fit,
  rested_fit: Fit,
  plain: Response,
  rested: Response,
  position: Position,
) {
  require fitting.fit(samples, Choices { ..choices, from_rest: false }) returns one
    and one == plain_fit
  require fitting.fit(samples, Choices { ..choices, from_rest: true }) returns other
    and other == rested_fit
  require plain.profile == plain_fit.profile, rested.profile == rested_fit.profile
  require plain.old_field == rested.old_field
  require rested.profile.rest_point == grid.center

  claim rested.at(position) == plain.at(position)

  prove rested.profile.curves == plain.profile.curves
}

// --min-speed changes no zone, rest point, reach or table.
pub proof fn minimum_leaves_the_rest_of_the_fit(
  samples: Samples,
  choices: Choices,
  plain: Fit,
  raised: Fit,
) {
  require fitting.fit(samples, Choices { ..choices, min_speed: none }) returns one and one == plain
  require fitting.fit(samples, choices) returns other and other == raised

  claim raised.reaches == plain.reaches
  claim plain.profile == Profile { ..raised.profile, min_speed: none }
}
