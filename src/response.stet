// The new response: how the pointer moves at each position of the stick.
import ./compass { Direction }
import ./grid { Field, Offset, Position, Velocity }
import ./profile { MinSpeed, Profile, Speed, Table }

pub type Response { pub readonly profile: Profile, pub readonly old_field: Field }
  claim not has_conflict(@profile, @old_field)

// Whether a position is outside the resting zone, and in a locked direction.
spec fn is_kept(profile: Profile, position: Position) -> Bool {
  not profile.zone.holds(position) and any direction: Direction {
    direction.holds(profile.aim(position)) and profile.locks(direction)
  }
}

spec fn is_within(velocity: Velocity, speed: Int) -> Bool {
  velocity.x * velocity.x + velocity.y * velocity.y <= speed * speed
}

// Whether a velocity points along an aim, at this speed, with each axis rounded toward zero.
pub spec fn goes_at(velocity: Velocity, aim: Offset, speed: Int) -> Bool {
  velocity.x * aim.x >= 0
    and velocity.y * aim.y >= 0
    and is_share(Int(velocity.x).abs(), speed, aim.x, aim.y)
    and is_share(Int(velocity.y).abs(), speed, aim.y, aim.x)
}

// Whether `share` is speed * along / length, rounded down. Both sides are squared.
spec fn is_share(share: Int, speed: Int, along: Int, across: Int) -> Bool {
  length_squared = along * along + across * across
  share * share * length_squared
    <= speed * speed * along * along
    < (share + 1) * (share + 1) * length_squared
}

// The speed that a direction asks for at a position: its table's, or if it's locked, the old one.
pub spec fn Response.speed_asked(self, direction: Direction, position: Position) -> Int {
  match @profile.listed_curve(direction) {
    :fitted(speeds) => speeds[@profile.zone.push(position)]
    :locked => min(@old_field.listed(position).speed(), @profile.top_speed)
  }
}

// Whether a speed is between those that a position's direction and its neighbor ask for. In the
// middle of a direction, those are the same.
pub spec fn Response.is_eased(self, speed: Int, position: Position) -> Bool {
  aim = @profile.aim(position)
  every own: Direction {
    every other: Direction {
      if own.holds(aim) and own.leans_toward(other, aim) {
        one = @speed_asked(own, position)
        another = @speed_asked(other, position)
        min(one, another) <= speed <= max(one, another)
      }
    }
  }
}

// Whether keeping the locked directions as they were would break the top speed.
spec fn has_conflict(profile: Profile, old_field: Field) -> Bool {
  any position: Position { conflicts_at(profile, old_field, position) }
}

spec fn conflicts_at(profile: Profile, old_field: Field, position: Position) -> Bool {
  is_kept(profile, position) and not is_within(old_field.listed(position), profile.top_speed)
}

// The fastest of the old speeds that the locks would keep.
pub data LockTooFast { direction: Direction, speed: Int }

spec fn LockTooFast.is_at(self, profile: Profile, old_field: Field, position: Position) -> Bool {
  @direction.holds(profile.aim(position))
    and conflicts_at(profile, old_field, position)
    and old_field.listed(position).speed() == @speed
}

pub fn Response.new(take profile: Profile, take old_field: Field) -> Response {
  claim fails == has_conflict(old profile, old old_field)

  // A refusal names a lock that's at fault, and the lowest top speed that would do for them all.
  claim if fails LockTooFast(lock) {
    (any position: Position { lock.is_at(old profile, old old_field, position) })
      and every position: Position {
        if is_kept(old profile, position) {
          is_within((old old_field).listed(position), lock.speed)
        }
      }
  }

  claim if succeeds {
    result.profile == old profile and result.old_field == old old_field
  }

  var worst: LockTooFast? = none
  spec var worst_position = Position { x: 0, y: 0 }
  positions = grid.all_positions()
  for at, position in positions {
    invariant if worst is some(conflict) {
      conflict.is_at(profile, old_field, worst_position) and conflict.speed > profile.top_speed
    }

    invariant every seen in positions[..at] {
      if is_kept(profile, seen) {
        is_within(old_field.listed(seen), worst?.speed else profile.top_speed)
      }
    }

    direction = compass.direction_of(profile.aim(position)) else continue
    if profile.zone.contains(position) or not profile.is_locked(direction) { continue }
    speed = old_field.at(position).speed()
    if speed > (worst?.speed else profile.top_speed) {
      worst = LockTooFast { direction, speed }
      spec worst_position = position
    }
  }

  if worst is some(conflict) { fail conflict }
  Response { profile, old_field }
}

pub fn Response.at(self, position: Position) -> Velocity {
  // Positions inside the resting zone never move the pointer.
  claim if @profile.zone.holds(position) { result.x == 0 and result.y == 0 }

  // Outside it, locked directions give exactly the old output.
  claim if is_kept(@profile, position) { result == @old_field.listed(position) }

  // The other directions follow the push from the origin, at the speeds in their tables, or at
  // the minimum where those are slower.
  claim if not @profile.zone.holds(position) and not is_kept(@profile, position) {
    any speed: Speed {
      goes_at(result, @profile.aim(position), @profile.promised_speed(speed))
        and @is_eased(speed, position)
    }
  }

  // No position exceeds the top speed.
  claim is_within(result, @profile.top_speed)

  // Whatever the zone is, letting go of the stick stops the pointer.
  claim if position.x == 0 and position.y == 0 { result.x == 0 and result.y == 0 }

  // Whatever the tables hold, they never send the pointer against the push.
  claim if not is_kept(@profile, position) {
    result.x * (position.x - (@profile.rest_point?.x else 0)) >= 0
      and result.y * (position.y - (@profile.rest_point?.y else 0)) >= 0
  }

  claim never panics

  if @profile.zone.contains(position) { return grid.still }
  aim = @profile.aim(position)
  direction = compass.direction_of(aim) else panic("the zone holds the origin")
  match @profile.curve(direction) {
    :locked => @old_field.at(position)
    :fitted(speeds) =>
      velocity_toward(aim, @profile.apply_minimum(@blended_speed(speeds, position)))
  }
}

// Eases from a direction's own table toward its neighbor, so that the speed doesn't jump when a
// shaking hand crosses their border. Two fitted directions meet halfway. A locked one can't give
// way, so its neighbor goes all the way to the old speed.
fn Response.blended_speed(self, speeds: Table, position: Position) -> Speed {
  require position != @profile.origin()
  claim if speeds.all(speed => speed <= @profile.top_speed) { result <= @profile.top_speed }
  claim every own: Direction {
    if own.holds(@profile.aim(position)) and @profile.listed_curve(own) == :fitted(speeds) {
      @is_eased(result, position)
    }
  }

  push = @profile.zone.push(position)
  lean = compass.lean_of(@profile.aim(position))
  match @profile.curve(lean.toward) {
    :fitted(neighbor) => mix(speeds[push], neighbor[push], lean.percent / 2)
    :locked => {
      old_speed = min(@old_field.at(position).speed(), @profile.top_speed)
      mix(speeds[push], old_speed, lean.percent)
    }
  }
}

fn mix(from: Speed, to: Speed, percent: Int) -> Speed {
  require 0 <= percent <= 100
  claim min(from, to) <= result <= max(from, to)

  (from * (100 - percent) + to * percent) / 100
}

// Each axis is rounded toward zero, so rounding never adds speed.
fn velocity_toward(aim: Offset, speed: Speed) -> Velocity {
  require aim.x != 0 or aim.y != 0
  claim is_within(result, speed)
  claim result.x * aim.x >= 0 and result.y * aim.y >= 0
  claim goes_at(result, aim, speed)

  x = share_of(speed, aim.x, aim.y)
  y = share_of(speed, aim.y, aim.x)
  prove x * x + y * y <= speed * speed
  Velocity { x: i16(aim.x.sign() * x), y: i16(aim.y.sign() * y) }
}

// The part of a speed that goes along one axis. It's worked out in squares, since a rounded length
// would make the speed waver as the stick moves straight outward.
fn share_of(speed: Speed, along: grid.Span, across: grid.Span) -> Speed {
  require along != 0 or across != 0
  claim result * result * (along * along + across * across) <= speed * speed * along * along
  claim is_share(result, speed, along, across)

  (speed * speed * along * along / (along * along + across * across)).isqrt()
}

// Compares a response that has a minimum with the same one without it.
pub proof fn minimum_only_raises_slow_pushes(
  plain: Response,
  raised: Response,
  minimum: MinSpeed,
  position: Position,
) {
  require raised.profile.min_speed == minimum
  require plain.profile == Profile { ..raised.profile, min_speed: none }
  require plain.old_field == raised.old_field

  spec before = plain.at(position)
  spec after = raised.at(position)

  // It never slows the pointer, along either axis.
  claim Int(after.x).abs() >= Int(before.x).abs() and Int(after.y).abs() >= Int(before.y).abs()

  // Where the pointer already went at least that fast, it changes nothing.
  claim if before.speed() >= minimum { after == before }

  // Both start from the same eased speed, and a higher speed gives each axis no less.
  aim = plain.profile.aim(position)
  if not plain.profile.zone.holds(position)
      and compass.direction_of(aim) is some(own)
      and plain.profile.listed_curve(own) is :fitted(speeds) {
    eased = plain.blended_speed(speeds, position)
    faster = raised.profile.apply_minimum(eased)
    prove before == velocity_toward(aim, eased)
    prove after == velocity_toward(aim, faster)
    prove before.speed() <= eased
    share_grows(Int(before.x).abs(), Int(after.x).abs(), eased, faster, aim.x, aim.y)
    share_grows(Int(before.y).abs(), Int(after.y).abs(), eased, faster, aim.y, aim.x)
  }
}

proof fn share_grows(small: Int, large: Int, slow: Int, fast: Int, along: Int, across: Int) {
  require 0 <= small, 0 <= large, 0 <= slow <= fast
  require is_share(small, slow, along, across), is_share(large, fast, along, across)
  claim small <= large

  prove slow * slow * along * along <= fast * fast * along * along
}

// With a minimum, no unlocked push past the resting zone crawls, even beside a lock.
pub proof fn no_push_crawls(
  fitted: Response,
  minimum: MinSpeed,
  position: Position,
  own: Direction,
) {
  require fitted.profile.min_speed == minimum
  require own.holds(fitted.profile.aim(position))
  require not fitted.profile.zone.holds(position), not fitted.profile.locks(own)

  claim fitted.at(position) != grid.still
  claim any speed: Speed {
    goes_at(fitted.at(position), fitted.profile.aim(position), speed)
      and (speed >= minimum or speed == fitted.profile.top_speed)
  }

  // Rounding each axis toward zero doesn't lose a speed of 2 or more, even on a diagonal.
  prove every speed: Speed {
    if speed >= 2 { not goes_at(grid.still, fitted.profile.aim(position), speed) }
  }
}
