// Where a push is measured from. Its length is from the resting zone, and its direction is from the
// origin, which is the stick's center or the user's rest point.
import ./compass { Direction }
import ./grid { Position }
import ./resting_zone { Reach, Zone }

pub data Home { zone: Zone, origin: Position }

pub spec fn Home.samples_toward(self, direction: Direction, reaching: [Position]) -> [Position] {
  reaching.filter(sample => direction.holds(sample.offset_from(@origin)))
}

// How far beyond the zone each of a direction's samples is.
pub spec fn Home.pushes_toward(self, direction: Direction, reaching: [Position]) -> [Int] {
  @samples_toward(direction, reaching).map(sample => Int(@zone.push(sample)))
}

// The push from the zone to the rim, along the middle of a direction. A sample that's off the
// middle, or a neighbor's, can be farther, and a table fitted to that would never get to its top.
pub fn Home.room_toward(self, direction: Direction) -> Reach {
  claim every position: Position {
    if @zone.holds(@origin)
        and direction.has_on_middle(position.offset_from(@origin))
        and max(position.x.abs(), position.y.abs()) == 31 {
      result == @zone.push(position)
    }
  }

  @zone.push(direction.along_middle(@origin, direction.steps_to_rim(@origin)))
}
