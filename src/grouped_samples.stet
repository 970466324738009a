// The reaching samples, with each direction's picked out once for both judging and measuring.
import ./compass { Direction }
import ./grid { Position }
import ./home { Home }

// `groups` is in the order of Direction.all. A sample at the origin is in none of them.
pub type GroupedSamples {
  pub readonly all: [Position],
  pub readonly home: Home,
  groups: List<List<Position>>,
}
  claim @groups.size == 8 and every direction: Direction {
    @groups[Int(direction)] == @home.samples_toward(direction, @all)
  }

pub fn GroupedSamples.new(reaching: [Position], home: Home) -> GroupedSamples {
  claim result.all == reaching and result.home == home

  groups = Direction.all.map(direction => pick_out(direction, reaching, home))
  GroupedSamples { all: reaching, home, groups }
}

fn pick_out(direction: Direction, reaching: [Position], home: Home) -> List<Position> {
  claim result == home.samples_toward(direction, reaching)

  reaching.filter(sample => compass.direction_of(sample.offset_from(home.origin)) == direction)
}

pub fn GroupedSamples.toward(self, direction: Direction) -> [Position] {
  claim result == @home.samples_toward(direction, @all)

  @groups[Int(direction)]
}

pub fn GroupedSamples.are_all_at_origin(self) -> Bool {
  claim result == every direction: Direction { @home.samples_toward(direction, @all).size == 0 }

  Direction.all.all(direction => @toward(direction).is_empty())
}
