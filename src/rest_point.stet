// Where the user's hand rests. With --from-rest, the directions start there.
import ./grid { Position }
import ./median { is_median, median }

pub spec fn is_rest_point(point: Position, resting: [Position]) -> Bool {
  is_median(point.x, resting.map(sample => Int(sample.x)))
    and is_median(point.y, resting.map(sample => Int(sample.y)))
}

pub fn rest_point_of(resting: [Position]) -> Position {
  require not resting.is_empty()
  claim is_rest_point(result, resting)

  Position {
    x: median(resting.map(sample => Int(sample.x))),
    y: median(resting.map(sample => Int(sample.y))),
  }
}
