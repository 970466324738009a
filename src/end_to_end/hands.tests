// Other hands than the example's. Each replaces the samples in Sam's folder.
import server/scenarios { write_file }

// The readings are separated by spaces.
pub fn write_samples(resting_readings: Str, reaching_readings: Str) {
  write_file("sam/resting.csv", "x,y {resting_readings} ".replace(" ", "\n"))
  write_file("sam/reaching.csv", "x,y {reaching_readings} ".replace(" ", "\n"))
}

// A hand that rests at the center, with one push left and one right.
pub fn write_hand_resting_at_center() { write_samples("128,128", "80,128 200,128") }

// What a fit of that hand prints, with a top speed of 600.
pub const resting_at_center_summary = """
  Top speed: 600 pixels a second.
  Resting zone, in steps: 1 left, 1 right, 1 up, 1 down.

  Direction   Reach    Samples  Speed before  Speed now
  up             14  estimated           161        600
  up-right       14  estimated           172        600
  right          17          1           223        600
  down-right     14  estimated           172        600
  down           14  estimated           161        600
  down-left      14  estimated           172        600
  left           11          1           108        600
  up-left        14  estimated           172        600
  Reach is in steps beyond the resting zone.
  Speeds are for a straight push that far, in pixels a second.
  Before is the old curve, and not a fit that was approved earlier. A lock keeps the old curve.

  Of the stick's 3969 positions:
     453  exactly as before
    3504  faster
      12  now moving

  Open map.html to see the changes, and the code to approve.

  """

// A hand that rests 6 steps to the right.
pub fn write_hand_resting_right() {
  write_samples(
    "148,128 152,132 156,124",
    "152,88 180,100 192,128 180,156 152,168 124,156 112,128 124,100",
  )
}

// A hand that rests 6 steps to the left and 3 down.
pub fn write_hand_resting_down_left() {
  write_samples("92,140 104,144 108,140 112,148", "104,76 104,140 168,140 4,176 104,188")
}

// For the hand that rests down-left. The zone leaves out one of its resting samples.
pub const fit_from_down_left =
  "fit sam --top-speed 700 --from-rest --lock up --resting-zone 7 1 1 6"

// A hand that rests 12 steps to the right. Two of its three pushes left get past the zone's left
// edge, and its one push up-left doesn't.
pub fn write_hand_barely_reaching_left() {
  write_samples("176,128", "176,60 240,128 176,220 136,120 120,128 120,116 140,100")
}
