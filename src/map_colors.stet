// The colors of the map's pictures.
import ./comparison { Change }

pub const ink = "#000"
pub const ring_fill = "#fff"
pub const outline = "#767676"
pub const arrow_fill = "#3b1378"

// It's pale, so that the arrows show on it.
pub const turned_far_fill = "#c9a7f0"

data Color { red: Int, green: Int, blue: Int }

// Blue and orange can be told apart with the common kinds of color blindness.
table color_of(change: Change) -> Color {
  :same       => Color { red: 228, green: 228, blue: 228 }
  :faster     => Color { red: 0, green: 100, blue: 190 }
  :slower     => Color { red: 220, green: 100, blue: 0 }
  :stopped    => Color { red: 60, green: 60, blue: 60 }
  :started    => Color { red: 200, green: 40, blue: 150 }
  :same_speed => Color { red: 240, green: 220, blue: 40 }
}

const speed_color = Color { red: 10, green: 125, blue: 95 }

// The color at a strength from 0, which is white, to 100.
fn Color.tint(self, percent: Int) -> Text {
  channels = [@red, @green, @blue].map(full => (255 - (255 - full) * percent / 100).hex(2))
  "#{channels.join("")}"
}

expect speed_color.tint(0) == "#ffffff"
expect speed_color.tint(100) == "#0a7d5f"

// The smallest amount still gets the `faintest` strength, so that it can't pass for none.
fn strength(amount: Int, most: Int, faintest: Int) -> Int {
  if amount == 0 { faintest } else { faintest + (100 - faintest) * amount / most }
}

pub fn legend_fill(change: Change) -> Text { color_of(change).tint(100) }

// A bigger change of speed has a deeper color.
pub fn change_fill(change: Change, gain: Int, fastest: Int) -> Text {
  percent = if change is :faster | :slower { strength(gain.abs(), fastest, 25) } else { 100 }
  color_of(change).tint(percent)
}

pub fn speed_fill(speed: Int, fastest: Int) -> Text {
  speed_color.tint(if speed == 0 { 0 } else { strength(speed, fastest, 10) })
}
