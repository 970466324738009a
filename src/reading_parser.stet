// Finds the reading in a line of steering's input.
import ./grid { Reading }
import ./lines { Line }

spec fn spells(line: [u8], reading: Reading) -> Bool {
  line.cut(',') is (x, some(y))
    and parsed_int(x.trim()) == reading.x
    and parsed_int(y.trim()) == reading.y
}

// Reads a line such as "128,140".
fn parse_reading(line: [u8]) -> Reading? {
  claim every reading: Reading { (result == reading) == spells(line, reading) }

  (x, some(y)) = line.cut(',') else return none
  Reading { x: try u8.of(try x.trim().to_int()), y: try u8.of(try y.trim().to_int()) }
}

expect parse_reading("0, 255") == Reading { x: 0, y: 255 }
expect parse_reading(each("", "1", "1,", "1,2,3", "256,0", "0,-1", "1.5,2")) is none

// An editor may put this at the start of a file of readings.
const byte_order_mark = "\u{feff}"

pub fn reading_in(line: Line, line_number: Int) -> Reading? {
  claim if line is :whole(text) {
    start = if line_number == 1 and text.starts_with(byte_order_mark) { 3 } else { 0 }
    every reading: Reading { (result == reading) == spells(text[start..], reading) }
  } else {
    result is none
  }

  :whole(text) = line else return none
  if line_number == 1 and text.strip_prefix(byte_order_mark) is some(rest) {
    return parse_reading(rest)
  }

  parse_reading(text)
}
