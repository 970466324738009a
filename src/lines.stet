// Splits input into lines as it arrives, and tells a whole line from a broken one. std's LineReader
// can report a long line at once or carry on after it, but not both.

// This counts all that's before the newline, even a carriage return.
const max_line_bytes = 100

// A whole line has all its bytes but the newline. A broken one is too long, or was cut off.
pub type Line = whole(List<u8>) | broken

// `start` is what has come since the latest newline, as far as the byte that makes it too long.
pub type Splitter { start: List<u8> }
  claim @start.size <= 101

pub fn Splitter.new() -> Splitter { Splitter { start: [] } }

// Takes the input's next byte, and returns a line if one is now due its answer.
pub fn Splitter.push(edit self, byte: u8) -> Line? {
  claim @start == if byte == '\n' { [] } else { (old @start + [byte]).first_items(101) }
  claim (result is some(:whole(_))) == (byte == '\n' and old @start.size <= 100)
  claim (result is some(:broken)) == (byte != '\n' and old @start.size == 100)
  claim if result is some(:whole(text)) { text == old @start }

  if @is_too_long() {
    if byte == '\n' { @start.clear() }
    return none
  }

  if byte == '\n' { return :whole(replace(edit @start, [])) }
  @start.push(byte)
  if @is_too_long() { :broken } else { none }
}

// Whether a line has begun, and hasn't been returned yet.
pub fn Splitter.has_unanswered(self) -> Bool { not @start.is_empty() and not @is_too_long() }

fn Splitter.is_too_long(self) -> Bool { @start.size > max_line_bytes }
