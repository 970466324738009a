// Splits input into lines as it arrives, and tells a whole line from a broken one.

// A whole line has all its bytes but the newline.
pub type Line = whole(List<u8>) | broken

// `unfinished` is all that has come since the latest newline.
pub type Splitter { pub readonly unfinished: List<u8> }

pub fn Splitter.new() -> Splitter { Splitter { unfinished: [] } }

// Takes the input's next byte, and returns a line if one is now due its answer.
pub fn Splitter.push(edit self, byte: u8) -> Line? {
  claim @unfinished == if byte == '\n' { [] } else { old @unfinished + [byte] }
  claim match result {
    some(:whole(text)) => byte == '\n' and text == old @unfinished
    some(:broken) => false
    none => byte != '\n'
  }

  if byte == '\n' { return :whole(replace(edit @unfinished, [])) }
  @unfinished.push(byte)
  none
}

// Whether a line has begun, and hasn't been returned yet.
pub fn Splitter.has_unanswered(self) -> Bool { not @unfinished.is_empty() }
