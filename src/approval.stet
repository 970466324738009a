// Ties an approval to one map. The map shows a code that's made from the old and new velocities at
// every position, so a later fit, an edited file or a different old curve has another code.
import codec
import sha256
import ./grid { Position, Velocity }
import ./response { Response }

// It's short because someone has to type it. It guards against mix-ups, and not against forgery.
pub fn code_of(response: Response) -> Text {
  claim codec.hex_decoded(result) == sha256.sha256(listing_of(response))[..4]

  codec.hex(sha256.sha256(listing_of(response))[..4])
}

// Two responses that differ at any position, before or after, are hashed from different listings.
pub proof fn listing_leaves_nothing_out(one: Response, other: Response, position: Position) {
  claim if listing_of(one) == listing_of(other) {
    one.at(position) == other.at(position)
      and one.old_field.listed(position) == other.old_field.listed(position)
  }
}

// Whether both velocities can be read back from a line.
spec fn spells(line: [u8], before: Velocity, after: Velocity) -> Bool {
  words = line.parts(' ')
  words.size == 4
    and parsed_int(words[0]) == before.x
    and parsed_int(words[1]) == before.y
    and parsed_int(words[2]) == after.x
    and parsed_int(words[3]) == after.y
}

// Whether a listing has just a line for each of these positions.
spec fn lists(listing: [u8], response: Response, positions: [Position]) -> Bool {
  lines = listing.parts('\n')
  lines.size == positions.size + 1
    and lines[positions.size].size == 0
    and every at, position in positions {
      spells(lines[at], response.old_field.listed(position), response.at(position))
    }
}

// Saved approvals depend on this text, so any change to it stops every approved fit from steering.
fn listing_of(response: Response) -> Text {
  claim lists(result, response, grid.all_positions())

  var listing = ""
  positions = grid.all_positions()
  for at, position in positions {
    // So far, the listing has a line for each position that has been passed.
    invariant lists(listing, response, positions[..at])

    line = line_of(response.old_field.at(position), response.at(position))
    proof one_more_line(listing, line)
    listing.add("{line}\n")
  }

  listing
}

fn line_of(before: Velocity, after: Velocity) -> Text {
  claim spells(result, before, after) and not result.has('\n')

  proof four_words(
    signed_decimal(before.x),
    signed_decimal(before.y),
    signed_decimal(after.x),
    signed_decimal(after.y),
  )
  "{before.x} {before.y} {after.x} {after.y}"
}

proof fn four_words(a: [u8], b: [u8], c: [u8], d: [u8]) {
  require not a.has(' '), not b.has(' '), not c.has(' '), not d.has(' ')
  claim (a + [' '] + b + [' '] + c + [' '] + d).parts(' ') == [a, b, c, d]
}

proof fn one_more_line(listing: [u8], line: [u8]) {
  require not line.has('\n'), listing.size == 0 or listing[listing.size - 1] == '\n'
  claim (listing + line + ['\n']).parts('\n')
    == listing.parts('\n')[..listing.parts('\n').size - 1] + [line, []]
}

// The only way to get one is to give the response's code.
pub type Approved { pub readonly response: Response, pub readonly code: Text }
  claim @code == code_of(@response)

pub fn Approved.by_code(take response: Response, typed: Str) -> Approved? {
  claim (result is not none) == code_of(old response).equals_no_case_ascii(typed)
  claim if result is some(approved) { approved.response == old response }

  code = code_of(response)
  if code.equals_no_case_ascii(typed) { Approved { response, code } } else { none }
}
