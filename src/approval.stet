// Ties an approval to one map. The map shows a code that's made from the old and new velocities at
// every position, so a later fit, an edited file or a different old curve has another code.
import codec
import sha256
import ./grid
import ./response { Response }

// It's short because someone has to type it. It guards against mix-ups, and not against forgery.
pub fn code_of(response: Response) -> Text {
  var velocities = ""
  for position in grid.all_positions() {
    before = response.old_field.at(position)
    after = response.at(position)
    velocities.add("{before.x} {before.y} {after.x} {after.y}\n")
  }

  codec.hex(sha256.sha256(velocities)[..4])
}

// The only way to get one is to give the response's code.
pub type Approved { pub readonly response: Response, pub readonly code: Text }

pub fn Approved.by_code(take response: Response, typed: Str) -> Approved? {
  code = code_of(response)
  if code.equals_no_case_ascii(typed) { Approved { response, code } } else { none }
}
