// The files in a user's folder. A fit writes only the proposal and its map, so the approved fit
// stays in use until the next one is approved.
import csv
import io
import json { Json }
import markup
import ./approval { Approved }
import ./fitting { Samples }
import ./grid { Position, Reading }
import ./old_module { OldModule }
import ./profile { Profile }
import ./response { LockTooFast, Response }

pub data Damaged { file: Text, reason: Text }

pub fn read_samples(folder: Path) -> Samples {
  Samples {
    resting: read_positions(folder, "resting.csv"),
    reaching: read_positions(folder, "reaching.csv"),
  }
}

// Samples are raw readings, and get the same centering as the ones that steer.
fn read_positions(folder: Path, file: Str) -> List<Position> {
  text = io.read_text("{folder}/{file}")
  readings = csv.decode<Reading>(text, ',') catch e { fail Damaged { file, reason: "{e}" } }
  readings.map(reading => OldModule.center(reading))
}

// A crash between the two saves leaves the earlier map, whose code won't approve a different fit.
pub fn save_proposal(folder: Path, proposal: Profile, page: Html) {
  _lock = io.lock("{folder}/")
  io.save("{folder}/proposal.json", json.encode(proposal))
  io.save("{folder}/map.html", page.text())
}

pub type Unapproved = no_proposal | wrong_code | no_approval | changed_since

data SavedApproval { code: Text, profile: Profile }
SavedApproval is Json { is_saved = true }

pub fn approve(folder: Path, code: Str) {
  proposal = read_saved<Profile>(folder, "proposal.json") else fail Unapproved.no_proposal
  approved = check_code(proposal, code) else fail Unapproved.wrong_code
  saved = SavedApproval { code: approved.code, profile: approved.response.profile }
  io.save("{folder}/approved.json", json.encode(saved))
}

pub fn read_approved(folder: Path) -> Approved {
  saved = read_saved<SavedApproval>(folder, "approved.json") else fail Unapproved.no_approval
  check_code(saved.profile, saved.code) else fail Unapproved.changed_since
}

fn check_code(take profile: Profile, code: Str) -> Approved? {
  // A fit with such a lock never had a map, so no code is right for it.
  response = Response(profile, old_module.old_field()) catch LockTooFast(_) { return none }
  Approved.by_code(response, code)
}

// Returns none if the file is missing.
fn read_saved<T: Json + Owned>(folder: Path, file: Str) -> T? {
  bytes = io.read("{folder}/{file}") catch io.Error { reason: :missing, .. } { return none }
  json.decode_saved<T>(bytes) catch e { fail Damaged { file, reason: "{e}" } }
}
