// The files in a user's folder. A fit writes only the proposal and its map, so the approved fit
// stays in use until the next one is approved.
import csv
import io
import json { Json }
import markup
import ./approval { Approved, code_of }
import ./fitting { Samples }
import ./grid { Position, Reading }
import ./old_module
import ./profile { Profile }
import ./response { LockTooFast, Response }

pub data Damaged { file: Text, reason: Text }

fn file_in(folder: Path, file: Str) -> Path { "{folder}/{file}" }

pub fn read_samples(folder: Path) -> Samples {
  claim if succeeds {
    (any read_positions(from, file) returned found {
      from == folder and file == "resting.csv" and found == result.resting
    })
      and any read_positions(from, file) returned found {
        from == folder and file == "reaching.csv" and found == result.reaching
      }
  }

  Samples {
    resting: read_positions(folder, "resting.csv"),
    reaching: read_positions(folder, "reaching.csv"),
  }
}

// Samples are raw readings, and get the same centering as the ones that steer.
fn read_positions(folder: Path, file: Str) -> List<Position> {
  // Every row of the file is a sample, at the position that the C side gave for it.
  claim if succeeds {
    any io.read_text(path, _) returned contents {
      path == file_in(folder, file) and any csv.decode<Reading>(source, _, _) returned rows {
        source == contents and any old_module.center_each(asked) returned positions {
          asked == rows and positions == result
        }
      }
    }
  }

  text = io.read_text(file_in(folder, file))
  readings = csv.decode<Reading>(text, ',') catch e {
    reason = if has_heading(text) { "{e}" } else { "the first line must be the heading x,y" }
    fail Damaged { file, reason }
  }

  old_module.center_each(readings)
}

// Whether the first row names both columns. It overlooks a stray quote or carriage return, which
// has a better message of its own.
fn has_heading(text: Str) -> Bool {
  repaired = csv.repair(text, ',', csv.Leniency { quotes: :allow_stray, allow_lone_cr: true })
  var rows = csv.reader(repaired, ',')
  has_row = rows.next() catch _ { false }
  has_row and rows.row.has("x") and rows.row.has("y")
}

// A crash between the two saves leaves the earlier map, whose code won't approve a different fit.
pub fn save_proposal(folder: Path, proposal: Profile, page: Html) {
  // A fit can't approve itself, or disturb the approved one.
  claim before io.save(path, _, _) {
    path == file_in(folder, "proposal.json") or path == file_in(folder, "map.html")
  }

  claim if succeeds {
    any io.save(path, bytes, _) returned _ {
      path == file_in(folder, "proposal.json") and json.spells(bytes, proposal)
    }
  }

  claim if succeeds {
    any io.save(path, bytes, _) returned _ {
      path == file_in(folder, "map.html") and bytes == page.text().bytes
    }
  }

  claim never uses files except [io.lock, io.save]

  _lock = io.lock("{folder}/")
  io.save(file_in(folder, "proposal.json"), json.encode(proposal))
  io.save(file_in(folder, "map.html"), page.text())
}

pub type Unapproved = no_proposal | wrong_code | no_approval | changed_since

data SavedApproval { code: Text, profile: Profile }
SavedApproval is Json { is_saved = true }

pub fn approve(folder: Path, code: Str) {
  // All that's saved is the proposal, and only if the code that was typed is its own.
  claim before io.save(path, bytes, _) {
    path == file_in(folder, "approved.json")
      and any check_code(proposal, typed) returned some(approved) {
        typed == code
          and json.spells(bytes, SavedApproval { code: approved.code, profile: proposal })
          and any read_saved<Profile>(from, file) returned some(saved) {
            from == folder and file == "proposal.json" and saved == proposal
          }
      }
  }

  claim if succeeds { io.save returned _ }
  claim never uses files except [files.read, io.save]

  proposal = read_saved<Profile>(folder, "proposal.json") else fail Unapproved.no_proposal
  approved = check_code(proposal, code) else fail Unapproved.wrong_code
  saved = SavedApproval { code: approved.code, profile: approved.response.profile }
  io.save(file_in(folder, "approved.json"), json.encode(saved))
}

pub fn read_approved(folder: Path) -> Approved {
  // It's the saved fit, and with today's old curve it still has the code that was approved.
  claim if succeeds {
    any read_saved<SavedApproval>(from, file) returned some(saved) {
      from == folder
        and file == "approved.json"
        and result.response.profile == saved.profile
        and code_of(result.response).equals_no_case_ascii(saved.code)
    }
  }

  saved = read_saved<SavedApproval>(folder, "approved.json") else fail Unapproved.no_approval
  check_code(saved.profile, saved.code) else fail Unapproved.changed_since
}

fn check_code(take profile: Profile, code: Str) -> Approved? {
  claim if result is some(approved) {
    approved.response.profile == old profile
      and code_of(approved.response).equals_no_case_ascii(code)
  }

  // The right code is never refused.
  claim if result is none {
    Response.new failed
      or any Response.new(_, _) returned response {
        response.profile == old profile and not code_of(response).equals_no_case_ascii(code)
      }
  }

  // A fit with such a lock never had a map, so no code is right for it.
  response = Response(profile, old_module.old_field()) catch LockTooFast(_) { return none }
  Approved.by_code(response, code)
}

// Returns none if the file is missing.
fn read_saved<T: Json + Owned>(folder: Path, file: Str) -> T? {
  claim if succeeds and result is some(saved) {
    any io.read(path, _) returned bytes {
      path == file_in(folder, file) and any json.decode_saved<T>(source) returned decoded {
        source == bytes and identical(decoded, saved)
      }
    }
  }

  bytes = io.read(file_in(folder, file)) catch io.Error { reason: :missing, .. } { return none }
  json.decode_saved<T>(bytes) catch e { fail Damaged { file, reason: "{e}" } }
}
