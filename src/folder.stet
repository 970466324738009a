// The files in a user's folder.
import csv
import io
import markup
import ./fitting { Samples }
import ./grid { Position, Reading }
import ./old_module { OldModule }

pub data Damaged { file: Text, reason: Text }

pub fn read_samples(folder: Path) -> Samples {
  Samples {
    resting: read_positions(folder, "resting.csv"),
    reaching: read_positions(folder, "reaching.csv"),
  }
}

// Samples are raw readings, and get the same centering as the ones that steer.
fn read_positions(folder: Path, file: Str) -> List<Position> {
  text = io.read_text("{folder}/{file}")
  readings = csv.decode<Reading>(text, ',') catch e { fail Damaged { file, reason: "{e}" } }
  readings.map(reading => OldModule.center(reading))
}

pub fn save_map(folder: Path, page: Html) { io.save("{folder}/map.html", page.text()) }
