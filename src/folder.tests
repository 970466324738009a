import system { FakeDisk }

with Fs, Disk, FileInfo, FileControl = FakeDisk.new()

table Cell | text: Str | names_x: Bool = false | names_y: Bool = false {
  x        | "x"       | true
  y        | "y"       | false                 | true
  quoted_x | `"x"`     | true
  quoted_y | `"y"`     | false                 | true
  capital  | "X"
  spaced   | " y"
  joined   | `"x,y"`
  reading  | "128"
  other    | "time"
  stray    | `5"`
  empty    | ""
}

// What's wrong with a sample file, or none if it's read.
fn complaint_about(contents: Str) -> Text? {
  Fs.files["sam/resting.csv"] = copy contents.bytes
  _ = read_positions("sam", "resting.csv") catch Damaged(damaged) { return damaged.reason }
  none
}

const needs_heading = "the first line must be the heading x,y"

fn check_first_line(cells: [Cell]) {
  has_heading = cells.any(cell => cell.names_x) and cells.any(cell => cell.names_y)
  rows = [cells.map(cell => cell.text).join(","), cells.map(_ => "128").join(","), ""]
  for start in ["", "\u{feff}", "\n"] {
    for ending in ["\n", "\r\n"] {
      expect (complaint_about(start + rows.join(ending)) == needs_heading) == not has_heading
    }
  }
}

test "a heading is asked for just when the first line doesn't name x and y" (cells: List<Cell>) {
  check_first_line(cells)
}

test "that holds for every first line of two cells" {
  check_first_line([each(Cell.all), each(Cell.all)])
}

test "a file whose heading names x and y is read, or is told its own fault" {
  expect complaint_about("\u{feff}\ntime,\"y\",,x\r\n1,128,,128") is none
  expect complaint_about("x,y,x\n") == "two columns have the same name, on line 1"
  expect complaint_about("x,y\r128,128\r") is some(reason) and reason.starts_with("a CR isn't")
}
