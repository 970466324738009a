// The tests in this folder run the real main on a simulated machine, with the real C module. These
// are the steps that they share. The user is Sam, whose folder starts with the samples in example/.
import server/scenarios { CommandResult, read_file, run_command }
import ../main

const resting: [u8] = embed "../../example/resting.csv"
const reaching: [u8] = embed "../../example/reaching.csv"

pub fn with_tool(scene: fn()) {
  scenarios.run(
    main.main,
    autostart: false,
    files: [("sam/resting.csv", resting), ("sam/reaching.csv", reaching)],
    scene,
  )
}

pub const fit_sam = "fit sam --top-speed 600 --lock right --lock down-right"
pub const slow_fit = "fit sam --top-speed 200"
pub const fit_from_rest = "fit sam --top-speed 600 --from-rest"

// What `fit_sam` prints.
pub const sam_summary = """
  Top speed: 600 pixels a second.
  Resting zone, in steps: 2 left, 4 right, 1 up, 3 down.

  Direction            Reach  Samples  Speed before  Speed now
  up                      14        5           161        600
  up-right                18        5           300        600
  right (locked)          24        5           497        497
  down-right (locked)     21        5           418        418
  down                    19        5           320        600
  down-left               12        5           172        600
  left                    10        5           108        600
  up-left                  8        5            77        600
  Reach is in steps beyond the resting zone.
  Speeds are for a straight push that far, in pixels a second.
  Before is the old curve, and not a fit that was approved earlier. A lock keeps the old curve.

  Of the stick's 3969 positions:
    1381  exactly as before
    2545  faster
      23  slower
      17  now still
       3  now moving

  Open map.html to see the changes, and the code to approve.

  """

pub fn refusal(exit_code: u8, message: Str) -> CommandResult {
  CommandResult { exit_code, stderr: "joyfit: {message}\n" }
}

pub fn garbled(line_number: Int) -> Text {
  "joyfit: line {line_number}: expected X,Y, each from 0 to 255\n"
}

pub fn has_no_fit() -> Bool {
  read_file("sam/proposal.json") is none and read_file("sam/map.html") is none
}

pub fn file_text(path: Str) -> Text { read_file(path) else panic("the file was saved") }

// Runs a fit, and returns the code on its map.
pub fn code_from(fit: Str) -> Text {
  expect run_command(fit).exit_code == 0
  (_, some(rest)) = file_text("sam/map.html").cut_text(`id="code">`) else panic("a map has a code")
  rest.first_bytes(8)
}

pub fn approve_fit(fit: Str) {
  expect run_command("approve sam {code_from(fit)}") == CommandResult { stdout: "Approved.\n" }
}
