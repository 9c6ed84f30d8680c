// Helpers for the tests in scenes/, which run the real main on a simulated machine.
import file_details
import server/scenarios { CommandResult, main_host, read_file_bytes, run_command, write_file }
import ./grid_samples
import ./samples { ann }
import ./times
import ./tracks

// ## Machines to start from

pub fn with_no_files(scene: fn()) { scenarios.run(main, autostart: false, scene) }

// Runs a test's commands on a machine where the file `talk` has the sample track, and a speaker BO
// who has said nothing.
pub fn with_talk(scene: fn()) {
  with_no_files(() => {
    write_file("talk", samples.file_of([ann(), tracks.Track { speaker: "BO" }]))
    scene()
  })
}

// Runs a test's commands on a machine where `talk` has ANN:1 "the cat sat" from 1 to 2.8 seconds,
// and then these edits.
pub fn with_cat(edit_lines: [Str], scene: fn()) {
  with_no_files(() => {
    prints("talk new ANN", [])
    prints("talk add ANN 'the cat sat' --start 1 --end 2.8", [
      "ANN:1|utterance|1.000|2.800|the cat sat",
    ])
    for line in edit_lines { expect run_command("talk {line}").exit_code == 0 }
    scene()
  })
}

// As `with_talk`, and with the grids `aligned`, `short` and `cut`.
pub fn with_grids(scene: fn()) {
  with_talk(() => {
    write_file("aligned", grid_samples.aligned)
    write_file("short", grid_samples.short)
    write_file("cut", grid_samples.cut)
    scene()
  })
}

// ## Running commands

// Expects success and these lines, which have | for each tab.
pub fn prints(arguments: Str, lines: [Str]) {
  stdout = lines.map(line => "{line.replace("|", "\t")}\n").join("")
  expect run_command(arguments) == CommandResult { stdout }
}

// Expects this failure, and that `talk` is untouched.
pub fn stops(arguments: Str, exit_code: u8, message: Str) {
  before = read_file_bytes("talk")
  expect run_command(arguments) == CommandResult { exit_code, stderr: "tiers: {message}\n" }
  expect read_file_bytes("talk") == before
}

pub fn file_names() -> List<Text> { main_host().edit_disk(disk => disk.files.keys().sorted()) }

pub fn set_mode(path: Path, mode: Int) {
  main_host().run_function(() => file_details.chmod(path, mode))
}

// ## TextGrids

// The start of a grid in the short form, up to its count of tiers.
pub const grid_header = `File type = "ooTextFile" Object class = "TextGrid" 0 1 <exists>`

// Each makes the file `second`, from a source whose name takes the place of the _.
pub const conversions: List<(Text, Text)> = [
  ("second import _", "aligned"),
  ("_ export --out second", "talk"),
]

// The warning for a point that an import ignores.
pub fn ignored_line(tier: Str, millis: Int) -> Text {
  "tiers: warning: tier \"{tier}\" at {times.seconds(millis)}: "
    + "the point is at no boundary, so it was ignored\n"
}
