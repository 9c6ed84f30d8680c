// These tests run the real main on a simulated machine.
import file_details
import io
import random { Rng }
import sim
import system
import server/scenarios {
  CommandResult, check_all_or_nothing, check_concurrent, main_host, read_file_bytes, run_command,
  write_file,
}
import ./grid_samples { intervals, points }
import ./samples { ann, span }
import ./times
import ./tracks

// ## Machines to start from

pub fn with_no_files(scene: fn()) { scenarios.run(main, autostart: false, scene) }

// Runs a test's commands on a machine where the file `talk` has the sample track, and a speaker BO
// who has said nothing.
pub fn with_talk(scene: fn()) {
  with_no_files(() => {
    write_file("talk", samples.file_of([ann(), tracks.Track { speaker: "BO" }]))
    scene()
  })
}

// Runs a test's commands on a machine where `talk` has ANN:1 "the cat sat" from 1 to 2.8 seconds,
// and then these edits.
pub fn with_cat(edit_lines: [Str], scene: fn()) {
  with_no_files(() => {
    prints("talk new ANN", [])
    prints("talk add ANN 'the cat sat' --start 1 --end 2.8", [
      "ANN:1|utterance|1.000|2.800|the cat sat",
    ])
    for line in edit_lines { expect run_command("talk {line}").exit_code == 0 }
    scene()
  })
}

// As `with_talk`, and with the grids `aligned`, `short` and `cut`.
pub fn with_grids(scene: fn()) {
  with_talk(() => {
    write_file("aligned", grid_samples.aligned)
    write_file("short", grid_samples.short)
    write_file("cut", grid_samples.cut)
    scene()
  })
}

// ## Running commands

// Expects success and these lines, which have | for each tab.
pub fn prints(arguments: Str, lines: [Str]) {
  stdout = lines.map(line => "{line.replace("|", "\t")}\n").join("")
  expect run_command(arguments) == CommandResult { stdout }
}

// Expects this failure, and that `talk` is untouched.
pub fn stops(arguments: Str, exit_code: u8, message: Str) {
  before = read_file_bytes("talk")
  expect run_command(arguments) == CommandResult { exit_code, stderr: "tiers: {message}\n" }
  expect read_file_bytes("talk") == before
}

pub fn file_names() -> List<Text> { main_host().edit_disk(disk => disk.files.keys().sorted()) }

pub fn set_mode(path: Path, mode: Int) {
  main_host().run_function(() => file_details.chmod(path, mode))
}

// ## TextGrids

// The start of a grid in the short form, up to its count of tiers.
pub const grid_header = `File type = "ooTextFile" Object class = "TextGrid" 0 1 <exists>`

// Each makes the file `second`, from a source whose name takes the place of the _.
pub const conversions: List<(Text, Text)> = [
  ("second import _", "aligned"),
  ("_ export --out second", "talk"),
]

// The warning for a point that an import ignores.
pub fn ignored_line(tier: Str, millis: Int) -> Text {
  "tiers: warning: tier \"{tier}\" at {times.seconds(millis)}: "
    + "the point is at no boundary, so it was ignored\n"
}

// ## Files and edits

test "a new file has its speakers, and can be given more" with scenarios {
  with_talk(() => {
    prints("fresh new ANN INT", [])
    prints("fresh speaker BO", ["BO|speaker"])
    prints("fresh show", ["ANN|speaker", "INT|speaker", "BO|speaker"])
    stops("talk speaker BO", 1, "there's already a speaker BO")
  })
}

test "show takes a speaker or an annotation" with scenarios {
  with_talk(() => {
    prints("talk show BO", ["BO|speaker"])
    prints("talk show ANN:1.2.2", ["ANN:1.2.2|sound|1.600|~1.800|æ"])
    stops("talk show CY", 1, "there's no speaker CY")
    stops("talk show ANN:9", 1, "there's no annotation ANN:9")
    expect run_command("talk show ANN:x").exit_code == 2
  })
}

test "--out leaves the original, and no file is ever overwritten" with scenarios {
  with_talk(() => {
    prints("talk speaker CY --out second", ["CY|speaker"])
    prints("second show CY", ["CY|speaker"])
    stops("talk show CY", 1, "there's no speaker CY")
    stops(each("talk new", "second speaker DI --out talk"), 3, "talk: it already exists")
  })
}

test "a file that's missing or isn't a tier file is refused" with scenarios {
  with_talk(() => {
    command = each("show", "speaker CY")
    stops("nothing {command}", 3, "nothing: no such file or folder")
    write_file("talk", "<?xml")
    stops("talk {command}", 3, "talk: it isn't a tier file")
    write_file("talk", "TIER\u{2}")
    stops("talk {command}", 3, "talk: it's in version 2 of the format, and only version 1 is known")
    write_file("talk", samples.file_of([ann()])[..40])
    stops("talk {command}", 3, "talk: it's damaged: its checksum is wrong")
  })
}

test "add prints and saves the new annotation, and speakers can talk at once" with scenarios {
  with_talk(() => {
    prints("talk add BO 'oh no' --start 1.5 --end 3.25", ["BO:1|utterance|1.500|3.250|oh no"])
    prints("talk add BO:1 oh --start 1.5 --end 2", ["BO:1.1|word|1.500|2.000|oh"])
    prints("talk add ANN um --start 0 --end 1", ["ANN:1|utterance|0.000|1.000|um"])
    prints("talk show BO:1.1", ["BO:1.1|word|1.500|2.000|oh"])
    stops("talk add BO so --start 3 --end 4", 1, `refused: it would overlap BO:1 "oh no"`)
  })
}

test "an estimate that's copied from a listing isn't taken as a time" with scenarios {
  with_talk(() => {
    outcome = run_command("talk add BO so --start '~1.300' --end 4")
    expect outcome.exit_code == 2 and outcome.stderr.contains("~ marks an estimate")
  })
}

test "divide and translate" with scenarios {
  with_talk(() => {
    prints("talk divide ANN:2.2 d aʊ", [
      "ANN:2.2.1|sound|3.500|~3.700|d", "ANN:2.2.2|sound|~3.700|3.900|aʊ",
    ])
    prints("talk translate ANN:2 assis", ["ANN:2.t|translation|3.000|4.000|assis"])
    stops(
      "talk divide BO x",
      1,
      "refused: this edit needs an annotation's address, such as ANN:3, and not just a speaker's",
    )
    expect run_command(each("talk divide ANN:2.1", "talk divide ANN:2.1 'a\tb'")).exit_code == 2
  })
}

test "a labeled annotation can only be removed once its label is cleared" with scenarios {
  with_talk(() => {
    stops("talk remove ANN:2.2", 1, `refused: it would discard ANN:2.2 "down"`)
    prints("talk label ANN:2.2 '' --was down", ["ANN:2.2|word|3.500|3.900|"])
    prints("talk remove ANN:2.2", [])
    stops("talk show ANN:2.2", 1, "there's no annotation ANN:2.2")
  })
}

test "--was and --tail match an accent however it was typed" with scenarios {
  (pao, cafe) = each(("pa\u{303}o", "cafe\u{301}"), ("pão", "café"))
  (was, tail) = each(("pão", "e café"), ("pa\u{303}o", "e cafe\u{301}"))
  with_talk(() => {
    prints("talk add BO '{pao} e {cafe}' --start 1 --end 2", [
      "BO:1|utterance|1.000|2.000|{pao} e {cafe}",
    ])
    prints("talk split BO:1 --at 1.5 --tail '{tail}'", [
      "BO:1|utterance|1.000|1.500|{pao}",
      "BO:2|utterance|1.500|2.000|e {cafe}",
    ])
    stops(
      "talk label BO:1 gato --was {each("pao", "Pão", "páo", "ão")}",
      1,
      "refused: it would discard the label of BO:1 \"{pao}\" "
        + "(to correct a label, give the old one with --was)",
    )
    prints("talk label BO:1 gato --was {was}", ["BO:1|utterance|1.000|1.500|gato"])
    prints("talk show BO", [
      "BO|speaker",
      "BO:1|utterance|1.000|1.500|gato",
      "BO:2|utterance|1.500|2.000|e {cafe}",
    ])
  })
}

test "a label can start with a dash" with scenarios {
  with_talk(() => {
    prints("talk label ANN:2.2 --was down -- -ing", ["ANN:2.2|word|3.500|3.900|-ing"])
    prints("talk label ANN:2.2 up --was=-ing", ["ANN:2.2|word|3.500|3.900|up"])
  })
}

test "the label -o is refused before --, and saved after it" with scenarios {
  with_talk(() => {
    before = read_file_bytes("talk")
    outcome = run_command("talk divide ANN:2.1 gat -o negro")
    expect outcome.exit_code == 2 and outcome.stdout == ""
    expect outcome.stderr.contains("goes after --") and outcome.stderr.contains("named by --out")
    expect file_names() == ["talk"] and read_file_bytes("talk") == before

    prints("talk divide ANN:2.1 --out negro -- gat -o", [
      "ANN:2.1.1|sound|3.000|~3.200|gat", "ANN:2.1.2|sound|~3.200|3.400|-o",
    ])
    expect file_names() == ["negro", "talk"] and read_file_bytes("talk") == before
  })
}

test "a label that starts with -o or -h isn't taken for an option" with scenarios {
  with_talk(() => {
    stops(
      each("talk divide ANN:2.1 gat -os", "talk add BO -hh --start 0 --end 1"),
      2,
      "a label with a dash first goes after --, --was= or --tail=, and a copy is named by --out "
        + "(see --help)",
    )
    expect read_file_bytes("s") is none
    prints("talk divide ANN:2.1 -- gat -os", [
      "ANN:2.1.1|sound|3.000|~3.200|gat", "ANN:2.1.2|sound|~3.200|3.400|-os",
    ])
  })
}

test "divide doesn't take an --out that follows -- for a label" with scenarios {
  operands = each(
    "ANN:2.1 the cat sat -- -s --out copy.tier",
    "ANN:2.1 -- --out=copy.tier -s",
    "ANN:2.1 --out second -- -s --out",
    "ANN:2.1 -- -s -- --out=",
    "-- --out copy.tier ANN:2.1 -s",
  )

  with_talk(() => {
    stops("talk divide {operands}", 2, "--out goes before --, since labels follow it (see --help)")
    expect file_names() == ["talk"]
  })
}

test "other labels that look like --out are saved after --" with scenarios {
  with_talk(() => {
    prints("talk divide ANN:2.1 -- --outer -out", [
      "ANN:2.1.1|sound|3.000|~3.200|--outer", "ANN:2.1.2|sound|~3.200|3.400|-out",
    ])
    prints("talk translate ANN:2 -- --out", ["ANN:2.t|translation|3.000|4.000|--out"])
  })
}

test "split takes a time, a part or neither" with scenarios {
  with_talk(() => {
    prints("talk split ANN:2.1 --tail t", [
      "ANN:2.1|word|3.000|~3.200|sa", "ANN:2.2|word|~3.200|3.400|t",
    ])
    prints("talk split ANN:2.3 --at 3.6", [
      "ANN:2.3|word|3.500|3.600|down", "ANN:2.4|word|3.600|3.900|",
    ])
    stops(
      "talk split ANN:1 --at 1.3",
      1,
      `refused: it isn't known whether 1.300 is before or after the end of ANN:1.1 "the", `
        + "so measure that first with move --end",
    )
    prints("talk split ANN:1 --before 2 --tail cat", [
      "ANN:1|utterance|1.000|~1.300|the",
      "ANN:1.t|translation|1.000|~1.300|le chat",
      "ANN:1.1|word|1.000|~1.300|the",
      "ANN:2|utterance|~1.300|2.000|cat",
    ])
    expect run_command("talk split ANN:3 --at 3.45 --before 2").exit_code == 2
  })
}

test "join undoes a split" with scenarios {
  with_talk(() => {
    before = read_file_bytes("talk")
    expect run_command("talk split ANN:1 --before 2 --tail cat").exit_code == 0
    expect run_command("talk join ANN:1").exit_code == 0
    expect read_file_bytes("talk") == before
    prints("talk join ANN:1.2.2", ["ANN:1.2.2|sound|1.600|2.000|æt"])
  })
}

test "move lists the annotations that followed" with scenarios {
  with_talk(() => {
    prints("talk move ANN:2.1 --start 2.5", [
      "ANN:2|utterance|2.500|4.000|sat down",
      "ANN:2.1|word|2.500|3.400|sat",
    ])
    prints("talk move ANN:2.1 --start 2.6 --alone", ["ANN:2.1|word|2.600|3.400|sat"])
    prints("talk move ANN:2.2 --by -0.05", ["ANN:2.2|word|3.450|3.850|down"])
    prints("talk move ANN:2.2 --end none", ["ANN:2.2|word|3.450|~3.725|down"])
    stops("talk move ANN:2 --end 3.45", 1, `refused: it would discard ANN:2.2 "down"`)
    expect run_command("talk move ANN:2 {each("", "--by 1 --end 9", "--end ~3.725")}").exit_code
      == 2
  })
}

test "--by takes a shared boundary along, unless it's --alone" with scenarios {
  with_talk(() => {
    prints("talk move ANN:2.1 --by 0.02", [
      "ANN:2|utterance|3.020|4.000|sat down",
      "ANN:2.1|word|3.020|3.420|sat",
    ])
    prints("talk move ANN:2.1 --by 0.02 --alone", ["ANN:2.1|word|3.040|3.440|sat"])
  })
}

test "find lists each speaker's occurrences, with the word around each" with scenarios {
  with_talk(() => {
    for command in ["add BO '' --start 0 --end 3", "divide BO:1 tut", "divide BO:1.1 t ʌ t"] {
      expect run_command("talk {command}").exit_code == 0
    }

    prints("talk find t", [
      "ANN|cat|~1.800|2.000|ANN:1.2.3", "BO|tut|0.000|~1.000|BO:1.1.1",
      "BO|tut|~2.000|3.000|BO:1.1.3",
    ])
    prints("talk find ŋ", [])
  })
}

test "a refused add names the first sibling that it has to overlap, on any tier" with scenarios {
  setups: List<(Text, List<Str>)> = [
    ("ANN", ["split ANN:1 --tail 'cat sat'", "split ANN:2 --tail sat"]),
    ("ANN:1", ["divide ANN:1 the cat sat"]),
    ("ANN:1.1", ["divide ANN:1 all", "divide ANN:1.1 the cat sat"]),
  ]

  (parent, edit_lines) = each(setups)
  above = if parent == "ANN" { "ANN:" } else { "{parent}." }
  (the, cat, sat) = ("{above}1 \"the\"", "{above}2 \"cat\"", "{above}3 \"sat\"")
  with_cat(edit_lines, () => {
    command = "talk add {parent} um"
    stops("{command} --start 1 --end {each("1.001", "2.8")}", 1, "refused: it would overlap {the}")
    stops("{command} --start 1.001 --end 2.8", 1, "refused: it would overlap {sat}")

    no_pause = "refused: there's no pause that it fits in, and it could overlap anything from"
    stops("{command} --start 1.2 --end 1.5", 1, "{no_pause} {the} to {sat}")
    expect run_command("talk move {above}3 --start 2.2").exit_code == 0
    stops("{command} --start 1.2 --end 1.5", 1, "{no_pause} {the} to {cat}")
    stops("{command} --start 1.2 --end 2.5", 1, "refused: it would overlap {cat}")
  })
}

test "an add that may only miss its parent isn't said to overlap the one sibling" with scenarios {
  with_cat(["divide ANN:1 all", "move ANN:1 --start none"], () => {
    stops(
      "talk add ANN:1 um --start 1 --end 2",
      1,
      `refused: there's no pause that it fits in, and it could overlap ANN:1.1 "all"`,
    )
  })
}

// ## The first and last times

const latest = "4294967.295"
const cat_is_lost = `refused: it would discard ANN:1 "the cat sat"`

const cut_is_outside =
  `refused: the split wouldn't be between the start and the end of ANN:1 "the cat sat"`

test "nothing is squeezed against 0, whether or not its start is measured" with scenarios {
  start = each("none", "0")
  with_cat(["move ANN:1 --start {start}"], () => {
    stops("talk split ANN:1 --at 0 --tail 'cat sat'", 1, cut_is_outside)
    stops("talk move ANN:1 --end 0", 1, cat_is_lost)
    if start == "none" { stops("talk move ANN:1 --by -2.8", 1, cat_is_lost) }

    expect run_command("talk divide ANN:1 the '' sat").exit_code == 0
    stops("talk split ANN:1 --at 0", 1, cut_is_outside)
    stops("talk move ANN:1.{each(2, 3)} --start 0", 1, `refused: it would discard ANN:1.1 "the"`)
    expect run_command("talk move ANN:1.2 --start 0.001").exit_code == 0
  })
}

test "nothing is squeezed against the latest time either" with scenarios {
  with_cat(["move ANN:1 --end {each("none", latest)}"], () => {
    stops("talk split ANN:1 --at {latest}", 1, cut_is_outside)
    stops("talk move ANN:1 --start {latest}", 1, cat_is_lost)

    expect run_command("talk divide ANN:1 the cat ''").exit_code == 0
    stops(
      "talk move ANN:1.2 --end {latest}",
      1,
      "refused: it would leave no room for ANN:1.3 (no label)",
    )
    expect run_command("talk move ANN:1.2 --end 4294967.294").exit_code == 0
  })
}

test "an add or a split at a part doesn't squeeze an annotation against a limit" with scenarios {
  with_cat(["move ANN:1 --start none --end none", "divide ANN:1 the cat sat"], () => {
    stops(
      "talk add ANN:1.3 s --start 0 --end 1",
      1,
      `refused: it would leave no room for ANN:1.1 "the", ANN:1.2 "cat"`,
    )
    stops(
      "talk add ANN:1.2 t --start 1 --end {latest}",
      1,
      `refused: it would leave no room for ANN:1.3 "sat"`,
    )
    expect run_command("talk move ANN:1.1 --start 0 --alone").exit_code == 0
    stops("talk split ANN:1 --before 1", 1, cut_is_outside)
  })
}

test "a file that's already squeezed opens, and is mended one edge at a time" with scenarios {
  squeezed = tracks.Track {
    speaker: "A",
    boundaries: [none, 0, u32.max_value(), none],
    tiers: [[span(0, 1, "a"), span(1, 2, "b"), span(2, 3, "c")], [], [], []],
  }

  with_talk(() => {
    write_file("talk", samples.file_of([squeezed]))
    prints("talk label A:1 the --was a", ["A:1|utterance|?|0.000|the"])
    stops(
      each("talk divide A:1 x", "talk translate A:1 x"),
      1,
      `refused: A:1 "the" has no length, so move its edge first`,
    )
    for line in ["A:1 --end 1", "A:1 --start 0", "A:3 --start 2", "A:3 --end 3"] {
      expect run_command("talk move {line}").exit_code == 0
    }

    expect run_command("talk export").exit_code == 0
  })
}

// ## Naming an edge

test "one speaker is lined up with another by naming edges" with scenarios {
  with_no_files(() => {
    write_file(
      "grid",
      """
        {grid_header} 4
        "IntervalTier" "INT - utterances" 0 6 2 0.5 2.043 "where did you grow up" 3.2 3.6 "mm"
        "IntervalTier" "ANN - utterances" 0 6 1 2.1 4.007 "down south"
        "IntervalTier" "ANN - words" 0 6 2 2.1 3.001 "down" 3.001 4.007 "south"
        "IntervalTier" "ANN - translations" 0 6 1 2.1 4.007 "dans le sud"
        """,
    )
    prints("talk import grid", ["INT|2|0|0|0", "ANN|1|2|0|1"])
    prints("talk move ANN:1 --start INT:1.end", [
      "ANN:1|utterance|2.043|4.007|down south",
      "ANN:1.t|translation|2.043|4.007|dans le sud",
      "ANN:1.1|word|2.043|3.001|down",
    ])
    prints("talk move INT:2 --start ANN:1.2.start --end ANN:1.t.end", [
      "INT:2|utterance|3.001|4.007|mm",
    ])
    prints("talk split ANN:1 --at INT:2.start --tail south", [
      "ANN:1|utterance|2.043|3.001|down",
      "ANN:1.t|translation|2.043|3.001|dans le sud",
      "ANN:1.1|word|2.043|3.001|down",
      "ANN:2|utterance|3.001|4.007|south",
    ])
    prints("talk add INT right --start ANN:2.end --end 4.5", ["INT:3|utterance|4.007|4.500|right"])
    prints("talk move INT:3 --start INT:3.end --end 5 --alone", [
      "INT:3|utterance|4.500|5.000|right",
    ])
    stops("talk move ANN:2 --end INT:4.start", 1, "there's no annotation INT:4")
    outcome = run_command("talk move ANN:2 --end INT:3")
    expect outcome.exit_code == 2 and outcome.stdout == "" and outcome.stderr.contains("--end")
  })
}

test "edges are looked up as they were before the edit" with scenarios {
  with_talk(() => {
    prints("talk move ANN:2.2 --start ANN:2.1.end --end ANN:2.2.start", [
      "ANN:2.2|word|3.400|3.500|down",
    ])
    prints("talk move ANN:2.2 --start ANN:2.2.end --end ANN:2.end --alone", [
      "ANN:2.2|word|3.500|4.000|down",
    ])

    // The new utterance takes the address ANN:2.
    prints("talk add ANN um --start ANN:1.end --end ANN:2.start", [
      "ANN:2|utterance|2.000|3.000|um",
    ])
  })
}

test "an edge makes no lasting link, and can be mixed with none" with scenarios {
  with_talk(() => {
    prints("talk add BO oh --start ANN:2.end --end 5", ["BO:1|utterance|4.000|5.000|oh"])
    prints("talk move ANN:2 --end 4.2", ["ANN:2|utterance|3.000|4.200|sat down"])
    prints("talk show BO:1", ["BO:1|utterance|4.000|5.000|oh"])
    prints("talk move BO:1 --start ANN:2.end --end none", ["BO:1|utterance|4.200|?|oh"])
  })
}

// Each place for an edge, which takes the place of the _.
const edge_commands: List<Text> = [
  "move ANN:1.1 --start _",
  "move ANN:1.1 --end _",
  "add BO um --start _ --end 9",
  "add BO um --start 0 --end _",
  "split ANN:1 --at _",
]

test "an edge that's missing or unmeasured is named, and nothing is written" with scenarios {
  command = each(edge_commands)
  out = each("", "--out second")
  with_talk(() => {
    prints("talk move ANN:2 --end none", ["ANN:2|utterance|3.000|?|sat down"])
    for (named, message) in [
      ("CY:1.end", "there's no speaker CY"),
      ("BO:1.start", "there's no annotation BO:1"),
      ("ANN:2.t.end", "there's no annotation ANN:2.t"),
      ("ANN:1.1.end", "refused: ANN:1.1.end has no measured time, and an estimate isn't one"),
      ("ANN:2.end", "refused: ANN:2.end has no measured time, and an estimate isn't one"),
    ] {
      stops("talk {command.replace("_", named)} {out}", 1, message)
    }

    expect file_names() == ["talk"]
  })
}

test "half an edge is a bad command line, and the help shows a whole one" with scenarios {
  command = each(edge_commands)
  with_talk(() => {
    before = read_file_bytes("talk")
    for named in ["ANN", "ANN:2", "ANN:1.t", "ANN.end", "CY.start", "ANN:2.middle"] {
      outcome = run_command("talk {command.replace("_", named)}")
      expect outcome.exit_code == 2 and outcome.stderr.contains("an edge, such as INT:2.end")
    }

    expect read_file_bytes("talk") == before
    expect run_command("talk {command.cut(' ').0} --help").stdout.contains("an edge such as INT:2.")
  })
}

test "--by and --pause take no edge" with scenarios {
  command = each("talk move ANN:2 --by", "fresh import aligned --pause")
  with_grids(() => {
    expect run_command("{command} ANN:1.start").exit_code == 2
    expect run_command("{command} 1").exit_code == 0
  })
}

// A time as one command line names it, and as another has it retyped from `show`.
data Spelling { named: Text, typed: Text }

fn annotation_lines() -> List<Text> {
  run_command("talk show").stdout.lines().filter(line => line.contains(":")).map(line => Text(line))
}

fn any_time(edit rng: Rng, lines: [Text]) -> Spelling {
  columns = lines[rng.below(lines.size)].split('\t').list()
  (side, typed) = if rng.below(2) == 0 { ("start", columns[2]) } else { ("end", columns[3]) }
  Spelling { named: if rng.below(4) == 0 { typed } else { "{columns[0]}.{side}" }, typed }
}

// Each has START, END or both, in place of its times.
const timed_commands: List<Text> = [
  "move TARGET --start START",
  "move TARGET --end END --alone",
  "move TARGET --start START --end END",
  "move TARGET --start START --end END --alone",
  "move TARGET --start none --end END",
  "split TARGET --at START",
  "add TARGET '' --start START --end END",
  "add CY '' --start START --end END",
]

test "naming an edge does what retyping its time from show does, unless that's no measurement" (
  seed: u64,
) with scenarios {
  var rng = random.new(seed)
  with_talk(() => {
    prints("talk speaker CY", ["CY|speaker"])
    expect run_command("talk add BO '' --start 0.501 --end 3.707").exit_code == 0
    expect run_command("talk add BO:1 '' --start 1.203 --end 3.199").exit_code == 0
    for _ in 0..8 {
      before = read_file_bytes("talk") else panic("it exists")
      lines = annotation_lines()
      target = lines[rng.below(lines.size)].cut('\t').0
      command = timed_commands[rng.below(timed_commands.size)].replace("TARGET", target)
      start = any_time(edit rng, lines)
      end = any_time(edit rng, lines)
      named = command.replace("START", "'{start.named}'").replace("END", "'{end.named}'")
      typed = command.replace("START", "'{start.typed}'").replace("END", "'{end.typed}'")

      write_file("retyped", before)
      outcome = run_command("talk {named}")
      if typed.contains("~") or typed.contains("?") {
        expect outcome.exit_code == if named.contains("~") or named.contains("?") { 2 } else { 1 }
        expect read_file_bytes("talk") == before
      } else {
        expect outcome == run_command("retyped {typed}")
        expect read_file_bytes("talk") == read_file_bytes("retyped")
      }

      edited = if command.contains("CY") { "CY" } else { target.cut(':').0 }
      expect annotation_lines().filter(line => not line.starts_with(edited))
        == lines.filter(line => not line.starts_with(edited))
    }
  })
}

// ## Where an edit is saved

// As `with_talk`, but ANN:2.1 has no label, so that it can be removed.
fn with_unlabeled_word(scene: fn()) {
  with_talk(() => {
    prints("talk label ANN:2.1 '' --was sat", ["ANN:2.1|word|3.000|3.400|"])
    scene()
  })
}

// One of each, all of which succeed in `with_unlabeled_word`.
const edit_commands: List<Text> = [
  "speaker CY",
  "add BO um --start 0 --end 1",
  "divide ANN:2.1 s æ t",
  "translate ANN:2 assis",
  "label ANN:2.2 up --was down",
  "remove ANN:2.1",
  "split ANN:2 --at 3.45",
  "join ANN:1",
  "move ANN:1 --end 2.5",
  "move ANN:1 --by 0.5",
  "add BO um --start ANN:1.end --end ANN:2.start",
  "split ANN:2 --at ANN:2.2.start",
  "move ANN:1 --end ANN:2.start",
]

test "with --out, each edit leaves the original and saves the same result" with scenarios {
  command = each(edit_commands)
  with_unlabeled_word(() => {
    before = read_file_bytes("talk")
    outcome = run_command("talk {command} --out second")
    expect outcome.exit_code == 0 and read_file_bytes("talk") == before
    expect run_command("talk {command}") == outcome
    expect read_file_bytes("talk") != before
    expect read_file_bytes("second") == read_file_bytes("talk")
  })
}

test "an edit that names a copy leaves the original, wherever -- and --out are" with scenarios {
  words = each(edit_commands).words().list()
  out = each("--out second", "--out=second")
  with_unlabeled_word(() => {
    before = read_file_bytes("talk")
    for out_at in 0..=words.size {
      for dashes_at in 0..=words.size + 1 {
        var line = words.map(word => Text(word))
        line.insert(out_at, out)
        line.insert(dashes_at, "--")
        outcome = run_command("talk {line.join(" ")}")
        expect read_file_bytes("talk") == before
        expect (outcome.exit_code, file_names()) is (0, ["second", "talk"]) | (2, ["talk"])
        main_host().run_function(() => io.remove("second"))
      }
    }
  })
}

test "no edit takes a dash and a letter for an option, apart from -h" with scenarios {
  command = each(edit_commands)
  with_unlabeled_word(() => {
    before = read_file_bytes("talk")
    for letter in "abcdefgijklmnopqrstuvwxyz".chars {
      for rest in ["", " second"] {
        expect run_command("talk {command} -{letter}{rest}").exit_code == 2
      }
    }

    expect file_names() == ["talk"] and read_file_bytes("talk") == before
    help = run_command("talk {command} --help").stdout
    expect help.contains("--out NEW_FILE") and not help.replace("--out", "").contains("-o")
  })
}

// What follows the dash in a suffix, a gloss or a cut-off word, as positions in `suffix_chars`.
type Suffix = List<SuffixChar> where 1 <= it.size <= 3
type SuffixChar = Int where 0 <= it < 8

const suffix_chars: List<Text> = ["o", "h", "s", "ó", "1", "=", ".", " "]

test "a typed label is saved in the interview, or else the command is refused" (suffix: Suffix)
    with scenarios {
  label = "-" + suffix.map(at => suffix_chars[at]).join("")

  // This one asks for the help.
  if label == "-h" { return }

  command = each(
    "add BO _ --start 0 --end 1",
    "divide ANN:2.1 _",
    "translate ANN:2 _",
    "label ANN:2.2 _ --was down",
  )

  // Other words beside it, which only divide has room for, mustn't take its place.
  words = each("'{label}'", "a '{label}'", "'{label}' a", "a '{label}' b")
  with_talk(() => {
    before = read_file_bytes("talk")
    names = file_names()
    outcome = run_command("talk {command.replace("_", words)}")
    expect file_names() == names
    if outcome.exit_code == 0 {
      expect run_command("talk show").stdout.contains("\t{label}\n")
    } else {
      expect outcome.exit_code == 2 and read_file_bytes("talk") == before
    }
  })
}
