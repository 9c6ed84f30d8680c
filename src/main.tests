// These tests run the real main on a simulated machine.
import file_details
import io
import sim
import system
import server/scenarios {
  CommandResult, check_all_or_nothing, check_concurrent, main_host, read_file_bytes, run_command,
  write_file,
}
import ./grid_samples { intervals, points }
import ./samples { ann, span }
import ./times
import ./tracks

// ## Machines to start from

pub fn with_no_files(scene: fn()) { scenarios.run(main, autostart: false, scene) }

// Runs a test's commands on a machine where the file `talk` has the sample track, and a speaker BO
// who has said nothing.
pub fn with_talk(scene: fn()) {
  with_no_files(() => {
    write_file("talk", samples.file_of([ann(), tracks.Track { speaker: "BO" }]))
    scene()
  })
}

// Runs a test's commands on a machine where `talk` has ANN:1 "the cat sat" from 1 to 2.8 seconds,
// and then these edits.
pub fn with_cat(edit_lines: [Str], scene: fn()) {
  with_no_files(() => {
    prints("talk new ANN", [])
    prints("talk add ANN 'the cat sat' --start 1 --end 2.8", [
      "ANN:1|utterance|1.000|2.800|the cat sat",
    ])
    for line in edit_lines { expect run_command("talk {line}").exit_code == 0 }
    scene()
  })
}

// As `with_talk`, and with the grids `aligned`, `short` and `cut`.
pub fn with_grids(scene: fn()) {
  with_talk(() => {
    write_file("aligned", grid_samples.aligned)
    write_file("short", grid_samples.short)
    write_file("cut", grid_samples.cut)
    scene()
  })
}

// ## Running commands

// Expects success and these lines, which have | for each tab.
pub fn prints(arguments: Str, lines: [Str]) {
  stdout = lines.map(line => "{line.replace("|", "\t")}\n").join("")
  expect run_command(arguments) == CommandResult { stdout }
}

// Expects this failure, and that `talk` is untouched.
pub fn stops(arguments: Str, exit_code: u8, message: Str) {
  before = read_file_bytes("talk")
  expect run_command(arguments) == CommandResult { exit_code, stderr: "tiers: {message}\n" }
  expect read_file_bytes("talk") == before
}

pub fn file_names() -> List<Text> { main_host().edit_disk(disk => disk.files.keys().sorted()) }

pub fn set_mode(path: Path, mode: Int) {
  main_host().run_function(() => file_details.chmod(path, mode))
}

// ## TextGrids

// The start of a grid in the short form, up to its count of tiers.
pub const grid_header = `File type = "ooTextFile" Object class = "TextGrid" 0 1 <exists>`

// Each makes the file `second`, from a source whose name takes the place of the _.
pub const conversions: List<(Text, Text)> = [
  ("second import _", "aligned"),
  ("_ export --out second", "talk"),
]

// The warning for a point that an import ignores.
pub fn ignored_line(tier: Str, millis: Int) -> Text {
  "tiers: warning: tier \"{tier}\" at {times.seconds(millis)}: "
    + "the point is at no boundary, so it was ignored\n"
}

// ## Files and edits

test "a new file has its speakers, and can be given more" with scenarios {
  with_talk(() => {
    prints("fresh new ANN INT", [])
    prints("fresh speaker BO", ["BO|speaker"])
    prints("fresh show", ["ANN|speaker", "INT|speaker", "BO|speaker"])
    stops("talk speaker BO", 1, "there's already a speaker BO")
  })
}

test "show takes a speaker or an annotation" with scenarios {
  with_talk(() => {
    prints("talk show BO", ["BO|speaker"])
    prints("talk show ANN:1.2.2", ["ANN:1.2.2|sound|1.600|~1.800|æ"])
    stops("talk show CY", 1, "there's no speaker CY")
    stops("talk show ANN:9", 1, "there's no annotation ANN:9")
    expect run_command("talk show ANN:x").exit_code == 2
  })
}

test "--out leaves the original, and no file is ever overwritten" with scenarios {
  with_talk(() => {
    prints("talk speaker CY --out second", ["CY|speaker"])
    prints("second show CY", ["CY|speaker"])
    stops("talk show CY", 1, "there's no speaker CY")
    stops(each("talk new", "second speaker DI --out talk"), 3, "talk: it already exists")
  })
}

test "a file that's missing or isn't a tier file is refused" with scenarios {
  with_talk(() => {
    command = each("show", "speaker CY")
    stops("nothing {command}", 3, "nothing: no such file or folder")
    write_file("talk", "<?xml")
    stops("talk {command}", 3, "talk: it isn't a tier file")
    write_file("talk", "TIER\u{2}")
    stops("talk {command}", 3, "talk: it's in version 2 of the format, and only version 1 is known")
    write_file("talk", samples.file_of([ann()])[..40])
    stops("talk {command}", 3, "talk: it's damaged: its checksum is wrong")
  })
}

test "add prints and saves the new annotation, and speakers can talk at once" with scenarios {
  with_talk(() => {
    prints("talk add BO 'oh no' --start 1.5 --end 3.25", ["BO:1|utterance|1.500|3.250|oh no"])
    prints("talk add BO:1 oh --start 1.5 --end 2", ["BO:1.1|word|1.500|2.000|oh"])
    prints("talk add ANN um --start 0 --end 1", ["ANN:1|utterance|0.000|1.000|um"])
    prints("talk show BO:1.1", ["BO:1.1|word|1.500|2.000|oh"])
    stops("talk add BO so --start 3 --end 4", 1, `refused: it would overlap BO:1 "oh no"`)
  })
}

test "an estimate that's copied from a listing isn't taken as a time" with scenarios {
  with_talk(() => {
    outcome = run_command("talk add BO so --start '~1.300' --end 4")
    expect outcome.exit_code == 2 and outcome.stderr.contains("~ marks an estimate")
  })
}

test "divide and translate" with scenarios {
  with_talk(() => {
    prints("talk divide ANN:2.2 d aʊ", [
      "ANN:2.2.1|sound|3.500|~3.700|d", "ANN:2.2.2|sound|~3.700|3.900|aʊ",
    ])
    prints("talk translate ANN:2 assis", ["ANN:2.t|translation|3.000|4.000|assis"])
    stops(
      "talk divide BO x",
      1,
      "refused: this edit needs an annotation's address, such as ANN:3, and not just a speaker's",
    )
    expect run_command(each("talk divide ANN:2.1", "talk divide ANN:2.1 'a\tb'")).exit_code == 2
  })
}

test "a labeled annotation can only be removed once its label is cleared" with scenarios {
  with_talk(() => {
    stops("talk remove ANN:2.2", 1, `refused: it would discard ANN:2.2 "down"`)
    prints("talk label ANN:2.2 '' --was down", ["ANN:2.2|word|3.500|3.900|"])
    prints("talk remove ANN:2.2", [])
    stops("talk show ANN:2.2", 1, "there's no annotation ANN:2.2")
  })
}

test "--was and --tail match an accent however it was typed" with scenarios {
  (pao, cafe) = each(("pa\u{303}o", "cafe\u{301}"), ("pão", "café"))
  (was, tail) = each(("pão", "e café"), ("pa\u{303}o", "e cafe\u{301}"))
  with_talk(() => {
    prints("talk add BO '{pao} e {cafe}' --start 1 --end 2", [
      "BO:1|utterance|1.000|2.000|{pao} e {cafe}",
    ])
    prints("talk split BO:1 --at 1.5 --tail '{tail}'", [
      "BO:1|utterance|1.000|1.500|{pao}",
      "BO:2|utterance|1.500|2.000|e {cafe}",
    ])
    stops(
      "talk label BO:1 gato --was {each("pao", "Pão", "páo", "ão")}",
      1,
      "refused: it would discard the label of BO:1 \"{pao}\" "
        + "(to correct a label, give the old one with --was)",
    )
    prints("talk label BO:1 gato --was {was}", ["BO:1|utterance|1.000|1.500|gato"])
    prints("talk show BO", [
      "BO|speaker",
      "BO:1|utterance|1.000|1.500|gato",
      "BO:2|utterance|1.500|2.000|e {cafe}",
    ])
  })
}

test "a label can start with a dash" with scenarios {
  with_talk(() => {
    prints("talk label ANN:2.2 --was down -- -ing", ["ANN:2.2|word|3.500|3.900|-ing"])
    prints("talk label ANN:2.2 up --was=-ing", ["ANN:2.2|word|3.500|3.900|up"])
  })
}

test "the label -o is refused before --, and saved after it" with scenarios {
  with_talk(() => {
    before = read_file_bytes("talk")
    outcome = run_command("talk divide ANN:2.1 gat -o negro")
    expect outcome.exit_code == 2 and outcome.stdout == ""
    expect outcome.stderr.contains("goes after --") and outcome.stderr.contains("named by --out")
    expect file_names() == ["talk"] and read_file_bytes("talk") == before

    prints("talk divide ANN:2.1 --out negro -- gat -o", [
      "ANN:2.1.1|sound|3.000|~3.200|gat", "ANN:2.1.2|sound|~3.200|3.400|-o",
    ])
    expect file_names() == ["negro", "talk"] and read_file_bytes("talk") == before
  })
}

test "a label that starts with -o or -h isn't taken for an option" with scenarios {
  with_talk(() => {
    stops(
      each("talk divide ANN:2.1 gat -os", "talk add BO -hh --start 0 --end 1"),
      2,
      "a label with a dash first goes after --, --was= or --tail=, and a copy is named by --out "
        + "(see --help)",
    )
    expect read_file_bytes("s") is none
    prints("talk divide ANN:2.1 -- gat -os", [
      "ANN:2.1.1|sound|3.000|~3.200|gat", "ANN:2.1.2|sound|~3.200|3.400|-os",
    ])
  })
}

test "divide doesn't take an --out that follows -- for a label" with scenarios {
  operands = each(
    "ANN:2.1 the cat sat -- -s --out copy.tier",
    "ANN:2.1 -- --out=copy.tier -s",
    "ANN:2.1 --out second -- -s --out",
    "ANN:2.1 -- -s -- --out=",
    "-- --out copy.tier ANN:2.1 -s",
  )

  with_talk(() => {
    stops("talk divide {operands}", 2, "--out goes before --, since labels follow it (see --help)")
    expect file_names() == ["talk"]
  })
}

test "other labels that look like --out are saved after --" with scenarios {
  with_talk(() => {
    prints("talk divide ANN:2.1 -- --outer -out", [
      "ANN:2.1.1|sound|3.000|~3.200|--outer", "ANN:2.1.2|sound|~3.200|3.400|-out",
    ])
    prints("talk translate ANN:2 -- --out", ["ANN:2.t|translation|3.000|4.000|--out"])
  })
}

test "split takes a time, a part or neither" with scenarios {
  with_talk(() => {
    prints("talk split ANN:2.1 --tail t", [
      "ANN:2.1|word|3.000|~3.200|sa", "ANN:2.2|word|~3.200|3.400|t",
    ])
    prints("talk split ANN:2.3 --at 3.6", [
      "ANN:2.3|word|3.500|3.600|down", "ANN:2.4|word|3.600|3.900|",
    ])
    stops(
      "talk split ANN:1 --at 1.3",
      1,
      `refused: it isn't known whether 1.300 is before or after the end of ANN:1.1 "the", `
        + "so measure that first with move --end",
    )
    prints("talk split ANN:1 --before 2 --tail cat", [
      "ANN:1|utterance|1.000|~1.300|the",
      "ANN:1.t|translation|1.000|~1.300|le chat",
      "ANN:1.1|word|1.000|~1.300|the",
      "ANN:2|utterance|~1.300|2.000|cat",
    ])
    expect run_command("talk split ANN:3 --at 3.45 --before 2").exit_code == 2
  })
}

test "join undoes a split" with scenarios {
  with_talk(() => {
    before = read_file_bytes("talk")
    expect run_command("talk split ANN:1 --before 2 --tail cat").exit_code == 0
    expect run_command("talk join ANN:1").exit_code == 0
    expect read_file_bytes("talk") == before
    prints("talk join ANN:1.2.2", ["ANN:1.2.2|sound|1.600|2.000|æt"])
  })
}

test "move lists the annotations that followed" with scenarios {
  with_talk(() => {
    prints("talk move ANN:2.1 --start 2.5", [
      "ANN:2|utterance|2.500|4.000|sat down",
      "ANN:2.1|word|2.500|3.400|sat",
    ])
    prints("talk move ANN:2.1 --start 2.6 --alone", ["ANN:2.1|word|2.600|3.400|sat"])
    prints("talk move ANN:2.2 --by -0.05", ["ANN:2.2|word|3.450|3.850|down"])
    prints("talk move ANN:2.2 --end none", ["ANN:2.2|word|3.450|~3.725|down"])
    stops("talk move ANN:2 --end 3.45", 1, `refused: it would discard ANN:2.2 "down"`)
    expect run_command("talk move ANN:2 {each("", "--by 1 --end 9", "--end ~3.725")}").exit_code
      == 2
  })
}

test "--by takes a shared boundary along, unless it's --alone" with scenarios {
  with_talk(() => {
    prints("talk move ANN:2.1 --by 0.02", [
      "ANN:2|utterance|3.020|4.000|sat down",
      "ANN:2.1|word|3.020|3.420|sat",
    ])
    prints("talk move ANN:2.1 --by 0.02 --alone", ["ANN:2.1|word|3.040|3.440|sat"])
  })
}

test "find lists each speaker's occurrences, with the word around each" with scenarios {
  with_talk(() => {
    for command in ["add BO '' --start 0 --end 3", "divide BO:1 tut", "divide BO:1.1 t ʌ t"] {
      expect run_command("talk {command}").exit_code == 0
    }

    prints("talk find t", [
      "ANN|cat|~1.800|2.000|ANN:1.2.3", "BO|tut|0.000|~1.000|BO:1.1.1",
      "BO|tut|~2.000|3.000|BO:1.1.3",
    ])
    prints("talk find ŋ", [])
  })
}

test "a refused add names the first sibling that it has to overlap, on any tier" with scenarios {
  setups: List<(Text, List<Str>)> = [
    ("ANN", ["split ANN:1 --tail 'cat sat'", "split ANN:2 --tail sat"]),
    ("ANN:1", ["divide ANN:1 the cat sat"]),
    ("ANN:1.1", ["divide ANN:1 all", "divide ANN:1.1 the cat sat"]),
  ]

  (parent, edit_lines) = each(setups)
  above = if parent == "ANN" { "ANN:" } else { "{parent}." }
  (the, cat, sat) = ("{above}1 \"the\"", "{above}2 \"cat\"", "{above}3 \"sat\"")
  with_cat(edit_lines, () => {
    command = "talk add {parent} um"
    stops("{command} --start 1 --end {each("1.001", "2.8")}", 1, "refused: it would overlap {the}")
    stops("{command} --start 1.001 --end 2.8", 1, "refused: it would overlap {sat}")

    no_pause = "refused: there's no pause that it fits in, and it could overlap anything from"
    stops("{command} --start 1.2 --end 1.5", 1, "{no_pause} {the} to {sat}")
    expect run_command("talk move {above}3 --start 2.2").exit_code == 0
    stops("{command} --start 1.2 --end 1.5", 1, "{no_pause} {the} to {cat}")
    stops("{command} --start 1.2 --end 2.5", 1, "refused: it would overlap {cat}")
  })
}

test "an add that may only miss its parent isn't said to overlap the one sibling" with scenarios {
  with_cat(["divide ANN:1 all", "move ANN:1 --start none"], () => {
    stops(
      "talk add ANN:1 um --start 1 --end 2",
      1,
      `refused: there's no pause that it fits in, and it could overlap ANN:1.1 "all"`,
    )
  })
}

// ## Where an edit is saved

// As `with_talk`, but ANN:2.1 has no label, so that it can be removed.
fn with_unlabeled_word(scene: fn()) {
  with_talk(() => {
    prints("talk label ANN:2.1 '' --was sat", ["ANN:2.1|word|3.000|3.400|"])
    scene()
  })
}

// One of each, all of which succeed in `with_unlabeled_word`.
const edit_commands: List<Text> = [
  "speaker CY",
  "add BO um --start 0 --end 1",
  "divide ANN:2.1 s æ t",
  "translate ANN:2 assis",
  "label ANN:2.2 up --was down",
  "remove ANN:2.1",
  "split ANN:2 --at 3.45",
  "join ANN:1",
  "move ANN:1 --end 2.5",
  "move ANN:1 --by 0.5",
  "add BO um --start ANN:1.end --end ANN:2.start",
  "split ANN:2 --at ANN:2.2.start",
  "move ANN:1 --end ANN:2.start",
]

test "with --out, each edit leaves the original and saves the same result" with scenarios {
  command = each(edit_commands)
  with_unlabeled_word(() => {
    before = read_file_bytes("talk")
    outcome = run_command("talk {command} --out second")
    expect outcome.exit_code == 0 and read_file_bytes("talk") == before
    expect run_command("talk {command}") == outcome
    expect read_file_bytes("talk") != before
    expect read_file_bytes("second") == read_file_bytes("talk")
  })
}

test "an edit that names a copy leaves the original, wherever -- and --out are" with scenarios {
  words = each(edit_commands).words().list()
  out = each("--out second", "--out=second")
  with_unlabeled_word(() => {
    before = read_file_bytes("talk")
    for out_at in 0..=words.size {
      for dashes_at in 0..=words.size + 1 {
        var line = words.map(word => Text(word))
        line.insert(out_at, out)
        line.insert(dashes_at, "--")
        outcome = run_command("talk {line.join(" ")}")
        expect read_file_bytes("talk") == before
        expect (outcome.exit_code, file_names()) is (0, ["second", "talk"]) | (2, ["talk"])
        main_host().run_function(() => io.remove("second"))
      }
    }
  })
}

test "no edit takes a dash and a letter for an option, apart from -h" with scenarios {
  command = each(edit_commands)
  with_unlabeled_word(() => {
    before = read_file_bytes("talk")
    for letter in "abcdefgijklmnopqrstuvwxyz".chars {
      for rest in ["", " second"] {
        expect run_command("talk {command} -{letter}{rest}").exit_code == 2
      }
    }

    expect file_names() == ["talk"] and read_file_bytes("talk") == before
    help = run_command("talk {command} --help").stdout
    expect help.contains("--out NEW_FILE") and not help.replace("--out", "").contains("-o")
  })
}

// What follows the dash in a suffix, a gloss or a cut-off word, as positions in `suffix_chars`.
type Suffix = List<SuffixChar> where 1 <= it.size <= 3
type SuffixChar = Int where 0 <= it < 8

const suffix_chars: List<Text> = ["o", "h", "s", "ó", "1", "=", ".", " "]

test "a typed label is saved in the interview, or else the command is refused" (suffix: Suffix)
    with scenarios {
  label = "-" + suffix.map(at => suffix_chars[at]).join("")

  // This one asks for the help.
  if label == "-h" { return }

  command = each(
    "add BO _ --start 0 --end 1",
    "divide ANN:2.1 _",
    "translate ANN:2 _",
    "label ANN:2.2 _ --was down",
  )

  // Other words beside it, which only divide has room for, mustn't take its place.
  words = each("'{label}'", "a '{label}'", "'{label}' a", "a '{label}' b")
  with_talk(() => {
    before = read_file_bytes("talk")
    names = file_names()
    outcome = run_command("talk {command.replace("_", words)}")
    expect file_names() == names
    if outcome.exit_code == 0 {
      expect run_command("talk show").stdout.contains("\t{label}\n")
    } else {
      expect outcome.exit_code == 2 and read_file_bytes("talk") == before
    }
  })
}
