// Naming an annotation's edge in place of a time.
import random { Rng }
import server/scenarios { read_file_bytes, run_command, write_file }
import ../main { file_names, grid_header, prints, stops, with_grids, with_no_files, with_talk }

test "one speaker is lined up with another by naming edges" with scenarios {
  with_no_files(() => {
    write_file(
      "grid",
      """
        {grid_header} 4
        "IntervalTier" "INT - utterances" 0 6 2 0.5 2.043 "where did you grow up" 3.2 3.6 "mm"
        "IntervalTier" "ANN - utterances" 0 6 1 2.1 4.007 "down south"
        "IntervalTier" "ANN - words" 0 6 2 2.1 3.001 "down" 3.001 4.007 "south"
        "IntervalTier" "ANN - translations" 0 6 1 2.1 4.007 "dans le sud"
        """,
    )
    prints("talk import grid", ["INT|2|0|0|0", "ANN|1|2|0|1"])
    prints("talk move ANN:1 --start INT:1.end", [
      "ANN:1|utterance|2.043|4.007|down south",
      "ANN:1.t|translation|2.043|4.007|dans le sud",
      "ANN:1.1|word|2.043|3.001|down",
    ])
    prints("talk move INT:2 --start ANN:1.2.start --end ANN:1.t.end", [
      "INT:2|utterance|3.001|4.007|mm",
    ])
    prints("talk split ANN:1 --at INT:2.start --tail south", [
      "ANN:1|utterance|2.043|3.001|down",
      "ANN:1.t|translation|2.043|3.001|dans le sud",
      "ANN:1.1|word|2.043|3.001|down",
      "ANN:2|utterance|3.001|4.007|south",
    ])
    prints("talk add INT right --start ANN:2.end --end 4.5", ["INT:3|utterance|4.007|4.500|right"])
    prints("talk move INT:3 --start INT:3.end --end 5 --alone", [
      "INT:3|utterance|4.500|5.000|right",
    ])
    stops("talk move ANN:2 --end INT:4.start", 1, "there's no annotation INT:4")
    outcome = run_command("talk move ANN:2 --end INT:3")
    expect outcome.exit_code == 2 and outcome.stdout == "" and outcome.stderr.contains("--end")
  })
}

test "edges are looked up as they were before the edit" with scenarios {
  with_talk(() => {
    prints("talk move ANN:2.2 --start ANN:2.1.end --end ANN:2.2.start", [
      "ANN:2.2|word|3.400|3.500|down",
    ])
    prints("talk move ANN:2.2 --start ANN:2.2.end --end ANN:2.end --alone", [
      "ANN:2.2|word|3.500|4.000|down",
    ])

    // The new utterance takes the address ANN:2.
    prints("talk add ANN um --start ANN:1.end --end ANN:2.start", [
      "ANN:2|utterance|2.000|3.000|um",
    ])
  })
}

test "an edge makes no lasting link, and can be mixed with none" with scenarios {
  with_talk(() => {
    prints("talk add BO oh --start ANN:2.end --end 5", ["BO:1|utterance|4.000|5.000|oh"])
    prints("talk move ANN:2 --end 4.2", ["ANN:2|utterance|3.000|4.200|sat down"])
    prints("talk show BO:1", ["BO:1|utterance|4.000|5.000|oh"])
    prints("talk move BO:1 --start ANN:2.end --end none", ["BO:1|utterance|4.200|?|oh"])
  })
}

// Each place for an edge, which takes the place of the _.
const edge_commands: List<Text> = [
  "move ANN:1.1 --start _",
  "move ANN:1.1 --end _",
  "add BO um --start _ --end 9",
  "add BO um --start 0 --end _",
  "split ANN:1 --at _",
]

test "an edge that's missing or unmeasured is named, and nothing is written" with scenarios {
  command = each(edge_commands)
  out = each("", "--out second")
  with_talk(() => {
    prints("talk move ANN:2 --end none", ["ANN:2|utterance|3.000|?|sat down"])
    for (named, message) in [
      ("CY:1.end", "there's no speaker CY"),
      ("BO:1.start", "there's no annotation BO:1"),
      ("ANN:2.t.end", "there's no annotation ANN:2.t"),
      ("ANN:1.1.end", "refused: ANN:1.1.end has no measured time, and an estimate isn't one"),
      ("ANN:2.end", "refused: ANN:2.end has no measured time, and an estimate isn't one"),
    ] {
      stops("talk {command.replace("_", named)} {out}", 1, message)
    }

    expect file_names() == ["talk"]
  })
}

test "half an edge is a bad command line, and the help shows a whole one" with scenarios {
  command = each(edge_commands)
  with_talk(() => {
    before = read_file_bytes("talk")
    for named in ["ANN", "ANN:2", "ANN:1.t", "ANN.end", "CY.start", "ANN:2.middle"] {
      outcome = run_command("talk {command.replace("_", named)}")
      expect outcome.exit_code == 2 and outcome.stderr.contains("an edge, such as INT:2.end")
    }

    expect read_file_bytes("talk") == before
    expect run_command("talk {command.cut(' ').0} --help").stdout.contains("an edge such as INT:2.")
  })
}

test "--by and --pause take no edge" with scenarios {
  command = each("talk move ANN:2 --by", "fresh import aligned --pause")
  with_grids(() => {
    expect run_command("{command} ANN:1.start").exit_code == 2
    expect run_command("{command} 1").exit_code == 0
  })
}

// A time as one command line names it, and as another has it retyped from `show`.
data Spelling { named: Text, typed: Text }

fn annotation_lines() -> List<Text> {
  run_command("talk show").stdout.lines().filter(line => line.contains(":")).map(line => Text(line))
}

fn any_time(edit rng: Rng, lines: [Text]) -> Spelling {
  columns = lines[rng.below(lines.size)].split('\t').list()
  (side, typed) = if rng.below(2) == 0 { ("start", columns[2]) } else { ("end", columns[3]) }
  Spelling { named: if rng.below(4) == 0 { typed } else { "{columns[0]}.{side}" }, typed }
}

// Each has START, END or both, in place of its times.
const timed_commands: List<Text> = [
  "move TARGET --start START",
  "move TARGET --end END --alone",
  "move TARGET --start START --end END",
  "move TARGET --start START --end END --alone",
  "move TARGET --start none --end END",
  "split TARGET --at START",
  "add TARGET '' --start START --end END",
  "add CY '' --start START --end END",
]

test "naming an edge does what retyping its time from show does, unless that's no measurement" (
  seed: u64,
) with scenarios {
  var rng = random.new(seed)
  with_talk(() => {
    prints("talk speaker CY", ["CY|speaker"])
    expect run_command("talk add BO '' --start 0.501 --end 3.707").exit_code == 0
    expect run_command("talk add BO:1 '' --start 1.203 --end 3.199").exit_code == 0
    for _ in 0..8 {
      before = read_file_bytes("talk") else panic("it exists")
      lines = annotation_lines()
      target = lines[rng.below(lines.size)].cut('\t').0
      command = timed_commands[rng.below(timed_commands.size)].replace("TARGET", target)
      start = any_time(edit rng, lines)
      end = any_time(edit rng, lines)
      named = command.replace("START", "'{start.named}'").replace("END", "'{end.named}'")
      typed = command.replace("START", "'{start.typed}'").replace("END", "'{end.typed}'")

      write_file("retyped", before)
      outcome = run_command("talk {named}")
      if typed.contains("~") or typed.contains("?") {
        expect outcome.exit_code == if named.contains("~") or named.contains("?") { 2 } else { 1 }
        expect read_file_bytes("talk") == before
      } else {
        expect outcome == run_command("retyped {typed}")
        expect read_file_bytes("talk") == read_file_bytes("retyped")
      }

      edited = if command.contains("CY") { "CY" } else { target.cut(':').0 }
      expect annotation_lines().filter(line => not line.starts_with(edited))
        == lines.filter(line => not line.starts_with(edited))
    }
  })
}
