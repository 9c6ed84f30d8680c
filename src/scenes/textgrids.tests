// Importing and exporting TextGrids.
import server/scenarios { CommandResult, read_file_bytes, run_command, write_file }
import ../grid_samples
import ../main { file_names, grid_header, ignored_line, prints, stops, with_grids, with_talk }

// Makes `fresh` from the grid `short`, one of whose points is at no boundary.
fn import_short() {
  expect run_command("fresh import short --speaker ANN --skip style")
    == CommandResult { stdout: "ANN\t1\t2\t2\t1\n", stderr: ignored_line("unmeasured", 1500) }
}

test "an aligner's words and phones are imported, and given utterances" with scenarios {
  with_grids(() => {
    prints("fresh import aligned", ["INT|1|1|1|0", "ANN|2|3|4|0"])
    prints("fresh show", [
      "INT|speaker",
      "INT:1|utterance|0.050|1.200|",
      "INT:1.1|word|0.050|1.200|mm",
      "INT:1.1.1|sound|0.050|1.200|M",
      "ANN|speaker",
      "ANN:1|utterance|1.001|1.700|",
      "ANN:1.1|word|1.001|1.100|a",
      "ANN:1.1.1|sound|1.001|1.100|AH0",
      "ANN:1.2|word|1.399|1.700|car",
      "ANN:1.2.1|sound|1.399|1.500|K",
      "ANN:1.2.2|sound|1.500|1.700|AA1",
      "ANN:2|utterance|2.000|2.400|",
      "ANN:2.1|word|2.000|2.400|oh",
      "ANN:2.1.1|sound|2.000|2.400|OW1",
    ])
    prints("second import aligned --pause 0.299 --speaker BO", ["INT|1|1|1|0", "ANN|3|3|4|0"])
    prints("third import aligned --skip 'INT - words' --skip 'INT - phones'", ["ANN|2|3|4|0"])
    expect run_command("fourth import aligned --pause {each("0", "-1", "x")}").exit_code == 2
  })
}

test "every kind of tier is imported, once any other is skipped" with scenarios {
  with_grids(() => {
    outcome = run_command("fresh import short --speaker ANN")
    expect outcome.exit_code == 1 and outcome.stdout == "" and outcome.stderr.contains("style")
    import_short()
    prints("fresh show", [
      "ANN|speaker",
      `ANN:1|utterance|1.000|2.000|say "é"`,
      "ANN:1.t|translation|1.000|2.000|dis é",
      "ANN:1.1|word|1.000|1.600|say",
      "ANN:1.1.1|sound|1.000|~1.300|s",
      "ANN:1.1.2|sound|~1.300|1.600|eɪ",
      "ANN:1.2|word|1.600|2.000|",
    ])
  })
}

test "a sound that crosses its word's end is refused, and nothing is written" with scenarios {
  with_talk(() => {
    write_file(
      "crossed",
      """
        {grid_header} 2
        "IntervalTier" "ANN - words" 0 1 2 0 0.5 "far" 0.5 1 "off"
        "IntervalTier" "ANN - phones" 0 1 3 0 0.2 "F" 0.2 0.502 "AA1" 0.502 1 "AO1"
        """,
    )
    stops(
      "fresh import crossed",
      1,
      `refused: tier "ANN - phones" at 0.200: "AA1" isn't inside one word`,
    )
    expect file_names() == ["crossed", "talk"]
  })
}

test "of two tiers with one name, one has to be renamed before it's skipped" with scenarios {
  with_talk(() => {
    words = `"IntervalTier" "ANN - words" 0 1 1 0 1`
    write_file("twice", "{grid_header} 2 {words} \"yes\" {words} \"yeah\"")
    stops(
      "fresh import twice",
      1,
      `refused: tier "ANN - words": ANN already has a tier of that kind, and skipping this name `
        + "leaves out every tier that has it, so one has to be renamed first",
    )
    prints("fresh import twice --skip 'ANN - words'", [])
  })
}

test "a refusal has a line for each of 50 annotations, and counts the rest" with scenarios {
  count = each(50, 51, 60)
  with_talk(() => {
    words = List.filled_by(count, at => "{at} {at + 1} \"a\nb\"").join(" ")
    write_file("grid", "{grid_header} 1 \"IntervalTier\" \"A - words\" 0 1 {count} {words}")
    var lines = List.filled_by(50, at => {
      "refused: tier \"A - words\" at {at}.000: \"a\\x0ab\" has control characters"
    })

    if count > 50 { lines.push("refused: and {count - 50} more") }
    stops("fresh import grid", 1, lines.join("\ntiers: "))
  })
}

test "a grid that can't be read is named, and so is a file that's in the way" with scenarios {
  with_grids(() => {
    stops("fresh import cut", 3, "cut: it's cut short")
    stops("fresh import nothing", 3, "nothing: no such file or folder")
    write_file("grid", "<?xml")
    stops("fresh import grid", 3, "grid: it isn't a valid TextGrid: expected File on line 1")
    stops("talk import aligned", 3, "talk: it already exists")
    expect read_file_bytes("fresh") is none
  })
}

test "export prints the long form, or writes it to a new file" with scenarios {
  with_grids(() => {
    import_short()
    expect run_command("fresh export")
      == CommandResult { stdout: grid_samples.exported.utf8_lossy() }
    prints("fresh export --out grid", [])
    expect read_file_bytes("grid") == grid_samples.exported
    prints("second import grid", ["ANN|1|2|2|1"])
    expect read_file_bytes("second") == read_file_bytes("fresh")
    stops("{each("fresh", "talk")} export --out talk", 3, "talk: it already exists")
  })
}

test "a refused export writes nothing" with scenarios {
  with_talk(() => {
    prints("talk translate ANN:2 '<none>'", ["ANN:2.t|translation|3.000|4.000|<none>"])
    stops(
      each("talk export", "talk export --out grid"),
      1,
      `refused: ANN:2.t "<none>": that label would be imported as no label`,
    )
    expect file_names() == ["talk"]
  })
}
