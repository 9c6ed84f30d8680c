// What each edit, and find, prints and saves.
import server/scenarios { read_file_bytes, run_command }
import ../main { prints, stops, with_cat, with_talk }

test "add prints and saves the new annotation, and speakers can talk at once" with scenarios {
  with_talk(() => {
    prints("talk add BO 'oh no' --start 1.5 --end 3.25", ["BO:1|utterance|1.500|3.250|oh no"])
    prints("talk add BO:1 oh --start 1.5 --end 2", ["BO:1.1|word|1.500|2.000|oh"])
    prints("talk add ANN um --start 0 --end 1", ["ANN:1|utterance|0.000|1.000|um"])
    prints("talk show BO:1.1", ["BO:1.1|word|1.500|2.000|oh"])
    stops("talk add BO so --start 3 --end 4", 1, `refused: it would overlap BO:1 "oh no"`)
  })
}

test "an estimate that's copied from a listing isn't taken as a time" with scenarios {
  with_talk(() => {
    outcome = run_command("talk add BO so --start '~1.300' --end 4")
    expect outcome.exit_code == 2 and outcome.stderr.contains("~ marks an estimate")
  })
}

test "divide and translate" with scenarios {
  with_talk(() => {
    prints("talk divide ANN:2.2 d aʊ", [
      "ANN:2.2.1|sound|3.500|~3.700|d", "ANN:2.2.2|sound|~3.700|3.900|aʊ",
    ])
    prints("talk translate ANN:2 assis", ["ANN:2.t|translation|3.000|4.000|assis"])
    stops(
      "talk divide BO x",
      1,
      "refused: this edit needs an annotation's address, such as ANN:3, and not just a speaker's",
    )
    expect run_command(each("talk divide ANN:2.1", "talk divide ANN:2.1 'a\tb'")).exit_code == 2
  })
}

test "a labeled annotation can only be removed once its label is cleared" with scenarios {
  with_talk(() => {
    stops("talk remove ANN:2.2", 1, `refused: it would discard ANN:2.2 "down"`)
    prints("talk label ANN:2.2 '' --was down", ["ANN:2.2|word|3.500|3.900|"])
    prints("talk remove ANN:2.2", [])
    stops("talk show ANN:2.2", 1, "there's no annotation ANN:2.2")
  })
}

test "--was and --tail match an accent however it was typed" with scenarios {
  (pao, cafe) = each(("pa\u{303}o", "cafe\u{301}"), ("pão", "café"))
  (was, tail) = each(("pão", "e café"), ("pa\u{303}o", "e cafe\u{301}"))
  with_talk(() => {
    prints("talk add BO '{pao} e {cafe}' --start 1 --end 2", [
      "BO:1|utterance|1.000|2.000|{pao} e {cafe}",
    ])
    prints("talk split BO:1 --at 1.5 --tail '{tail}'", [
      "BO:1|utterance|1.000|1.500|{pao}",
      "BO:2|utterance|1.500|2.000|e {cafe}",
    ])
    stops(
      "talk label BO:1 gato --was {each("pao", "Pão", "páo", "ão")}",
      1,
      "refused: it would discard the label of BO:1 \"{pao}\" "
        + "(to correct a label, give the old one with --was)",
    )
    prints("talk label BO:1 gato --was {was}", ["BO:1|utterance|1.000|1.500|gato"])
    prints("talk show BO", [
      "BO|speaker",
      "BO:1|utterance|1.000|1.500|gato",
      "BO:2|utterance|1.500|2.000|e {cafe}",
    ])
  })
}

test "split takes a time, a part or neither" with scenarios {
  with_talk(() => {
    prints("talk split ANN:2.1 --tail t", [
      "ANN:2.1|word|3.000|~3.200|sa", "ANN:2.2|word|~3.200|3.400|t",
    ])
    prints("talk split ANN:2.3 --at 3.6", [
      "ANN:2.3|word|3.500|3.600|down", "ANN:2.4|word|3.600|3.900|",
    ])
    stops(
      "talk split ANN:1 --at 1.3",
      1,
      `refused: it isn't known whether 1.300 is before or after the end of ANN:1.1 "the", `
        + "so measure that first with move --end",
    )
    prints("talk split ANN:1 --before 2 --tail cat", [
      "ANN:1|utterance|1.000|~1.300|the",
      "ANN:1.t|translation|1.000|~1.300|le chat",
      "ANN:1.1|word|1.000|~1.300|the",
      "ANN:2|utterance|~1.300|2.000|cat",
    ])
    expect run_command("talk split ANN:3 --at 3.45 --before 2").exit_code == 2
  })
}

test "join undoes a split" with scenarios {
  with_talk(() => {
    before = read_file_bytes("talk")
    expect run_command("talk split ANN:1 --before 2 --tail cat").exit_code == 0
    expect run_command("talk join ANN:1").exit_code == 0
    expect read_file_bytes("talk") == before
    prints("talk join ANN:1.2.2", ["ANN:1.2.2|sound|1.600|2.000|æt"])
  })
}

test "move lists the annotations that followed" with scenarios {
  with_talk(() => {
    prints("talk move ANN:2.1 --start 2.5", [
      "ANN:2|utterance|2.500|4.000|sat down",
      "ANN:2.1|word|2.500|3.400|sat",
    ])
    prints("talk move ANN:2.1 --start 2.6 --alone", ["ANN:2.1|word|2.600|3.400|sat"])
    prints("talk move ANN:2.2 --by -0.05", ["ANN:2.2|word|3.450|3.850|down"])
    prints("talk move ANN:2.2 --end none", ["ANN:2.2|word|3.450|~3.725|down"])
    stops("talk move ANN:2 --end 3.45", 1, `refused: it would discard ANN:2.2 "down"`)
    expect run_command("talk move ANN:2 {each("", "--by 1 --end 9", "--end ~3.725")}").exit_code
      == 2
  })
}

test "--by takes a shared boundary along, unless it's --alone" with scenarios {
  with_talk(() => {
    prints("talk move ANN:2.1 --by 0.02", [
      "ANN:2|utterance|3.020|4.000|sat down",
      "ANN:2.1|word|3.020|3.420|sat",
    ])
    prints("talk move ANN:2.1 --by 0.02 --alone", ["ANN:2.1|word|3.040|3.440|sat"])
  })
}

test "find lists each speaker's occurrences, with the word around each" with scenarios {
  with_talk(() => {
    for command in ["add BO '' --start 0 --end 3", "divide BO:1 tut", "divide BO:1.1 t ʌ t"] {
      expect run_command("talk {command}").exit_code == 0
    }

    prints("talk find t", [
      "ANN|cat|~1.800|2.000|ANN:1.2.3", "BO|tut|0.000|~1.000|BO:1.1.1",
      "BO|tut|~2.000|3.000|BO:1.1.3",
    ])
    prints("talk find ŋ", [])
  })
}

test "a refused add names the first sibling that it has to overlap, on any tier" with scenarios {
  setups: List<(Text, List<Str>)> = [
    ("ANN", ["split ANN:1 --tail 'cat sat'", "split ANN:2 --tail sat"]),
    ("ANN:1", ["divide ANN:1 the cat sat"]),
    ("ANN:1.1", ["divide ANN:1 all", "divide ANN:1.1 the cat sat"]),
  ]

  (parent, edit_lines) = each(setups)
  above = if parent == "ANN" { "ANN:" } else { "{parent}." }
  (the, cat, sat) = ("{above}1 \"the\"", "{above}2 \"cat\"", "{above}3 \"sat\"")
  with_cat(edit_lines, () => {
    command = "talk add {parent} um"
    stops("{command} --start 1 --end {each("1.001", "2.8")}", 1, "refused: it would overlap {the}")
    stops("{command} --start 1.001 --end 2.8", 1, "refused: it would overlap {sat}")

    no_pause = "refused: there's no pause that it fits in, and it could overlap anything from"
    stops("{command} --start 1.2 --end 1.5", 1, "{no_pause} {the} to {sat}")
    expect run_command("talk move {above}3 --start 2.2").exit_code == 0
    stops("{command} --start 1.2 --end 1.5", 1, "{no_pause} {the} to {cat}")
    stops("{command} --start 1.2 --end 2.5", 1, "refused: it would overlap {cat}")
  })
}

test "an add that may only miss its parent isn't said to overlap the one sibling" with scenarios {
  with_cat(["divide ANN:1 all", "move ANN:1 --start none"], () => {
    stops(
      "talk add ANN:1 um --start 1 --end 2",
      1,
      `refused: there's no pause that it fits in, and it could overlap ANN:1.1 "all"`,
    )
  })
}
