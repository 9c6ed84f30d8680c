// Several commands in a row, as someone would use them on an aligner's grid.
import server/scenarios { run_command, write_file }
import ../main { grid_header, prints, stops, with_no_files }

const cat_and_sat: List<Str> = [
  "ANN:1.1|word|1.000|1.400|the",
  "ANN:1.2|word|1.400|2.000|cat",
  "ANN:1.2.1|sound|1.400|~1.600|k",
  "ANN:1.2.2|sound|~1.600|~1.800|æ",
  "ANN:1.2.3|sound|~1.800|2.000|t",
  "ANN:1.3|word|2.400|2.800|sat",
  "ANN:1.3.1|sound|2.400|2.500|s",
  "ANN:1.3.2|sound|2.500|2.700|æ",
  "ANN:1.3.3|sound|2.700|2.800|t",
]

test "an imported interview is searched, joined, split and moved" with scenarios {
  with_no_files(() => {
    write_file(
      "grid",
      """
        {grid_header} 4
        "IntervalTier" "ANN - words" 0 3.6 7
          0 1 "" 1 1.4 "the" 1.4 2 "cat" 2 2.4 "" 2.4 2.8 "sat" 2.8 3.3 "" 3.3 3.6 "down"
        "IntervalTier" "ANN - phones" 0 3.6 9
          0 1.4 "" 1.4 1.6 "k" 1.6 1.8 "æ" 1.8 2 "t" 2 2.4 ""
          2.4 2.5 "s" 2.5 2.7 "æ" 2.7 2.8 "t" 2.8 3.6 ""
        "IntervalTier" "ANN - translations" 0 3.6 2 0 3.3 "" 3.3 3.6 "par terre"
        "TextTier" "ANN - unmeasured" 0 3.6 2 1.6 "~" 1.8 "~"
        """,
    )
    prints("talk import grid --pause 0.5", ["ANN|2|4|6|1"])
    prints("talk find æ", ["ANN|cat|~1.600|~1.800|ANN:1.2.2", "ANN|sat|2.500|2.700|ANN:1.3.2"])

    // Neither edit lists "down", since only its address changes. Its translation ends up on the
    // first half.
    prints(
      "talk join ANN:1",
      ["ANN:1|utterance|1.000|3.600|", "ANN:1.t|translation|1.000|3.600|par terre"] + cat_and_sat,
    )
    prints(
      "talk split ANN:1 --before 4",
      ["ANN:1|utterance|1.000|3.300|", "ANN:1.t|translation|1.000|3.300|par terre"]
        + cat_and_sat
        + ["ANN:2|utterance|3.300|3.600|"],
    )

    prints("talk move ANN:1.2 --by 0.1 --alone", [
      "ANN:1.2|word|1.500|2.100|cat",
      "ANN:1.2.1|sound|1.500|~1.700|k",
      "ANN:1.2.2|sound|~1.700|~1.900|æ",
      "ANN:1.2.3|sound|~1.900|2.100|t",
    ])
    stops("talk remove ANN:2", 1, `refused: it would discard ANN:2.1 "down"`)
    prints("talk move ANN:1.1 --start none", [
      "ANN:1|utterance|?|3.300|",
      "ANN:1.t|translation|?|3.300|par terre",
      "ANN:1.1|word|?|1.400|the",
    ])
    stops("talk move ANN:1.1 --end 0", 1, `refused: it would discard ANN:1.1 "the"`)
  })
}

test "a pause with a text is a word, and an export ends at the last annotation" with scenarios {
  with_no_files(() => {
    words = `0 1 "yes" 1 60 "sp" 60 61 "no" 61 600 ""`
    write_file(
      "grid",
      """
        File type = "ooTextFile" Object class = "TextGrid" 0 600 <exists> 1
        "IntervalTier" "ANN - words" 0 600 4 {words}
        """,
    )
    prints("talk import grid", ["ANN|1|3|0|0"])

    exported = run_command("talk export").stdout
    expect exported.contains("\nxmax = 61.000") and not exported.contains("600")
  })
}
