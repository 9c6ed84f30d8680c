// No edit squeezes an annotation against 0 or the latest time.
import server/scenarios { run_command, write_file }
import ../main { prints, stops, with_cat, with_talk }
import ../samples { span }
import ../tracks

const latest = "4294967.295"
const cat_is_lost = `refused: it would discard ANN:1 "the cat sat"`

const cut_is_outside =
  `refused: the split wouldn't be between the start and the end of ANN:1 "the cat sat"`

test "nothing is squeezed against 0, whether or not its start is measured" with scenarios {
  start = each("none", "0")
  with_cat(["move ANN:1 --start {start}"], () => {
    stops("talk split ANN:1 --at 0 --tail 'cat sat'", 1, cut_is_outside)
    stops("talk move ANN:1 --end 0", 1, cat_is_lost)
    if start == "none" { stops("talk move ANN:1 --by -2.8", 1, cat_is_lost) }

    expect run_command("talk divide ANN:1 the '' sat").exit_code == 0
    stops("talk split ANN:1 --at 0", 1, cut_is_outside)
    stops("talk move ANN:1.{each(2, 3)} --start 0", 1, `refused: it would discard ANN:1.1 "the"`)
    expect run_command("talk move ANN:1.2 --start 0.001").exit_code == 0
  })
}

test "nothing is squeezed against the latest time either" with scenarios {
  with_cat(["move ANN:1 --end {each("none", latest)}"], () => {
    stops("talk split ANN:1 --at {latest}", 1, cut_is_outside)
    stops("talk move ANN:1 --start {latest}", 1, cat_is_lost)

    expect run_command("talk divide ANN:1 the cat ''").exit_code == 0
    stops(
      "talk move ANN:1.2 --end {latest}",
      1,
      "refused: it would leave no room for ANN:1.3 (no label)",
    )
    expect run_command("talk move ANN:1.2 --end 4294967.294").exit_code == 0
  })
}

test "an add or a split at a part doesn't squeeze an annotation against a limit" with scenarios {
  with_cat(["move ANN:1 --start none --end none", "divide ANN:1 the cat sat"], () => {
    stops(
      "talk add ANN:1.3 s --start 0 --end 1",
      1,
      `refused: it would leave no room for ANN:1.1 "the", ANN:1.2 "cat"`,
    )
    stops(
      "talk add ANN:1.2 t --start 1 --end {latest}",
      1,
      `refused: it would leave no room for ANN:1.3 "sat"`,
    )
    expect run_command("talk move ANN:1.1 --start 0 --alone").exit_code == 0
    stops("talk split ANN:1 --before 1", 1, cut_is_outside)
  })
}

test "a file that's already squeezed opens, and is mended one edge at a time" with scenarios {
  squeezed = tracks.Track {
    speaker: "A",
    boundaries: [none, 0, u32.max_value(), none],
    tiers: [[span(0, 1, "a"), span(1, 2, "b"), span(2, 3, "c")], [], [], []],
  }

  with_talk(() => {
    write_file("talk", samples.file_of([squeezed]))
    prints("talk label A:1 the --was a", ["A:1|utterance|?|0.000|the"])
    stops(
      each("talk divide A:1 x", "talk translate A:1 x"),
      1,
      `refused: A:1 "the" has no length, so move its edge first`,
    )
    for line in ["A:1 --end 1", "A:1 --start 0", "A:3 --start 2", "A:3 --end 3"] {
      expect run_command("talk move {line}").exit_code == 0
    }

    expect run_command("talk export").exit_code == 0
  })
}
