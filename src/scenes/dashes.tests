// Labels that start with a dash, and the --out that one could be taken for.
import io
import server/scenarios { main_host, read_file_bytes, run_command }
import ../main { file_names, prints, stops, with_talk }

test "a label can start with a dash" with scenarios {
  with_talk(() => {
    prints("talk label ANN:2.2 --was down -- -ing", ["ANN:2.2|word|3.500|3.900|-ing"])
    prints("talk label ANN:2.2 up --was=-ing", ["ANN:2.2|word|3.500|3.900|up"])
  })
}

test "the label -o is refused before --, and saved after it" with scenarios {
  with_talk(() => {
    before = read_file_bytes("talk")
    outcome = run_command("talk divide ANN:2.1 gat -o negro")
    expect outcome.exit_code == 2 and outcome.stdout == ""
    expect outcome.stderr.contains("goes after --") and outcome.stderr.contains("named by --out")
    expect file_names() == ["talk"] and read_file_bytes("talk") == before

    prints("talk divide ANN:2.1 --out negro -- gat -o", [
      "ANN:2.1.1|sound|3.000|~3.200|gat", "ANN:2.1.2|sound|~3.200|3.400|-o",
    ])
    expect file_names() == ["negro", "talk"] and read_file_bytes("talk") == before
  })
}

test "a label that starts with -o or -h isn't taken for an option" with scenarios {
  with_talk(() => {
    stops(
      each("talk divide ANN:2.1 gat -os", "talk add BO -hh --start 0 --end 1"),
      2,
      "a label with a dash first goes after --, --was= or --tail=, and a copy is named by --out "
        + "(see --help)",
    )
    expect read_file_bytes("s") is none
    prints("talk divide ANN:2.1 -- gat -os", [
      "ANN:2.1.1|sound|3.000|~3.200|gat", "ANN:2.1.2|sound|~3.200|3.400|-os",
    ])
  })
}

test "divide doesn't take an --out that follows -- for a label" with scenarios {
  operands = each(
    "ANN:2.1 the cat sat -- -s --out copy.tier",
    "ANN:2.1 -- --out=copy.tier -s",
    "ANN:2.1 --out second -- -s --out",
    "ANN:2.1 -- -s -- --out=",
    "-- --out copy.tier ANN:2.1 -s",
  )

  with_talk(() => {
    stops("talk divide {operands}", 2, "--out goes before --, since labels follow it (see --help)")
    expect file_names() == ["talk"]
  })
}

test "other labels that look like --out are saved after --" with scenarios {
  with_talk(() => {
    prints("talk divide ANN:2.1 -- --outer -out", [
      "ANN:2.1.1|sound|3.000|~3.200|--outer", "ANN:2.1.2|sound|~3.200|3.400|-out",
    ])
    prints("talk translate ANN:2 -- --out", ["ANN:2.t|translation|3.000|4.000|--out"])
  })
}

// ## With every edit

// As `with_talk`, but ANN:2.1 has no label, so that it can be removed.
fn with_unlabeled_word(scene: fn()) {
  with_talk(() => {
    prints("talk label ANN:2.1 '' --was sat", ["ANN:2.1|word|3.000|3.400|"])
    scene()
  })
}

// One of each, all of which succeed in `with_unlabeled_word`.
const edit_commands: List<Text> = [
  "speaker CY",
  "add BO um --start 0 --end 1",
  "divide ANN:2.1 s æ t",
  "translate ANN:2 assis",
  "label ANN:2.2 up --was down",
  "remove ANN:2.1",
  "split ANN:2 --at 3.45",
  "join ANN:1",
  "move ANN:1 --end 2.5",
  "move ANN:1 --by 0.5",
  "add BO um --start ANN:1.end --end ANN:2.start",
  "split ANN:2 --at ANN:2.2.start",
  "move ANN:1 --end ANN:2.start",
]

test "with --out, each edit leaves the original and saves the same result" with scenarios {
  command = each(edit_commands)
  with_unlabeled_word(() => {
    before = read_file_bytes("talk")
    outcome = run_command("talk {command} --out second")
    expect outcome.exit_code == 0 and read_file_bytes("talk") == before
    expect run_command("talk {command}") == outcome
    expect read_file_bytes("talk") != before
    expect read_file_bytes("second") == read_file_bytes("talk")
  })
}

test "an edit that names a copy leaves the original, wherever -- and --out are" with scenarios {
  words = each(edit_commands).words().list()
  out = each("--out second", "--out=second")
  with_unlabeled_word(() => {
    before = read_file_bytes("talk")
    for out_at in 0..=words.size {
      for dashes_at in 0..=words.size + 1 {
        var line = words.map(word => Text(word))
        line.insert(out_at, out)
        line.insert(dashes_at, "--")
        outcome = run_command("talk {line.join(" ")}")
        expect read_file_bytes("talk") == before
        expect (outcome.exit_code, file_names()) is (0, ["second", "talk"]) | (2, ["talk"])
        main_host().run_function(() => io.remove("second"))
      }
    }
  })
}

test "no edit takes a dash and a letter for an option, apart from -h" with scenarios {
  command = each(edit_commands)
  with_unlabeled_word(() => {
    before = read_file_bytes("talk")
    for letter in "abcdefgijklmnopqrstuvwxyz".chars {
      for rest in ["", " second"] {
        expect run_command("talk {command} -{letter}{rest}").exit_code == 2
      }
    }

    expect file_names() == ["talk"] and read_file_bytes("talk") == before
    help = run_command("talk {command} --help").stdout
    expect help.contains("--out NEW_FILE") and not help.replace("--out", "").contains("-o")
  })
}

// What follows the dash in a suffix, a gloss or a cut-off word, as positions in `suffix_chars`.
type Suffix = List<SuffixChar> where 1 <= it.size <= 3
type SuffixChar = Int where 0 <= it < 8

const suffix_chars: List<Text> = ["o", "h", "s", "ó", "1", "=", ".", " "]

test "a typed label is saved in the interview, or else the command is refused" (suffix: Suffix)
    with scenarios {
  label = "-" + suffix.map(at => suffix_chars[at]).join("")

  // This one asks for the help.
  if label == "-h" { return }

  command = each(
    "add BO _ --start 0 --end 1",
    "divide ANN:2.1 _",
    "translate ANN:2 _",
    "label ANN:2.2 _ --was down",
  )

  // Other words beside it, which only divide has room for, mustn't take its place.
  words = each("'{label}'", "a '{label}'", "'{label}' a", "a '{label}' b")
  with_talk(() => {
    before = read_file_bytes("talk")
    names = file_names()
    outcome = run_command("talk {command.replace("_", words)}")
    expect file_names() == names
    if outcome.exit_code == 0 {
      expect run_command("talk show").stdout.contains("\t{label}\n")
    } else {
      expect outcome.exit_code == 2 and read_file_bytes("talk") == before
    }
  })
}
