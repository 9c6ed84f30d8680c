// The points that mark estimates in a TextGrid, as an import uses, reports or refuses them.
import random { Rng }
import server/scenarios { CommandResult, read_file_bytes, run_command, write_file }
import ../grid_samples { intervals, points }
import ../grid_text
import ../grids { GridTier }
import ../interviews
import ../main { file_names, ignored_line, prints, stops, with_no_files, with_talk }

// "the cat sat" as it's exported, with its interval tiers renamed for `code`, and then INT.
fn write_estimates(code: Str, marked: [Int]) {
  words = [(1000, 1600, "the"), (1600, 2200, "cat"), (2200, 2800, "sat")]
  grid: List<GridTier> = [
    intervals("{code} - utterances", [(1000, 2800, "the cat sat")]),
    intervals("{code} - words", words),
    points("ANN - unmeasured", marked.map(time => (time, "~"))),
    intervals("INT - utterances", [(200, 900, "so tell me")]),
    points("INT - unmeasured", [(200, "~")]),
  ]

  write_file("grid", grid_text.encode(grid, 2800))
}

const stranded: Text = "it has points, but none of ANN's interval tiers is imported, so check its "
  + "code (to leave out a speaker, skip all of their tiers)"

test "points that were overlooked when their speaker was renamed are refused" with scenarios {
  with_talk(() => {
    write_estimates("ANNA", [1600, 2200])
    stops("fresh import grid", 1, "refused: tier \"ANN - unmeasured\": {stranded}")
    expect file_names() == ["grid", "talk"]

    write_estimates("ANNA", [])
    prints("fresh import grid", ["ANNA|1|3|0|0", "ANN|0|0|0|0", "INT|1|0|0|0"])
  })
}

test "points are skipped only along with their speaker's interval tiers" with scenarios {
  (marks, others) = ("--skip 'ANN - unmeasured'", "--skip 'ANN - words' --skip 'ANN - utterances'")
  with_talk(() => {
    write_estimates("ANN", [1600, 2200])
    stops(
      "fresh import grid {marks} {each("", "--skip 'ANN - words'")}",
      1,
      `refused: tier "ANN - unmeasured": skipping its points would save ANN's estimates as `
        + "measured, so import it, or skip all of ANN's tiers",
    )
    stops("fresh import grid {others}", 1, "refused: tier \"ANN - unmeasured\": {stranded}")
    expect file_names() == ["grid", "talk"]
    prints("fresh import grid {marks} {others}", ["INT|1|0|0|0"])

    write_estimates("ANN", [])
    prints("second import grid {marks}", ["ANN|1|3|0|0", "INT|1|0|0|0"])
  })
}

test "a point that's off its boundary is reported, and the boundary is measured" with scenarios {
  with_talk(() => {
    write_estimates("ANN", [1602, 2200])
    expect run_command("fresh import grid") == CommandResult {
      stdout: "ANN\t1\t3\t0\t0\nINT\t1\t0\t0\t0\n",
      stderr: ignored_line("ANN - unmeasured", 1602),
    }

    prints("fresh show ANN:1.2", ["ANN:1.2|word|1.600|~2.200|cat"])
    stops("talk import grid", 3, "talk: it already exists")
  })
}

test "up to 50 ignored points are reported, and the rest are counted" with scenarios {
  count = each(50, 51, 60)
  with_talk(() => {
    write_estimates("ANN", List.filled_by(count, at => 2503 + at) + [1600])
    lines = List.filled_by(50, at => ignored_line("ANN - unmeasured", 2503 + at)).join("")
    more = if count > 50 { "tiers: warning: and {count - 50} more\n" } else { "" }
    outcome = run_command("fresh import grid")
    expect outcome.exit_code == 0 and outcome.stderr == lines + more
  })
}

test "an imported interview's unmeasured edges stop the same edits" with scenarios {
  with_talk(() => {
    write_estimates("ANN", [1600, 2200, 2503])
    expect run_command("fresh import grid").stderr == ignored_line("ANN - unmeasured", 2503)
    write_file("talk", read_file_bytes("fresh") else panic("it was made"))
    prints("talk show INT:1", ["INT:1|utterance|?|0.900|so tell me"])
    stops(
      "talk split INT:1 --at 0 --tail 'tell me'",
      1,
      `refused: the split wouldn't be between the start and the end of INT:1 "so tell me"`,
    )
    stops("talk add ANN:1 um --start 1 --end 1.001", 1, `refused: it would overlap ANN:1.1 "the"`)
  })
}

// Some of a speaker's three tiers, whose names start with `prefix`, with times that often meet.
fn any_tiers(edit rng: Rng, prefix: Str) -> List<GridTier> {
  start = 1 + rng.below(2)
  marked = List.filled_by(rng.below(4), _ => (rng.below(8) - 1, ["~", ""][rng.below(2)]))
  all: List<GridTier> = [
    intervals("{prefix}utterances", [(rng.below(2), 5, "u"), (5, 6, "")]),
    intervals("{prefix}words", [(start, 3, ["w", "<none>", ""][rng.below(3)])]),
    points("{prefix}{["unmeasured", "Unmeasured"][rng.below(2)]}", marked),
  ]

  all.filter(_ => rng.below(5) > 0)
}

fn owner_of(tier: GridTier) -> Str {
  if tier.name.starts_with("A - ") { "A" } else { "B" }
}

test "each point of an imported speaker is used, reported or refused" (seed: u64) with scenarios {
  var rng = random.new(seed)
  var grid = any_tiers(edit rng, "A - ") + any_tiers(edit rng, ["B - ", ""][rng.below(2)])
  rng.shuffle(edit grid)
  skipped = grid.filter(_ => rng.below(6) == 0).map(tier => tier.name)
  imported = grid.filter(tier => tier.items is :intervals(_) and not skipped.has(tier.name))

  var refused_tiers = List<Text>(), warnings = List<Text>(), used = Set<(Text, Int)>()
  for tier in grid.filter(tier => not tier.points().is_empty()) {
    own = imported.filter(other => owner_of(other) == owner_of(tier))
    if skipped.has(tier.name) != own.is_empty() { refused_tiers.push(tier.name) }
    if skipped.has(tier.name) { continue }

    spans = own.flat_map(other => other.intervals().filter(span => span.text != ""))
    for point in tier.points() {
      if spans.any(span => point.time == span.start or point.time == span.end) {
        used.add((owner_of(tier), point.time.rank()))
      } else {
        warnings.push("tiers: warning: tier \"{tier.name}\" at {point.time}")
      }
    }
  }

  with_no_files(() => {
    write_file("grid", grid_text.encode(grid, 6))
    skips = skipped.map(name => "--skip '{name}'").join(" ")
    outcome = run_command("fresh import grid --speaker B {skips}")
    heads = outcome.stderr.lines().map(line => Text(line.cut_last(':').0)).sorted()
    if not refused_tiers.is_empty() {
      expect outcome.exit_code == 1 and file_names() == ["grid"]
      expect heads == refused_tiers.map(name => "tiers: refused: tier \"{name}\"").sorted()
      return
    }

    expect outcome.exit_code == 0 and heads == warnings.sorted()
    saved = interviews.decode(read_file_bytes("fresh") else panic("it was made"))
    expect saved.tracks.sum(track => track.boundaries.count(time => time is none)) == used.size
  })
}
