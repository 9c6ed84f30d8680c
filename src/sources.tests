import random { Rng }
import ./grid_samples { intervals, points, problems }

fn named(names: [Str]) -> List<GridTier> { names.map(name => intervals(name, [])) }

test "a kind may have any case, and an interval tier's may have an s" {
  (name, kind) = each(
    ("utterance", Tier.utterance),
    ("Word", Tier.word),
    ("SOUND", Tier.sound),
    ("phone", Tier.sound),
    ("translation", Tier.translation),
  )

  (prefix, speaker) = each(("", "BO"), ("Åsa - ", "Åsa"), ("- - ", "-"), ("words - ", "words"))
  tier = intervals("{prefix}{name}{each("", "s", "S")}", [])
  expect meaning_of(tier, "BO") == :usable(Role { speaker, kind: :intervals(kind) })
  expect meaning_of(points("{prefix}Unmeasured", []), "BO")
    == :usable(Role { speaker, kind: :points })
}

test "any other tier is refused by name" {
  tier = each(
    named(["style", "", "A - wordss", "A-words", "A - words ", "A - B - words", "A - unmeasured"])
      + named([" - words", "A B - words"])
      + [points("A - words", []), points("A - unmeasureds", [])]
  )

  [line] = problems(() => select([tier], Selection { speaker: "BO" })) else panic("there's one")
  expect line.starts_with("tier \"{tier.name}\": ")
}

test "a refusal says what's wrong with each tier" {
  grid = named(["words", "A - sounds", "A - Phone", "A B - words", "A - style"])
  advice = "so rename it or leave it out with --skip"
  expect problems(() => select(grid, Selection { skip: ["style"] })) == [
    `there's no tier "style" to skip`,
    `tier "words": it has no speaker, so give one with --speaker`,
    "tier \"A - Phone\": A already has a tier of that kind, {advice}",
    `tier "A B - words": "A B" can't be a speaker's code, which has only letters, digits, _ and -`,
    "tier \"A - style\": intervals have to be utterances, words, sounds or translations, {advice}",
  ]
}

test "a tier isn't said to be skippable if that would lose words or points" {
  grid: List<GridTier> = [
    points("A - words", []),
    intervals("A - words", []),
    points("A - unmeasured", []),
    points("A - Unmeasured", [(1, "~")]),
  ]

  expect problems(() => select(grid, Selection {})) == [
    `tier "A - words": the only kind of point tier is unmeasured, `
      + "and skipping this name leaves out every tier that has it, so one has to be renamed first",
    `tier "A - Unmeasured": A already has a tier of that kind, `
      + "so move this one's points there, and remove it",
  ]
}

test "a tier with no code counts among its speaker's" {
  grid =
    each(named(["words", "A - words"]), [points("A - unmeasured", []), points("unmeasured", [])])

  expect select(grid, Selection { speaker: "A" }) fails
  expect select(grid, Selection { speaker: "a" }).size == 2
}

test "--skip leaves out every tier of exactly that name" {
  grid = named(["notes", "A - words", "notes", "A - Words"])
  expect select(grid, Selection { skip: ["notes", "A - words", "notes"] })
    == [Source { role: Role { speaker: "A", kind: :intervals(:word) }, at: 3 }]
}

const tier_names: List<Text> = ["A - words", "A - Words", "A - unmeasured", "unmeasured", "notes"]

fn any_tier(edit rng: Rng) -> GridTier {
  name = tier_names[rng.below(tier_names.size)]
  if name.ends_with("unmeasured") == (rng.below(5) == 0) { return intervals(name, []) }
  points(name, List.filled(rng.below(2), (1, "~")))
}

test "a refusal only advises a --skip that's allowed, and loses no tier of use" (seed: u64) {
  var rng = random.new(seed)
  for _ in 0..20 {
    grid = List.filled_by(2 + rng.below(4), _ => any_tier(edit rng))
    lines = problems(() => select(grid, Selection { speaker: "A" }))
    for name in tier_names {
      head = "tier \"{name}\": "
      if not lines.any(line => line.starts_with(head) and line.contains("--skip")) { continue }

      lost = grid.filter(tier => tier.name == name)
      expect lost.size == 1 or lost.all(tier => meaning_of(tier, "A") is not :usable(_))

      after = problems(() => select(grid, Selection { speaker: "A", skip: [name] }))
      expect not after.any(line => line.starts_with(head))
    }
  }
}
