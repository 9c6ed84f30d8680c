import random { Rng }
import ./grid_samples { intervals, points, problems }
import ./samples { ann, span }

fn exported(all_tracks: [Track]) -> Text {
  grid_of(interviews.decode(samples.file_of(all_tracks)) catch _ { panic("the tracks are valid") })
}

fn utterances(speaker: Str, boundaries: [Millis?], all: [Annotation]) -> Track {
  Track { speaker, boundaries, tiers: [all, [], [], []] }
}

test "each speaker has five tiers, which run to the latest time of anyone" {
  early = utterances("BO", [0, 5], [span(0, 1, "")])
  grid = grid_text.decode(exported([Track { speaker: "-" }, ann(), early]))
  expect grid.size == 15
  expect grid[3] == intervals("- - translations", [(0, 4000, "")])
  expect grid[4] == points("- - unmeasured", [])
  expect grid[9] == points("ANN - unmeasured", [(1300, "~"), (1800, "~")])
  expect grid[10] == intervals("BO - utterances", [(0, 5, "<none>"), (5, 4000, "")])
}

test "an interview with no annotations is refused" {
  all_tracks = List.filled(each(0, 1), Track { speaker: "A" })
  expect problems(() => exported(all_tracks)) == ["the interview has no annotations"]
}

test "a boundary with no estimate, or with another's time, is refused" {
  two = [span(0, 1, "a"), span(2, 3, "")]
  expect problems(() => exported([ann(), utterances("B", [none, 1, 2, none], two)])) == [
    `B:1 "a": its start has no estimate, so measure it with move --start`,
    "B:2 (no label): its end has no estimate, so measure it with move --end",
  ]

  expect problems(() => exported([utterances("B", [0, 5, none, 6], two)]))
    == ["B:2 (no label): the estimate for its start is the same time as the boundary before it"]
}

test "a label that wouldn't come back is refused" {
  var track = ann()
  track.on(:sound)[1].label = "<none>"
  track.on(:translation)[0].label = "a\tb"
  expect problems(() => exported([track])) == [
    `ANN:1.2.2 "<none>": that label would be imported as no label`,
    "ANN:1.t \"a\tb\": its label has control characters",
  ]
}

// ## There and back

const odd_labels: List<Text> = ["", " ", "a", `"`, `""x"`, "e\u{301}", " <none>", "~", "\u{feff}𝄞"]

// Adds an annotation from the last boundary on, with any parts and pauses inside it.
fn grow(edit rng: Rng, edit track: Track, tier: Tier) {
  start = track.boundaries.size - 1
  if tier.parts() is some(parts) {
    for _ in 0..rng.below(3) {
      if rng.below(3) == 0 { track.boundaries.push(none) }
      grow(edit rng, edit track, parts)
    }
  }

  if start == track.boundaries.size - 1 or rng.below(3) == 0 { track.boundaries.push(none) }
  added = span(start, track.boundaries.size - 1, odd_labels[rng.below(odd_labels.size)])
  if tier == :utterance and rng.below(2) == 0 { track.on(:translation).push(added) }
  track.on(tier).push(added)
}

// Each boundary has a millisecond to itself, and often no more, so nothing stops an export.
fn any_track(edit rng: Rng, speaker: Str) -> Track {
  var track = Track { speaker }
  for done in 0..1 + rng.below(3) {
    if done == 0 or rng.below(2) == 0 { track.boundaries.push(none) }
    grow(edit rng, edit track, :utterance)
  }

  var time = [0, 999, 4_294_900_000][rng.below(3)]
  for at in 0..track.boundaries.size {
    is_outermost = at == 0 or at == track.boundaries.size - 1
    if is_outermost or rng.below(2) == 0 { track.boundaries[at] = u32(time) }
    time += [1, 1, 2, 400][rng.below(4)]
  }

  track
}

test "importing an export gives the same file" (seed: u64) {
  var rng = random.new(seed)
  all_tracks = [any_track(edit rng, "Å-"), Track { speaker: "words" }, any_track(edit rng, "B")]
  grid = grid_text.decode(exported(all_tracks))
  imported = importing.interview_of(grid, Selection {}, 300)
  expect imported.interview.encode() == samples.file_of(all_tracks) and imported.warnings.is_empty()
}
