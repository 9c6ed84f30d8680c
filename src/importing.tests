// Random grids, compared with a plain model that's written from the rules of an import.
import random { Rng }
import ./grid_samples { intervals, points, problems }
import ./samples

data Item { tier: Tier, start: Int, end: Int, text: Text }

// ## The model

fn with_utterances(items: [Item], pause: Int) -> List<Item> {
  var all = copy items
  if items.any(item => item.tier == :utterance) { return all }

  words = items.filter(item => item.tier == :word)
  firsts = words.filter(
    word => words.all(other => other.start >= word.start or word.start - other.end >= pause)
  )
  for first in firsts {
    next = firsts.map(each => each.start).filter(start => start > first.start).min() else 999
    end = words.filter(word => word.start < next).map(word => word.end).max() else first.end
    all.push(Item { tier: :utterance, start: first.start, end, text: "<none>" })
  }

  all
}

fn fits(item: Item, all: [Item]) -> Bool {
  has_parent = item.tier == :utterance or all.any(other => match (item.tier, other.tier) {
    (:word, :utterance) | (:sound, :word) => other.start <= item.start and item.end <= other.end
    (:translation, :utterance) => other.start == item.start and item.end == other.end
    else => false
  })

  // It shares time with itself, unless it has no length.
  sharing = all.count(
    other => other.tier == item.tier and max(other.start, item.start) < min(other.end, item.end)
  )
  has_parent and sharing == 1 and item.start >= 0 and not item.text.contains("\t")
}

fn modeled_track(all: [Item], unmeasured: [Int]) -> Track {
  var edges = List<Int>(), track = Track { speaker: "A" }
  for time in 0..99 {
    if not all.any(item => item.start == time or item.end == time) { continue }
    edges.push(time)
    track.boundaries.push(if unmeasured.has(time) { none } else { u32(time) })
  }

  for item in all.sorted_by(item => item.start) {
    track.on(item.tier).push(Annotation {
      start: edges.count(time => time < item.start),
      end: edges.count(time => time < item.end),
      label: if item.text == "<none>" { "" } else { item.text },
    })
  }

  track
}

// ## The grids

// Returns annotations that nest, with pauses, until up to two of them are disturbed.
fn any_items(edit rng: Rng) -> List<Item> {
  var items = List<Item>()
  for (tier, length) in [
    (Tier.utterance, 12),
    (Tier.word, 3),
    (Tier.sound, 1),
    (Tier.translation, 12),
  ] {
    for start in 0..36 by length {
      item = Item {
        tier,
        start,
        end: start + length,
        text: ["<none>", " ", "n{start}"][rng.below(3)],
      }

      if rng.below(4) > 0 and fits(item, items + [item]) { items.push(item) }
    }
  }

  if rng.below(2) == 0 {
    keeps_translations = rng.below(4) == 0
    items.retain(
      item => item.tier != :utterance and (item.tier != :translation or keeps_translations)
    )
  }

  rng.shuffle(edit items)
  for at in 0..min(rng.below(3), items.size) {
    items[at].start += rng.below(3) - 1
    items[at].end += rng.below(3) - 1
    if rng.below(9) == 0 { items[at].text.add("\t") }
  }

  items
}

test "the same grids are imported and refused as in the model" (seed: u64) {
  var rng = random.new(seed)
  for _ in 0..20 {
    items = any_items(edit rng)
    unmeasured = List.filled_by(rng.below(20), _ => rng.below(40) - 2)
    pause = 1 + rng.below(7)
    var grid = Tier.all.map(tier => {
      own = items.filter(item => item.tier == tier)
      intervals("A - {tier.name}", own.map(item => (item.start, item.end, item.text[..])))
    })

    grid.push(points("A - unmeasured", unmeasured.map(time => (time, "~"))))
    rng.shuffle(edit grid)

    all = with_utterances(items, pause)
    wrong = items.filter(item => not fits(item, all))
    lines = problems(() => interview_of(grid, Selection {}, pause))
    expect lines.size == wrong.size
    for item in wrong {
      start = if item.start < 0 { "{item.start}e-3" } else { times.seconds(item.start) }
      expect lines.any(line => line.contains("{item.tier.name}\" at {start}: \"{item.text}\""))
    }

    if wrong.is_empty() {
      expect interview_of(grid, Selection {}, pause).interview.tracks
        == [modeled_track(all, unmeasured)]
    }
  }
}

test "speakers come in the order of their first tiers that aren't skipped" {
  grid: List<GridTier> = [
    intervals("A - notes", []),
    points("C - unmeasured", []),
    intervals("B - sounds", [(0, 5, "b")]),
    intervals("A - words", []),
    intervals("B - words", [(0, 5, "b")]),
  ]

  found = interview_of(grid, Selection { skip: ["A - notes"] }, 300).interview
  expect found.tracks.map(track => track.speaker) == ["C", "B", "A"]
  expect samples.sketch(found.tracks[1], :sound) == "0 b 5"
  expect interview_of([], Selection { speaker: "A" }, 300).interview.tracks.is_empty()
}
