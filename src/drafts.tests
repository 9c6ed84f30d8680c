import ./grid_samples { intervals, points }
import ./sources { Selection }

fn draft_of(grid: [GridTier], pause: Int = 300) -> Draft {
  gather(grid, sources.select(grid, Selection { speaker: "A" }), "A", pause)
}

fn sketch(tier: [Interval]) -> Text {
  tier.map(each => "{each.start.rank()} {each.text} {each.end.rank()}").join(", ")
}

fn words() -> GridTier {
  intervals("words", [(0, 100, "a"), (100, 399, ""), (800, 900, " "), (399, 500, "<none>")])
}

test "a draft has its own speaker's annotations in order, and no pauses" {
  draft = draft_of([
    intervals("B - words", [(0, 5, "b")]),
    points("B - unmeasured", [(100, "~")]),
    points("unmeasured", [(500, "")]),
    words(),
  ])

  expect sketch(draft.on(:word)) == "0 a 100, 399 <none> 500, 800   900"
  expect draft.unmeasured.keys() == [Time.at(500)]
}

test "with no utterances, a gap of at least the pause starts the next" {
  grid: List<GridTier> = [words(), intervals(each("utterances", "sounds"), [(0, 900, "")])]
  expect sketch(draft_of(grid).on(:utterance)) == "0 <none> 500, 800 <none> 900"
  expect draft_of(grid, pause: 299).on(:utterance).size == 3
  expect sketch(draft_of(grid, pause: 301).on(:utterance)) == "0 <none> 900"
}

test "a speaker who has an utterance gets no more" {
  draft = draft_of([words(), intervals("utterances", [(0, 100, "a")])])
  expect sketch(draft.on(:utterance)) == "0 a 100"
}
