import ./grid_samples { intervals, points }
import ./sources { Selection }

// Describes the faults of the last tier.
fn faults(grid: [GridTier]) -> List<Text> {
  draft = drafts.gather(grid, sources.select(grid, Selection { speaker: "A" }), "A", 300)
  describe(grid, Draft { ..draft, sources: draft.sources.last_items(1) })
}

test "an annotation that's wrong in itself is named once, with its tier and start" {
  words = [
    (-5, 10, "a"),
    (20, 20, "b\t"),
    (40, 30, "<none>"),
    (50, 60, "d\u{85}"),
    (70, 1 << 32, "e"),
  ]
  expect faults([intervals("Word", words)]) == [
    `tier "Word" at -5e-3: "a" has a time before 0 or after 4294967.295`,
    "tier \"Word\" at 0.020: \"b\t\" has no length",
    `tier "Word" at 0.040: "<none>" has no length`,
    "tier \"Word\" at 0.050: \"d\u{85}\" has control characters",
    `tier "Word" at 0.070: "e" has a time before 0 or after 4294967.295`,
  ]
}

test "a pause is never at fault" {
  expect faults([intervals("words", [(-5, 10, ""), (0, 20, "a"), (20, 20, "")])]).is_empty()
}

test "each annotation in an overlap is named, but not its children" {
  words = intervals("words", [(0, 50, "a"), (10, 20, "b"), (30, 40, "c"), (50, 60, "d")])
  expect faults([words]) == [
    `tier "words" at 0.000: "a" overlaps another`,
    `tier "words" at 0.010: "b" overlaps another`,
    `tier "words" at 0.030: "c" overlaps another`,
  ]

  expect faults([words, intervals("phones", [(15, 45, "x")])]).is_empty()
}

test "a child has to be inside one parent" {
  (parent, child) = each(("utterance", "word"), ("word", "sound"))
  (start, end) = each((5, 15), (15, 25), (25, 31), (30, 35))
  expect faults([
    intervals(parent, [(10, 20, "a"), (20, 30, "b")]),
    intervals(child, [(start, end, "x")]),
  ]) == ["tier \"{child}\" at {times.seconds(start)}: \"x\" isn't inside one {parent}"]
}

test "another speaker's word isn't a parent" {
  expect faults([intervals("B - words", [(0, 9, "a")]), intervals("sounds", [(0, 9, "x")])])
    == [`tier "sounds" at 0.000: "x" isn't inside one word`]
}

test "a translation needs the exact span of an utterance, or of a run of words" {
  parents = intervals(each("utterances", "words"), [(10, 20, "a")])
  expect faults([parents, intervals("translation", [(10, 20, "x")])]).is_empty()
  expect faults([parents, intervals("translation", [(10, each(19, 21), "x")])])
    == [`tier "translation" at 0.010: "x" doesn't have an utterance's exact span`]
}

test "a point's mark is ~ or nothing" {
  marks = points("unmeasured", [(1, "~"), (-2, ""), (3, "check")])
  expect faults([intervals("words", []), marks])
    == [`tier "unmeasured" at 0.003: the mark "check" has to be ~ or nothing`]
}
