import ./samples { ann, place, refusal, sketch, span }

fn add_in(track: Track, parent: Str, start: Millis, end: Millis) -> Track {
  add(track, if parent.is_empty() { none } else { place(track, parent) }, start, end, "new")
}

test "an utterance goes before, between or after the others" {
  track = add_in(add_in(add_in(ann(), "", 0, 500), "", 2100, 2900), "", 5000, 6000)
  expect sketch(track, :utterance)
    == "0 new 500, 1000 the cat 2000, 2100 new 2900, 3000 sat down 4000, 5000 new 6000"
  expect sketch(track, :sound) == sketch(ann(), :sound)
}

test "annotations that touch share a boundary" {
  track = add_in(ann(), "2", 3400, 3500)
  expect sketch(track, :word).ends_with("3000 sat 3400, 3400 new 3500, 3500 down 3900")
  expect track.boundaries == ann().boundaries
}

test "a measured sound can go in a word whose end isn't measured" {
  expect sketch(add_in(ann(), "1.1", 1000, 1500), :sound).starts_with("1000 new 1500, ? k 1600")
}

test "an overlap is refused, even by a millisecond" {
  expect refusal(() => add_in(ann(), "", 1999, 2500)) == `it would overlap ANN:1 "the cat"`
  expect refusal(() => add_in(ann(), "", 2000, each(3001, 9000)))
    == `it would overlap ANN:2 "sat down"`
}

test "a child can't reach outside its parent" {
  (start, end) = each((2500, 3000), (3900, 4001), (4000, 4100))
  expect refusal(() => add_in(ann(), "2", u32(start), u32(end)))
    == `it wouldn't be inside ANN:2 "sat down"`
}

test "room is left for an annotation whose times aren't measured" {
  expect refusal(() => add_in(ann(), "1.1", 1100, 1600)) == `it wouldn't be inside ANN:1.1 "the"`

  track = Track { speaker: "A", boundaries: [1000, none], tiers: [[span(0, 1, "um")], [], [], []] }
  expect refusal(() => add_in(track, "", 1000, 2000)) == `it would overlap A:1 "um"`
}

fn between_pauses() -> Track {
  Track {
    speaker: "A",
    boundaries: [0, none, none, 9000],
    tiers: [[span(0, 3, "")], [span(1, 2, "um")], [], []],
  }
}

test "an estimate doesn't choose between two pauses" {
  expect refusal(() => add_in(between_pauses(), "1", 1, 2))
    == `it isn't known whether 0.001 is before or after the start of A:1.1 "um", `
      + "so measure that first with move --start"
}

test "a measured boundary that the new annotation touches does choose" {
  track = between_pauses()
  expect sketch(add_in(track, "1", 0, 100), :word) == "0 new 100, ? um ?"
  expect sketch(add_in(track, "1", 8000, 9000), :word) == "? um ?, 8000 new 9000"
  expect refusal(() => add_in(track, "1", 0, 9000)) == `it would overlap A:1.1 "um"`
  expect refusal(() => add_in(track, "1", 8000, 9001)) == `it wouldn't be inside A:1 (no label)`
}

test "an empty span, or one inside a sound, is refused" {
  expect add_in(ann(), "", 5000, each(5000, 4999)) fails Refusal.ends_too_soon
  expect add_in(ann(), "1.2.3", 1900, 1950) fails Refusal.no_parts(:sound)
}

test "parts share their parent's edges, and have only an order between them" {
  track = divide(ann(), place(ann(), "2.1"), ["s", "æ", "t"])
  expect sketch(track, :sound).ends_with("? t 2000, 3000 s ?, ? æ ?, ? t 3400")
  expect sketch(track, :word) == sketch(ann(), :word)
}

test "one part needs no new boundary" {
  track = divide(ann(), place(ann(), "1.1"), ["ə"])
  expect sketch(track, :sound).starts_with("1000 ə ?, ? k 1600")
  expect track.boundaries == ann().boundaries
}

test "a parent that has parts isn't divided again" {
  expect refusal(() => divide(ann(), place(ann(), "1.2"), ["x"]))
    == `it would overlap ANN:1.2.1 "k"`
  expect divide(ann(), place(ann(), "1.t"), ["x"]) fails Refusal.no_parts(:translation)
}

test "an utterance takes one translation" {
  track = translate(ann(), place(ann(), "2"), "s'assit")
  expect sketch(track, :translation) == "1000 le chat 2000, 3000 s'assit 4000"
  expect refusal(() => translate(ann(), place(ann(), "1"), "x")).contains(`ANN:1.t "le chat"`)
  expect translate(ann(), place(ann(), "1.1"), "x") fails Refusal.not_an_utterance
}
