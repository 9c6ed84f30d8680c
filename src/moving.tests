import ./samples { ann, place, refusal, sketch, span }

fn move_start(path: Str, time: Millis, is_alone: Bool = false) -> Track {
  move_edges(ann(), place(ann(), path), :goes_to(time), :stays, is_alone)
}

fn move_end(path: Str, time: Millis, is_alone: Bool = false) -> Track {
  move_edges(ann(), place(ann(), path), :stays, :goes_to(time), is_alone)
}

fn shift_ann(path: Str, offset: Int, is_alone: Bool = false) -> Track {
  shift(ann(), place(ann(), path), offset, is_alone)
}

test "every tier that shares a boundary follows it" {
  track = move_end(each("1", "1.2", "1.2.3"), 2200)
  expect track
    == Track { ..ann(), boundaries: [1000, none, 1600, none, 2200, 3000, 3400, 3500, 3900, 4000] }
}

test "a boundary can gain a time, and lose it again" {
  track = move_start("1.2", 1100)
  expect sketch(track, :sound) == "1100 k 1600, 1600 æ ?, ? t 2000"
  expect move_edges(track, place(track, "1.1"), :stays, :loses_its_time, false) == ann()
}

test "closing a pause shares the boundary, and a move alone opens it again" {
  track = move_end("2.1", 3500)
  expect sketch(track, :word).ends_with("3000 sat 3500, 3500 down 3900")
  expect track.boundaries.size == ann().boundaries.size - 1
  expect move_edges(track, place(track, "2.1"), :stays, :goes_to(3400), true) == ann()
}

test "a move alone takes the annotation's sounds, and leaves its neighbor and its parent" {
  track = move_edges(ann(), place(ann(), "1.2"), :goes_to(1500), :goes_to(1900), true)
  expect sketch(track, :utterance) == sketch(ann(), :utterance)
  expect sketch(track, :word).starts_with("1000 the ?, 1500 cat 1900, ")
  expect sketch(track, :sound) == "1500 k 1600, 1600 æ ?, ? t 1900"
}

test "a shift moves the measured times, and doesn't measure the others" {
  expect shift_ann("1", -1000).boundaries
    == [0, none, 600, none, 1000, 3000, 3400, 3500, 3900, 4000]
  expect sketch(shift_ann("2.1", 50), :utterance).ends_with("3050 sat down 4000")
  expect sketch(shift_ann("2.1", 50, true), :utterance).ends_with("3000 sat down 4000")
  expect shift_ann("1.2", 0, true) == ann()
}

test "a shift needs a measured time, and keeps it in range" {
  track = move_edges(ann(), place(ann(), "1"), :loses_its_time, :stays, false)
  expect shift(track, place(track, "1.1"), 5, false) fails Refusal.nothing_measured(_)
  expect shift_ann("1", each(-1001, 4_294_967_295, Int.max_value())) fails Refusal.out_of_range
}

test "a move names the labels that it would squeeze out" {
  expect refusal(() => move_end("1", 1600)) == `it would discard ANN:1.2.2 "æ", ANN:1.2.3 "t"`
  expect refusal(() => move_start("1", 1700)) == `it would discard ANN:1.1 "the", ANN:1.2.1 "k"`
  expect refusal(() => move_end("1", 3900)) == `it would discard ANN:2.1 "sat", ANN:2.2 "down"`
}

test "a move of both edges names the labels at each, whatever else is in the way" {
  var track = ann()
  first = place(track, "1")
  expect refusal(() => move_edges(track, first, :goes_to(1600), :goes_to(3400), false))
    == `it would discard ANN:1.1 "the", ANN:2.1 "sat", ANN:1.2.1 "k"`
  expect refusal(() => move_edges(track, place(track, "2"), :goes_to(1999), :goes_to(3500), false))
    == `it would discard ANN:2.2 "down"`

  track.on(:word)[2].label = ""
  expect refusal(() => move_edges(track, place(track, "2"), :goes_to(3400), :goes_to(3500), false))
    == `it would discard ANN:2.2 "down"`
}

test "a move doesn't squeeze out an unlabeled annotation either" {
  track = Track { speaker: "A", boundaries: [0, 10], tiers: [[span(0, 1, "")], [], [], []] }
  expect refusal(() => move_edges(track, place(track, "1"), :goes_to(10), :stays, false))
    == "it would leave no room for A:1 (no label)"
}

test "a move can't make an overlap, or leave a child outside its parent" {
  expect refusal(() => move_end("1", 3001)) == `ANN:1 "the cat" would overlap ANN:2 "sat down"`
  expect refusal(() => move_start("2.2", 3399)) == `ANN:2.1 "sat" would overlap ANN:2.2 "down"`
  expect refusal(() => move_end("2", 3899)) == `ANN:2.2 "down" wouldn't be inside ANN:2 "sat down"`
  expect refusal(() => move_start("2.1", 2999, true))
    == `ANN:2.1 "sat" wouldn't be inside ANN:2 "sat down"`
}

test "a start that closes a pause doesn't confuse the refusal of the end" {
  expect refusal(
    () => move_edges(ann(), place(ann(), "2.2"), :goes_to(3400), :goes_to(4001), false)
  ) == `ANN:2.2 "down" wouldn't be inside ANN:2 "sat down"`
}

test "a translation isn't moved, and an end comes after its start" {
  expect move_end("1.t", 2100) fails Refusal.follows_utterance
  expect shift_ann("1.t", 1) fails Refusal.follows_utterance
  expect move_edges(
    ann(),
    place(ann(), "2"),
    :goes_to(5),
    :goes_to(5),
    false,
  ) fails Refusal.ends_too_soon
}
