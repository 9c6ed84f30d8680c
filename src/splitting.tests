import ./samples { ann, place, refusal, sketch }

fn split_ann(path: Str, cut: Cut, tail: Str = "") -> Track {
  split(ann(), place(ann(), path), cut, tail)
}

test "a split in a pause adds a measured boundary, and each half keeps its words" {
  track = split_ann("2", :at(3450), "down")
  expect sketch(track, :utterance) == "1000 the cat 2000, 3000 sat 3450, 3450 down 4000"
  expect sketch(track, :word) == sketch(ann(), :word)
  expect track.at(place(track, "3.1")).label == "down"
}

test "a split at an unmeasured word leaves it unmeasured, and the translation on the first half" {
  track = split_ann("1", :before_part(2), "cat")
  expect sketch(track, :utterance) == "1000 the ?, ? cat 2000, 3000 sat down 4000"
  expect sketch(track, :translation) == "1000 le chat ?"
  expect track.boundaries == ann().boundaries
}

test "a split at a sound's measured time shares its boundary" {
  track = split_ann("1.2", :at(1600))
  expect sketch(track, :word).starts_with("1000 the ?, ? cat 1600, 1600  2000, ")
  expect track.boundaries == ann().boundaries
}

test "an annotation with no parts can be split anywhere, with a time or without" {
  expect sketch(split_ann("1.2.2", :unmeasured), :sound) == "? k 1600, 1600 æ ?, ?  ?, ? t 2000"
  expect sketch(split_ann("1.2.2", :at(1999), "æ"), :sound)
    == "? k 1600, 1600  1999, 1999 æ ?, ? t 2000"
}

test "a labeled child isn't cut through, but an unlabeled one is" {
  expect refusal(() => split_ann("2", :at(3200)))
    == `it would cut through ANN:2.1 "sat", so split that first`

  var blank = ann()
  blank.on(:word)[2].label = ""
  track = split(blank, place(blank, "2"), :at(3200), "")
  expect sketch(track, :word).ends_with("3000  3200, 3200  3400, 3500 down 3900")
}

test "an estimate doesn't decide which side of a split a child goes, even when it's hit exactly" {
  expect split_ann("1", :at(each(1001, 1300, 1599))) fails Refusal.order_unknown(_, _, _)
  expect split_ann("1", :unmeasured) fails Refusal.cut_unplaced(_)
}

test "each half has to have some length" {
  expect split_ann("2", :at(each(0, 2000, 2500, 3000, 4000, 4001))) fails Refusal.cut_outside(_)
  expect split_ann("2", :before_part(1)) fails Refusal.cut_outside(_)
  expect split_ann("2", :before_part(each(0, 3))) fails Refusal.no_such_part(_, _)
}

test "the tail has to be the end of the label, and a translation isn't split" {
  expect split_ann("2", :at(3450), each("sat", "up")) fails Refusal.not_the_tail(_)
  expect split_ann("1.t", :at(1600)) fails Refusal.follows_utterance
}
