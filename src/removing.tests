import ./adding
import ./samples { ann, cleared, place, refusal, sketch }

test "a removal names the labels that depend on the annotation" {
  track = cleared(ann(), ["1", "1.1", "1.2", "1.2.1", "1.2.3"])
  expect refusal(() => remove(track, place(track, "1")))
    == `it would discard ANN:1.2.2 "æ", ANN:1.t "le chat"`
  expect refusal(() => remove(track, place(track, "2.1"))) == `it would discard ANN:2.1 "sat"`
}

test "a refusal names 50 labels, and counts the rest" {
  (count, ending) = each((50, `"s50"`), (51, `"s50" and 1 more`))
  blank = cleared(ann(), ["2.1"])
  track = adding.divide(blank, place(blank, "2.1"), List.filled_by(count, n => "s{n + 1}"))
  message = refusal(() => remove(track, place(track, "2.1")))
  expect message.starts_with(`it would discard ANN:2.1.1 "s1", `)
  expect message.ends_with("ANN:2.1.50 {ending}")
}

test "a removal takes unlabeled dependents, and the boundaries that only they used" {
  before = cleared(ann(), ["1.2", "1.2.1", "1.2.2", "1.2.3"])
  track = remove(before, place(before, "1.2"))
  expect sketch(track, :word) == "1000 the ?, 3000 sat 3400, 3500 down 3900"
  expect sketch(track, :sound) == ""
  expect track.boundaries == [1000, none, 2000, 3000, 3400, 3500, 3900, 4000]
}

test "removing a translation leaves its utterance" {
  before = cleared(ann(), ["1.t"])
  track = remove(before, place(before, "1.t"))
  expect sketch(track, :translation) == "" and sketch(track, :word) == sketch(ann(), :word)
}
