import ./samples { ann, cleared, place, refusal }

test "a label is replaced only when it's spelled out" {
  word = place(ann(), "1.2")
  expect relabel(ann(), word, "cap", "cat").at(word).label == "cap"
  expect relabel(ann(), word, "cat", "") == ann()
  expect refusal(() => relabel(ann(), word, each("cap", ""), each("", "Cat")))
    == `it would discard the label of ANN:1.2 "cat" (to correct a label, give the old one with --was)`
}

test "an annotation with no label can be given one, unless another was expected" {
  track = cleared(ann(), ["1.2"])
  expect relabel(track, place(track, "1.2"), "cat", "") == ann()
  expect relabel(track, place(track, "1.2"), "cat", "dog") fails Refusal.not_labeled(_)
}
