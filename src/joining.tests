import ./adding
import ./samples { ann, place, sketch }

fn join_at(track: Track, path: Str) -> Track { join(track, place(track, path)) }

test "joined utterances keep their words, and a translation stretches over both" {
  track = join_at(ann(), "1")
  expect sketch(track, :utterance) == "1000 the cat sat down 4000"
  expect sketch(track, :translation) == "1000 le chat 4000"
  expect sketch(track, :word) == sketch(ann(), :word)
}

test "two translations are joined too, and a second alone is kept" {
  var track = adding.translate(ann(), place(ann(), "2"), "s'assit")
  expect sketch(join_at(track, "1"), :translation) == "1000 le chat s'assit 4000"
  _ = track.on(:translation).remove(0)
  expect sketch(join_at(track, "1"), :translation) == "1000 s'assit 4000"
}

test "a boundary leaves the table only when no tier uses it" {
  expect join_at(ann(), "1.1").boundaries == ann().boundaries

  track = join_at(ann(), "2.1")
  expect sketch(track, :word).ends_with("3000 satdown 3900")
  expect track.boundaries == [1000, none, 1600, none, 2000, 3000, 3900, 4000]
}

test "an unlabeled half adds no space" {
  var track = ann()
  track.on(:utterance)[0].label = ""
  expect sketch(join_at(track, "1"), :utterance) == "1000 sat down 4000"
}

test "a join can't cross into another parent" {
  expect join_at(ann(), each("2", "1.2", "2.2", "1.2.3")) fails Refusal.is_last(_)
  expect join_at(ann(), "1.t") fails Refusal.follows_utterance
}
