import random
import ./edits
import ./order_model
import ./random_edits { any_target, nearby_edit, partly_measured_track }
import ./samples { ann }

test "an outline puts each parent before its children" {
  expect outline(ann(), none).replace("\t", "|") == """
    ANN|speaker
    ANN:1|utterance|1.000|2.000|the cat
    ANN:1.t|translation|1.000|2.000|le chat
    ANN:1.1|word|1.000|~1.300|the
    ANN:1.2|word|~1.300|2.000|cat
    ANN:1.2.1|sound|~1.300|1.600|k
    ANN:1.2.2|sound|1.600|~1.800|æ
    ANN:1.2.3|sound|~1.800|2.000|t
    ANN:2|utterance|3.000|4.000|sat down
    ANN:2.1|word|3.000|3.400|sat
    ANN:2.2|word|3.500|3.900|down

    """
}

test "an outline of one word leaves out the rest" {
  expect outline(ann(), Place { tier: :word, index: 0 }) == "ANN:1.1\tword\t1.000\t~1.300\tthe\n"
}

test "a sound is found by its whole label, on the sound tier only" {
  expect occurrences(ann(), "æ") == "ANN\tcat\t1.600\t~1.800\tANN:1.2.2\n"
  expect occurrences(ann(), each("K", "cat", "kæ", "")) == ""
}

test "an accent matches however it was typed" {
  var track = ann()
  track.on(:sound)[0].label = each("ã", "a\u{303}")
  expect occurrences(track, each("ã", "a\u{303}")).ends_with("ANN:1.2.1\n")
  expect occurrences(track, "a") == ""
}

// The claims about edits start from a place, and end before anything is printed. This covers both
// of those ends.
test "each address finds its annotation, and the listings have each one once" (seed: u64) {
  var rng = random.new(seed)
  var track = partly_measured_track(edit rng)
  for _ in 0..30 {
    target = any_target(edit rng, track)
    track = edits.apply(track, target, nearby_edit(edit rng, track, target)) catch _ { continue }
  }

  timeline = order_model.timeline_of(track)
  readings = times.readings(track.boundaries)
  var lines: List<Text> = ["A\tspeaker"], found = ""
  for item in timeline.items {
    path = timeline.path_to(item)
    place = samples.place(track, path)
    expect order_model.item_in_points(track, place) == item

    when = "{readings[track.at(place).start]}\t{readings[track.at(place).end]}"
    lines.push("A:{path}\t{item.tier.name}\t{when}\t{item.label}")
    if item.tier != :sound or item.label != "a" { continue }

    word = track.at(samples.place(track, path.cut_last('.').0))
    found.add("A\t{word.label}\t{when}\tA:{path}\n")
  }

  expect outline(track, none).lines().sorted().join("\n") == lines.sorted().join("\n")
  expect occurrences(track, "a") == found
}
