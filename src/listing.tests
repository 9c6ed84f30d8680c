import ./samples { ann }

test "an outline puts each parent before its children" {
  expect outline(ann(), none).replace("\t", "|") == """
    ANN|speaker
    ANN:1|utterance|1.000|2.000|the cat
    ANN:1.t|translation|1.000|2.000|le chat
    ANN:1.1|word|1.000|~1.300|the
    ANN:1.2|word|~1.300|2.000|cat
    ANN:1.2.1|sound|~1.300|1.600|k
    ANN:1.2.2|sound|1.600|~1.800|æ
    ANN:1.2.3|sound|~1.800|2.000|t
    ANN:2|utterance|3.000|4.000|sat down
    ANN:2.1|word|3.000|3.400|sat
    ANN:2.2|word|3.500|3.900|down

    """
}

test "an outline of one word leaves out the rest" {
  expect outline(ann(), Place { tier: :word, index: 0 }) == "ANN:1.1\tword\t1.000\t~1.300\tthe\n"
}

test "a sound is found by its whole label, on the sound tier only" {
  expect occurrences(ann(), "æ") == "ANN\tcat\t1.600\t~1.800\tANN:1.2.2\n"
  expect occurrences(ann(), each("K", "cat", "kæ", "")) == ""
}

test "an accent matches however it was typed" {
  var track = ann()
  track.on(:sound)[0].label = each("ã", "a\u{303}")
  expect occurrences(track, each("ã", "a\u{303}")).ends_with("ANN:1.2.1\n")
  expect occurrences(track, "a") == ""
}
