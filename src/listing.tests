import ./samples { ann }

test "an outline puts each parent before its children" {
  expect outline(ann(), none).replace("\t", "|") == """
    ANN|speaker
    ANN:1|utterance|1.000|2.000|the cat
    ANN:1.t|translation|1.000|2.000|le chat
    ANN:1.1|word|1.000|~1.300|the
    ANN:1.2|word|~1.300|2.000|cat
    ANN:1.2.1|sound|~1.300|1.600|k
    ANN:1.2.2|sound|1.600|~1.800|æ
    ANN:1.2.3|sound|~1.800|2.000|t
    ANN:2|utterance|3.000|4.000|sat down
    ANN:2.1|word|3.000|3.400|sat
    ANN:2.2|word|3.500|3.900|down

    """
}

test "an outline of one word leaves out the rest" {
  expect outline(ann(), Place { tier: :word, index: 0 }) == "ANN:1.1\tword\t1.000\t~1.300\tthe\n"
}
