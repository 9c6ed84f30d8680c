import ./samples { span }

const one_track: [u8] = [
  1, 1, 'A',             // One track, and its code
  2, 1, 0, 0, 1, 2, 0,   // A boundary at 258 ms, and an unmeasured one
  1, 0, 1, 2, 'h', 'i',  // An utterance
  0, 0,                  // No words or sounds
  1, 0, 1, 0,            // A translation with no label
]

test "the layout, worked by hand" {
  track = Track {
    speaker: "A",
    boundaries: [258, none],
    tiers: [[span(0, 1, "hi")], [], [], [span(0, 1, "")]],
  }

  expect encode([track]) == one_track
  expect decode(one_track) == [track]
}

test "bytes that are cut short or left over are refused" {
  expect decode(one_track[..each(0..one_track.size)]) fails cursor.Error { kind: :truncated, .. }
  expect decode(concat([one_track, "x"])) fails Malformed.left_over
}

test "a bad code or boundary is refused" {
  expect decode([1, 1, 0xff]) fails Malformed.bad_text
  expect decode([1, 1, 'A', 1, 2]) fails Malformed.bad_boundary
}

test "a huge count reserves no memory" {
  expect decode([0xff, 0xff, 0xff, 0xff, 0xff, 0x0f]) fails cursor.Error { kind: :truncated, .. }
}
