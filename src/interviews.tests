import ./samples { ann, file_of, wrapped }

fn sample_file() -> List<u8> {
  Interview { tracks: [ann(), Track { speaker: "BO" }] }.encode()
}

test "an interview reads back" {
  expect decode(sample_file()).tracks == [ann(), Track { speaker: "BO" }]
  expect Interview.new().encode() == ['T', 'I', 'E', 'R', 1, 0, 0xa9, 0xd7, 0xb2, 0xea]
}

test "a file that's cut short or has any bit changed is refused" {
  file = sample_file()
  for at in 0..file.size {
    expect decode(file[..at]) fails
    for bit in 0..8 {
      var changed = copy file
      changed[at] ^= 1 << bit
      expect decode(changed) fails
    }
  }
}

test "another format or version is told apart from damage" {
  expect decode("<?xml") fails Unreadable.other_format
  expect decode("TIER\u{2}") fails Unreadable.other_version(2)
}

test "a good checksum doesn't excuse bad tiers or codes" {
  var stray = ann()
  stray.on(:word)[2].start = 4
  expect decode(file_of([stray])) fails Unreadable.damaged(
    "in ANN's tiers, a word isn't inside an utterance"
  )
  expect decode(file_of([ann(), ann()])) fails Unreadable.damaged("there's already a speaker ANN")
}

test "whatever a byte is changed to under a good checksum, nothing panics" (at: u8, byte: u8) {
  var body = wire.encode([ann()])
  body[Int(at) % body.size] = byte
  interview = decode(wrapped(body)) catch _ { return }
  expect interview.tracks.all(track => layers.flaw(track) is none)
}

test "a speaker's code is one word, and is used once" {
  var interview = Interview.new()
  interview.add_speaker("Åsa_2")
  expect interview.add_speaker("Åsa_2") fails SpeakerError.taken(_)
  expect interview.add_speaker(each("", "A B", "A:1", "A\n")) fails SpeakerError.bad_code(_)
}
