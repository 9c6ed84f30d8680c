import ./samples { ann, file_of, span, wrapped }

fn sample_file() -> List<u8> {
  Interview { tracks: [ann(), Track { speaker: "BO" }] }.encode()
}

test "an interview reads back" {
  expect decode(sample_file()).tracks == [ann(), Track { speaker: "BO" }]
  expect Interview.new().encode() == ['T', 'I', 'E', 'R', 1, 0, 0xa9, 0xd7, 0xb2, 0xea]
}

test "a file that's cut short or has any bit changed is refused" {
  file = sample_file()
  for at in 0..file.size {
    expect decode(file[..at]) fails
    for bit in 0..8 {
      var changed = copy file
      changed[at] ^= 1 << bit
      expect decode(changed) fails
    }
  }
}

test "another format or version is told apart from damage" {
  expect decode("<?xml") fails Unreadable.other_format
  expect decode("TIER\u{2}") fails Unreadable.other_version(2)
}

test "a good checksum doesn't excuse bad tiers or codes" {
  var stray = ann()
  stray.on(:word)[2].start = 4
  expect decode(file_of([stray])) fails Unreadable.damaged(
    "in ANN's tiers, a word isn't inside an utterance"
  )
  expect decode(file_of([ann(), ann()])) fails Unreadable.damaged("there's already a speaker ANN")
}

test "whatever a byte is changed to under a good checksum, nothing panics" (at: u8, byte: u8) {
  var body = wire.encode([ann()])
  body[Int(at) % body.size] = byte
  interview = decode(wrapped(body)) catch _ { return }
  expect interview.tracks.all(track => layers.flaw(track) is none)
}

test "a speaker's code is one word, and is used once" {
  var interview = Interview.new()
  interview.add_speaker("Åsa_2")
  expect interview.add_speaker("Åsa_2") fails SpeakerError.taken(_)
  expect interview.add_speaker(each("", "A B", "A:1", "A\n")) fails SpeakerError.bad_code(_)
}

fn time_named(text: Str) -> Millis {
  bo = Track { speaker: "BO", boundaries: [none, 7], tiers: [[span(0, 1, "")], [], [], []] }
  Interview { tracks: [ann(), bo] }.time_of(EdgeAddress.read(text) else panic("it's well formed"))
}

test "an edge on any tier, and of any speaker, has its measured time" {
  expect time_named("ANN:2.start") == 3000 and time_named("ANN:2.end") == 4000
  expect time_named("ANN:2.2.start") == 3500 and time_named("ANN:2.2.end") == 3900
  expect time_named("ANN:1.2.2.start") == 1600
  expect time_named("ANN:1.t.end") == 2000
  expect time_named("BO:1.end") == 7
}

test "an unmeasured edge has no time, whether or not it has an estimate" {
  expect time_named(
    each("ANN:1.1.end", "ANN:1.2.3.start", "BO:1.start")
  ) fails Refusal.unmeasured_edge(_)
}

test "an edge's speaker and annotation have to exist" {
  expect time_named("CY:1.end") fails SpeakerError.unknown("CY")
  expect time_named(each("BO:2.start", "ANN:2.t.end", "ANN:1.3.end")) fails addresses.NotFound {
    ..,
  }
}
