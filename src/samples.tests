// Tracks for the tests to start from.
import crc
import ./addresses { Address }
import ./layers
import ./relabeling
import ./tracks { Annotation, Place, Tier, Track }
import ./wire

pub fn span(start: Size, end: Size, label: Str) -> Annotation { Annotation { start, end, label } }

// "the cat" from 1 s to 2 s, where only the sounds of "cat" are marked, and one of their boundaries
// is measured. After a pause comes "sat down", with a pause between its words too.
pub fn ann() -> Track {
  Track {
    speaker: "ANN",
    boundaries: [1000, none, 1600, none, 2000, 3000, 3400, 3500, 3900, 4000],
    tiers: [
      [span(0, 4, "the cat"), span(5, 9, "sat down")],
      [span(0, 1, "the"), span(1, 4, "cat"), span(5, 6, "sat"), span(7, 8, "down")],
      [span(1, 2, "k"), span(2, 3, "æ"), span(3, 4, "t")],
      [span(0, 4, "le chat")],
    ],
  }
}

// Gives any bytes a good header and checksum, as another program might.
pub fn wrapped(body: [u8]) -> List<u8> {
  var file = concat(["TIER\u{1}", body])
  file.put_be32(crc.crc32(0, file))
  file
}

pub fn file_of(all_tracks: [Track]) -> List<u8> { wrapped(wire.encode(all_tracks)) }

// Returns the place at an address such as "1.2".
pub fn place(track: Track, path: Str) -> Place {
  address = Address.read("{track.speaker}:{path}") else panic("a test's address is well formed")
  address.find_in(track) else panic("it has steps")
}

// Returns the track with no label at each of these addresses.
pub fn cleared(take track: Track, paths: [Str]) -> Track {
  for path in paths {
    target = place(track, path)
    track = relabeling.relabel(track, target, "", track.at(target).label)
  }

  track
}

// Draws a tier in one line, as in `1000 the ?, ? cat 2000`, once the track is seen to be valid.
pub fn sketch(track: Track, tier: Tier) -> Text {
  expect layers.flaw(track) is none
  track.on(tier)
    .map(each => "{time_at(track, each.start)} {each.label} {time_at(track, each.end)}")
    .join(", ")
}

fn time_at(track: Track, boundary: Size) -> Text {
  if track.boundaries[boundary] is some(time) { "{time}" } else { "?" }
}

// Returns the message that an edit is refused with.
pub fn refusal<E: Shown>(attempt: fn() -> Track fails E) -> Text {
  _ = attempt() catch e { return "{e}" }
  "not refused"
}
