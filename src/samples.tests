// Tracks for the tests to start from.
import crc
import ./tracks { Annotation, Track }
import ./wire

pub fn span(start: Size, end: Size, label: Str) -> Annotation { Annotation { start, end, label } }

// "the cat" from 1 s to 2 s, where only the sounds of "cat" are marked, and one of their boundaries
// is measured. After a pause comes "sat down", with a pause between its words too.
pub fn ann() -> Track {
  Track {
    speaker: "ANN",
    boundaries: [1000, none, 1600, none, 2000, 3000, 3400, 3500, 3900, 4000],
    tiers: [
      [span(0, 4, "the cat"), span(5, 9, "sat down")],
      [span(0, 1, "the"), span(1, 4, "cat"), span(5, 6, "sat"), span(7, 8, "down")],
      [span(1, 2, "k"), span(2, 3, "æ"), span(3, 4, "t")],
      [span(0, 4, "le chat")],
    ],
  }
}

// Gives any bytes a good header and checksum, as another program might.
pub fn wrapped(body: [u8]) -> List<u8> {
  var file = concat(["TIER\u{1}", body])
  file.put_be32(crc.crc32(0, file))
  file
}

pub fn file_of(all_tracks: [Track]) -> List<u8> { wrapped(wire.encode(all_tracks)) }
