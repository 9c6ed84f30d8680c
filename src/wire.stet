// The bytes of a list of tracks, as FORMAT.md lays them out. Nothing here asks if they're valid.
//
// For each part, a spec function gives its bytes. Its writer claims to add just those, and its
// reader claims to give the part back whenever they come next.
import cursor { Cursor }
import leb128
import ./times { Millis }
import ./tracks { Annotation, Track }

pub table Malformed | message: Str {
  bad_text          | "a label or a code isn't UTF-8"
  bad_boundary      | "a boundary is neither measured nor unmeasured"
  left_over         | "there are bytes after the last track"
}

pub fn encode(all_tracks: [Track]) -> List<u8> {
  claim result == leb128.encoding(all_tracks.size) + all_tracks.flat_map(track_bytes)

  var out = List<u8>()
  leb128.put(edit out, u64(all_tracks.size))
  for track in all_tracks { put_track(edit out, track) }

  out
}

pub fn decode(bytes: [u8]) -> List<Track> {
  claim every saved: List<Track> {
    if bytes == leb128.encoding(saved.size) + saved.flat_map(track_bytes) {
      succeeds and result == saved
    }
  }

  var input = cursor.new(bytes), found = List<Track>()
  count = input.varint_size()
  for done in 0..count {
    invariant every saved: List<Track> {
      if bytes == leb128.encoding(saved.size) + saved.flat_map(track_bytes) {
        count == saved.size
          and found == saved[..done]
          and bytes == leb128.encoding(count) + saved[..done].flat_map(track_bytes) + input.rest
      }
    }

    found.push(read_track(edit input))
  }

  if not input.is_at_end() { fail Malformed.left_over }
  found
}

// ## Tracks

spec fn track_bytes(track: Track) -> List<u8> {
  text_bytes(track.speaker)
    + table_bytes(track.boundaries)
    + tier_bytes(track.tiers[0])
    + tier_bytes(track.tiers[1])
    + tier_bytes(track.tiers[2])
    + tier_bytes(track.tiers[3])
}

fn put_track(edit out: List<u8>, track: Track) {
  claim out == old out + track_bytes(track)

  cursor.put_length_prefixed(edit out, track.speaker.bytes)
  put_table(edit out, track.boundaries)
  for tier in track.tiers { put_tier(edit out, tier) }
}

fn read_track(edit input: Cursor) -> Track {
  claim every track: Track {
    if (old input.rest).starts_with(track_bytes(track)) {
      succeeds and result == track and old input.rest == track_bytes(track) + input.rest
    }
  }

  speaker = read_text(edit input)
  boundaries = read_table(edit input)
  utterances = read_tier(edit input)
  words = read_tier(edit input)
  sounds = read_tier(edit input)
  translations = read_tier(edit input)
  Track { speaker, boundaries, tiers: [utterances, words, sounds, translations] }
}

// ## The boundary table

spec fn table_bytes(boundaries: [Millis?]) -> List<u8> {
  leb128.encoding(boundaries.size) + boundaries.flat_map(boundary_bytes)
}

spec fn boundary_bytes(boundary: Millis?) -> List<u8> {
  if boundary is some(time) { [1] + big_endian_bytes(Int(time), 4) } else { [0] }
}

fn put_table(edit out: List<u8>, boundaries: [Millis?]) {
  claim out == old out + table_bytes(boundaries)

  leb128.put(edit out, u64(boundaries.size))
  for done, boundary in boundaries {
    invariant out
      == old out + leb128.encoding(boundaries.size) + boundaries[..done].flat_map(boundary_bytes)

    if boundary is some(time) {
      out.push(1)
      out.put_be32(time)
    } else {
      out.push(0)
    }
  }
}

fn read_table(edit input: Cursor) -> List<Millis?> {
  claim every saved: List<Millis?> {
    if (old input.rest).starts_with(table_bytes(saved)) {
      succeeds and result == saved and old input.rest == table_bytes(saved) + input.rest
    }
  }

  var found = List<Millis?>()
  count = input.varint_size()
  for done in 0..count {
    invariant every saved: List<Millis?> {
      if (old input.rest).starts_with(table_bytes(saved)) {
        count == saved.size
          and found == saved[..done]
          and old input.rest
            == leb128.encoding(count) + saved[..done].flat_map(boundary_bytes) + input.rest
      }
    }

    found.push(read_boundary(edit input))
  }

  found
}

fn read_boundary(edit input: Cursor) -> Millis? {
  claim every saved: Millis? {
    if (old input.rest).starts_with(boundary_bytes(saved)) {
      succeeds and result == saved and old input.rest == boundary_bytes(saved) + input.rest
    }
  }

  match input.u8() {
    0 => none
    1 => input.be32()
    else => fail Malformed.bad_boundary
  }
}

// ## Tiers

spec fn tier_bytes(tier: [Annotation]) -> List<u8> {
  leb128.encoding(tier.size) + tier.flat_map(annotation_bytes)
}

spec fn annotation_bytes(each: Annotation) -> List<u8> {
  leb128.encoding(each.start) + leb128.encoding(each.end) + text_bytes(each.label)
}

fn put_tier(edit out: List<u8>, tier: [Annotation]) {
  claim out == old out + tier_bytes(tier)

  leb128.put(edit out, u64(tier.size))
  for done, each in tier {
    invariant out == old out + leb128.encoding(tier.size) + tier[..done].flat_map(annotation_bytes)

    leb128.put(edit out, u64(each.start))
    leb128.put(edit out, u64(each.end))
    cursor.put_length_prefixed(edit out, each.label.bytes)
  }
}

fn read_tier(edit input: Cursor) -> List<Annotation> {
  claim every saved: List<Annotation> {
    if (old input.rest).starts_with(tier_bytes(saved)) {
      succeeds and result == saved and old input.rest == tier_bytes(saved) + input.rest
    }
  }

  var found = List<Annotation>()
  count = input.varint_size()
  for done in 0..count {
    invariant every saved: List<Annotation> {
      if (old input.rest).starts_with(tier_bytes(saved)) {
        count == saved.size
          and found == saved[..done]
          and old input.rest
            == leb128.encoding(count) + saved[..done].flat_map(annotation_bytes) + input.rest
      }
    }

    found.push(read_annotation(edit input))
  }

  found
}

fn read_annotation(edit input: Cursor) -> Annotation {
  claim every saved: Annotation {
    if (old input.rest).starts_with(annotation_bytes(saved)) {
      succeeds and result == saved and old input.rest == annotation_bytes(saved) + input.rest
    }
  }

  start = input.varint_size()
  end = input.varint_size()
  Annotation { start, end, label: read_text(edit input) }
}

// ## Text

spec fn text_bytes(text: Str) -> List<u8> { leb128.encoding(text.size) + text.bytes }

fn read_text(edit input: Cursor) -> Text {
  claim every saved: Text {
    if (old input.rest).starts_with(text_bytes(saved)) {
      succeeds and result == saved and old input.rest == text_bytes(saved) + input.rest
    }
  }

  input.length_prefixed().utf8() else fail Malformed.bad_text
}

pub proof fn reads_back(all_tracks: List<Track>) { claim decode(encode(all_tracks)) == all_tracks }
