// An interview is a valid track for each speaker. It's what one file holds.
import crc
import cursor
import unicode
import ./addresses { Address, EdgeAddress }
import ./edits { Edit }
import ./layers { is_valid }
import ./refusals { Refusal }
import ./rows { time_at }
import ./times { Millis }
import ./tracks { Track }
import ./wire

pub type Interview { pub readonly tracks: List<Track> = [] }
  claim every track in @tracks { is_valid(track) }
  claim have_own_codes(@tracks)

pub fn Interview.new() -> Interview { Interview {} }

// ## Speakers

pub type SpeakerError = bad_code(Text) | taken(Text) | unknown(Text)

pub SpeakerError is Shown {
  fn text(self) -> Text {
    match self {
      :bad_code(code) =>
        "\"{code}\" can't be a speaker's code, which has only letters, digits, _ and -"
      :taken(code) => "there's already a speaker {code}"
      :unknown(code) => "there's no speaker {code}"
    }
  }
}

pub fn is_code(code: Str) -> Bool {
  not code.is_empty()
    and code.chars.all(c => unicode.is_letter(c) or c.is_digit() or c is '_' | '-')
}

spec fn have_own_codes(all_tracks: [Track]) -> Bool {
  every at, track in all_tracks {
    is_code(track.speaker)
      and every earlier in 0..at { all_tracks[earlier].speaker != track.speaker }
  }
}

fn check_code(earlier: [Track], code: Str) {
  if not is_code(code) { fail SpeakerError.bad_code(code) }
  if earlier.any(track => track.speaker == code) { fail SpeakerError.taken(code) }
}

pub fn Interview.add_speaker(edit self, code: Str) {
  claim @tracks == if succeeds { old @tracks + [Track { speaker: code }] } else { old @tracks }

  @add_track(Track { speaker: code })
}

pub fn Interview.add_track(edit self, take track: Track) {
  proved require is_valid(track)
  claim @tracks == if succeeds { old @tracks + [track] } else { old @tracks }

  check_code(@tracks, track.speaker)
  @tracks.push(track)
}

fn Interview.find_speaker(self, code: Str) -> Size {
  @tracks.find_where(track => track.speaker == code) else fail SpeakerError.unknown(code)
}

pub fn Interview.track_of(self, code: Str) -> read Track { @tracks[@find_speaker(code)] }

// ## Edits

// An edit saves the time that it's given as measured, so an edge that has only an order is refused.
pub fn Interview.time_of(self, edge: EdgeAddress) -> Millis {
  // It's just the time that the edge has, and a measured edge is never refused.
  claim every time: Millis { (succeeds and result == time) == @has_edge_at(edge, time) }

  // No estimate comes out, but only a time that the named speaker has measured.
  claim if succeeds {
    any track in @tracks {
      track.speaker == edge.annotation.speaker and track.boundaries.has(result)
    }
  }

  track = @track_of(edge.annotation.speaker)
  span = track.at(edge.annotation.find_in(track) else panic("an edge's address has steps"))
  boundary = match edge.side {
    :start => span.start
    :end => span.end
  }

  track.boundaries[boundary] else fail Refusal.unmeasured_edge(edge)
}

pub spec fn Interview.has_edge_at(self, edge: EdgeAddress, time: Millis) -> Bool {
  any track in @tracks {
    track.speaker == edge.annotation.speaker
      and (edge.annotation.find_in(track) catch _ { none }) is some(place)
      and track.on(place.tier).get(place.index) is some(span)
      and time_at(track.boundaries, if edge.side == :start { span.start } else { span.end }) == time
  }
}

pub fn Interview.apply(edit self, address: Address, change: Edit) {
  // One track is replaced by what the edit makes of it, so the edit's claims hold of the interview.
  claim @tracks.size == (old @tracks).size
  claim every at, was in old @tracks {
    if succeeds and was.speaker == address.speaker {
      @tracks[at] == edits.apply(was, address.find_in(was), change)
    } else {
      @tracks[at] == was
    }
  }

  claim if succeeds {
    any was in old @tracks { was.speaker == address.speaker }
  }

  at = @find_speaker(address.speaker)
  @tracks[at] = edits.apply(@tracks[at], address.find_in(@tracks[at]), change)
}

// ## Files

const signature = "TIER"
const version: u8 = 1

pub type Unreadable = other_format | other_version(u8) | damaged(Text)

pub Unreadable is Shown {
  fn text(self) -> Text {
    match self {
      :other_format => "it isn't a tier file"
      :other_version(found) =>
        "it's in version {found} of the format, and only version {version} is known"
      :damaged(how) => "it's damaged: {how}"
    }
  }
}

pub fn Interview.encode(self) -> List<u8> {
  claim unwrap(result) == wire.encode(@tracks)

  var file = copy signature.bytes
  file.push(version)
  file.append(wire.encode(@tracks))
  file.put_be32(crc.crc32(0, file))
  file
}

pub fn decode(file: [u8]) -> Interview {
  // Whatever was saved is accepted, and reads back the same.
  claim every saved: Interview {
    if file == saved.encode() { succeeds and result.tracks == saved.tracks }
  }

  body = unwrap(file)
  found = wire.decode(body) catch e {
    fail Unreadable.damaged(match e {
      cursor.Error(_) => "a count or a size is larger than the file has room for"
      wire.Malformed(how) => how.message
    })
  }

  for at, track in found {
    check_code(found[..at], track.speaker) catch e { fail Unreadable.damaged("{e}") }
    if layers.flaw(track) is some(flaw) {
      fail Unreadable.damaged("in {track.speaker}'s tiers, {flaw.message}")
    }
  }

  Interview { tracks: found }
}

// Returns what's between the header and the checksum.
fn unwrap(file: [u8]) -> [u8] {
  rest = file.strip_prefix(signature) else fail Unreadable.other_format
  if rest.first() is some(found) and found != version { fail Unreadable.other_version(found) }
  if rest.size < 5 { fail Unreadable.damaged("it's cut short") }

  checksum_at = file.size - 4
  if file.be32(checksum_at) != crc.crc32(0, file[..checksum_at]) {
    fail Unreadable.damaged("its checksum is wrong")
  }

  rest[1..rest.size - 4]
}
