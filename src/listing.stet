// What the command prints: a line for each annotation, with tabs between its columns.
import unicode
import ./addresses { address_of }
import ./labels
import ./times { Reading }
import ./tracks { Place, Tier, Track }

// Returns `top` and all that depends on it, with each parent before its children.
fn family(track: Track, top: Place) -> List<Place> {
  var places: List<Place> = [top]
  if top.tier == :utterance { places.append(track.inside(top, :translation)) }
  for part in track.parts_of(top) { places.append(family(track, part)) }
  places
}

fn everything(track: Track) -> List<Place> {
  track.utterances().flat_map(each => family(track, each))
}

fn line(track: Track, readings: [Reading], place: Place) -> Text {
  each = track.at(place)
  when = "{readings[each.start]}\t{readings[each.end]}"
  "{address_of(track, place)}\t{place.tier.name}\t{when}\t{labels.printable(each.label)}\n"
}

// Lists `top` and all that depends on it, or else the speaker and all of their annotations.
pub fn outline(track: Track, top: Place?) -> Text {
  readings = times.readings(track.boundaries)
  places = if top is some(place) { family(track, place) } else { everything(track) }
  var text = if top is none { "{track.speaker}\tspeaker\n" } else { "" }
  for place in places { text.add(line(track, readings, place)) }
  text
}

// Lists the annotations of `after`, from the first one that an edit changed to the last.
pub fn changes(before: Track, after: Track) -> Text {
  old_readings = times.readings(before.boundaries)
  new_readings = times.readings(after.boundaries)
  old_rows = everything(before).map(place => row(before, old_readings, place))
  places = everything(after)
  new_rows = places.map(place => row(after, new_readings, place))

  most = min(old_rows.size, new_rows.size)
  var leading = 0, trailing = 0
  while leading < most and old_rows[leading] == new_rows[leading] { leading += 1 }
  while leading + trailing < most
      and old_rows[old_rows.size - 1 - trailing] == new_rows[new_rows.size - 1 - trailing] {
    trailing += 1
  }

  places[leading..places.size - trailing].map(place => line(after, new_readings, place)).join("")
}

// What a line shows apart from the address, which shifts when an earlier annotation comes or goes.
fn row(track: Track, readings: [Reading], place: Place) -> (Tier, Reading, Reading, Str) {
  each = track.at(place)
  (place.tier, readings[each.start], readings[each.end], each.label)
}

// Lists each sound that's labeled `sound`, with its speaker and its word. An accented letter
// matches whether or not it was typed as one character, but case matters, as it does in SAMPA.
pub fn occurrences(track: Track, sound: Str) -> Text {
  wanted = unicode.nfc(sound)
  readings = times.readings(track.boundaries)
  var text = ""
  for index, each in track.on(:sound) {
    if unicode.nfc(each.label) != wanted { continue }

    place = Place { tier: :sound, index }
    word = track.at(track.parent_of(place) else panic("a sound has a word"))
    text.add("{track.speaker}\t{labels.printable(word.label)}\t")
    text.add("{readings[each.start]}\t{readings[each.end]}\t{address_of(track, place)}\n")
  }

  text
}

// Gives the speaker's code, and how many annotations each tier has.
pub fn counts(track: Track) -> Text {
  "{track.speaker}\t{track.tiers.map(tier => "{tier.size}").join("\t")}\n"
}
