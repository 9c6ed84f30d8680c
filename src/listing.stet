// What the command prints: a line for each annotation, with tabs between its columns.
import ./addresses { address_of }
import ./labels
import ./times { Reading }
import ./tracks { Place, Track }

// Returns `top` and all that depends on it, with each parent before its children.
fn family(track: Track, top: Place) -> List<Place> {
  var places: List<Place> = [top]
  if top.tier == :utterance { places.append(track.inside(top, :translation)) }
  if top.tier.parts() is some(tier) {
    for part in track.inside(top, tier) { places.append(family(track, part)) }
  }

  places
}

fn everything(track: Track) -> List<Place> {
  track.between(:utterance, 0, track.boundaries.size).flat_map(each => family(track, each))
}

fn line(track: Track, readings: [Reading], place: Place) -> Text {
  each = track.at(place)
  when = "{readings[each.start]}\t{readings[each.end]}"
  "{address_of(track, place)}\t{place.tier.name}\t{when}\t{labels.printable(each.label)}\n"
}

// Lists `top` and all that depends on it, or else the speaker and all of their annotations.
pub fn outline(track: Track, top: Place?) -> Text {
  readings = times.readings(track.boundaries)
  places = if top is some(place) { family(track, place) } else { everything(track) }
  var text = if top is none { "{track.speaker}\tspeaker\n" } else { "" }
  for place in places { text.add(line(track, readings, place)) }
  text
}
