// Edits that could take a label away, and so are refused if they would.
import ./boundaries
import ./labels { keeps_labels, uses_of }
import ./layers { is_valid }
import ./refusals { Refusal, name }
import ./times { adds_no_time }
import ./tracks { Annotation, Place, Tier, Track }

// A label is only replaced by someone who spells it out, as `was`.
pub fn relabel(track: Track, target: Place, label: Str, was: Str) -> Track {
  proved require is_valid(track)
  claim if succeeds { is_valid(result) and result.speaker == track.speaker }
  claim if succeeds { result.boundaries == track.boundaries }
  claim if succeeds { keeps_labels(track, result, was) }

  current = track.at(target).label
  if current != was {
    if current.is_empty() { fail Refusal.not_labeled(name(track, target)) }
    if current != label { fail Refusal.replaces(name(track, target)) }
  }

  var edited = copy track
  edited.at(target).label = label
  edited
}

// Removes an annotation and all that depends on it, which leaves a pause.
pub fn remove(track: Track, target: Place) -> Track {
  proved require is_valid(track)
  claim if succeeds { adds_no_time(track.boundaries, result.boundaries) }
  claim if succeeds { is_valid(result) and result.speaker == track.speaker }
  claim if succeeds { keeps_labels(track, result, "") }

  doomed = track.at(target)
  var edited = copy track, lost = List<Place>()
  for tier in Tier.all {
    if not tier.follows(target.tier) { continue }
    for index in clear(edit edited.on(tier), doomed) { lost.push(Place { tier, index }) }
  }

  if not lost.is_empty() { fail Refusal.discards(lost.map(place => name(track, place))) }
  boundaries.drop_unused(edit edited)
  edited
}

// Removes all that's within `span`, and returns where those that had a label were.
fn clear(edit tier: List<Annotation>, span: Annotation) -> List<Size> {
  claim tier == (old tier).filter(each => not span.contains(each))
  claim if result.is_empty() {
    every label: Text {
      label.is_empty() or uses_of(label, tier) == uses_of(label, old tier)
    }
  }

  var labeled = List<Size>()
  for index, each in tier {
    if span.contains(each) and not each.label.is_empty() { labeled.push(index) }
  }

  tier.retain(each => not span.contains(each))
  labeled
}
