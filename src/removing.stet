// Edits that could take a label away, and so are refused if they would.
import ./boundaries
import ./refusals { Refusal, name }
import ./tracks { Place, Track }

// A label is only replaced by someone who spells it out, as `was`.
pub fn relabel(track: Track, target: Place, label: Str, was: Str) -> Track {
  current = track.at(target).label
  if current != was {
    if current.is_empty() { fail Refusal.not_labeled(name(track, target)) }
    if current != label { fail Refusal.replaces(name(track, target)) }
  }

  var edited = copy track
  edited.at(target).label = label
  edited
}

// Removes an annotation and all that depends on it, which leaves a pause.
pub fn remove(track: Track, target: Place) -> Track {
  doomed = track.at(target)
  var edited = copy track, lost = List<Place>()
  for tier in target.tier.with_dependents() {
    for index, each in track.on(tier) {
      if doomed.contains(each) and not each.label.is_empty() { lost.push(Place { tier, index }) }
    }

    edited.on(tier).retain(each => not doomed.contains(each))
  }

  if not lost.is_empty() { fail Refusal.discards(lost.map(place => name(track, place))) }
  boundaries.drop_unused(edit edited)
  edited
}
