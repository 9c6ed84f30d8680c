// Giving an annotation a label, or correcting the one that it has.
import unicode
import ./labels { is_spelled, keeps_labels }
import ./layers { has_room, is_valid }
import ./refusals { Refusal, name }
import ./tracks { Annotation, Place, Tier, Track }

// A label is only replaced by someone who spells it out as `was`, however they type its accents.
pub fn relabel(track: Track, target: Place, label: Str, was: Str) -> Track {
  proved require is_valid(track)
  claim if succeeds { is_valid(result) and result.speaker == track.speaker }
  claim if succeeds and has_room(track) { has_room(result) }
  claim if succeeds { result.boundaries == track.boundaries }
  claim if succeeds { keeps_labels(track, result, given_up(track, target, was)) }
  claim if succeeds { is_relabeled(track, result, target, label) }

  // It's refused, with the label named, just when that would be lost without being spelled out.
  claim (fails Refusal.replaces(_))
    == (track.at(target).label != ""
      and not is_spelled(track.at(target).label, was)
      and track.at(target).label != label)
  claim if fails Refusal.replaces(named) { named == name(track, target) }
  claim if is_spelled(track.at(target).label, was) { succeeds }

  current = track.at(target).label
  if unicode.nfc(current) != unicode.nfc(was) {
    if current.is_empty() { fail Refusal.not_labeled(name(track, target)) }
    if current != label { fail Refusal.replaces(name(track, target)) }
  }

  var edited = copy track
  edited.at(target).label = label
  edited
}

// The target's label if `was` spells it out, and otherwise no label.
pub spec fn given_up(track: Track, target: Place, was: Str) -> Str {
  if is_spelled(track.at(target).label, was) { track.at(target).label } else { "" }
}

// The target has the label, and nothing else has changed.
pub spec fn is_relabeled(before: Track, after: Track, target: Place, label: Str) -> Bool {
  opaque

  after.boundaries == before.boundaries and every tier: Tier {
    after.on(tier)
      == if tier == target.tier {
        before.on(tier).with_item_at(target.index, Annotation { ..before.at(target), label })
      } else {
        before.on(tier)[..]
      }
  }
}
