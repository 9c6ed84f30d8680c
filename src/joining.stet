// Joining an annotation to the next one.
import ./boundaries
import ./refusals { Refusal, name }
import ./tracks { Annotation, Place, Tier, Track }

// The result takes in any pause between the two, and has the labels and the children of both.
pub fn join(track: Track, first: Place) -> Track {
  if first.tier == :translation { fail Refusal.follows_utterance }

  second = Place { ..first, index: first.index + 1 }
  if second.index == track.on(first.tier).size
      or track.parent_of(second) != track.parent_of(first) {
    fail Refusal.is_last(name(track, first))
  }

  start = track.at(first).start
  end = track.at(second).end
  var edited = copy track
  fuse(edit edited, first.tier, start, end)
  if first.tier == :utterance { fuse(edit edited, :translation, start, end) }
  boundaries.drop_unused(edit edited)
  edited
}

// If `tier` has any annotations from `start` to `end`, replaces them with one that fills that span.
fn fuse(edit track: Track, tier: Tier, start: Size, end: Size) {
  places = track.between(tier, start, end)
  first = places.first() else return

  var label = ""
  for place in places { label = joined(label, track.at(place).label, tier) }
  track.at(first) = Annotation { start, end, label }
  track.on(tier).remove_range(first.index + 1, first.index + places.size)
}

// Pieces of a word or a sound run together, as in "some" and "thing", or "t" and "ʃ".
fn joined(left: Str, right: Str, tier: Tier) -> Text {
  is_spaced = tier is :utterance | :translation and not left.is_empty() and not right.is_empty()
  if is_spaced { "{left} {right}" } else { "{left}{right}" }
}
