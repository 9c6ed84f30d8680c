// Joining an annotation to the next one.
import ./boundaries
import ./labels { same_writing, without_spaces, writing, writing_is_local }
import ./refusals { Refusal, name }
import ./tracks { Annotation, Place, Track }

// The result takes in any pause between the two, and has the labels and the children of both.
pub fn join(track: Track, first: Place) -> Track {
  claim if succeeds { same_writing(track, result) }

  if first.tier == :translation { fail Refusal.follows_utterance }

  second = Place { ..first, index: first.index + 1 }
  if second.index == track.on(first.tier).size
      or track.parent_of(second) != track.parent_of(first) {
    fail Refusal.is_last(name(track, first))
  }

  start = track.at(first).start
  end = track.at(second).end
  var edited = copy track
  fuse(edit edited.on(first.tier), start, end, first.tier == :utterance)
  if first.tier == :utterance { fuse(edit edited.on(:translation), start, end, true) }
  boundaries.drop_unused(edit edited)
  edited
}

// If `tier` has any annotations from `start` to `end`, replaces them with one that fills that span.
fn fuse(edit tier: List<Annotation>, start: Size, end: Size, is_spaced: Bool) {
  claim writing(tier) == writing(old tier)

  first = tier.partition_point(each => each.start < start)
  past = tier.partition_point(each => each.end <= end)
  if past <= first { return }

  var label = ""
  for at in first..past {
    invariant without_spaces(label) == writing(tier[first..at])

    label = joined(label, tier[at].label, is_spaced)
  }

  whole = Annotation { start, end, label }
  proof writing_is_local(tier, first, past, [whole])
  tier = tier[..first] + [whole] + tier[past..]
}

// Pieces of a word or a sound aren't spaced, as in "some" and "thing", or "t" and "ʃ".
fn joined(left: Str, right: Str, is_spaced: Bool) -> Text {
  claim without_spaces(result) == without_spaces(left) + without_spaces(right)

  if is_spaced and not left.is_empty() and not right.is_empty() {
    "{left} {right}"
  } else {
    "{left}{right}"
  }
}
