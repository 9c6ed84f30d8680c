// Joining an annotation to the next one.
import ./boundaries
import ./labels { same_writing, without_spaces, writing, writing_is_local }
import ./layers { has_room, in_order, is_layered, is_valid }
import ./refusals { Refusal, name }
import ./rows { Row, rows_of, rows_on, spliced, splice_is_at, time_at, within }
import ./times { Millis, adds_no_time }
import ./tracks { Annotation, Place, Tier, Track }

// The result takes in any pause between the two, and has the labels and the children of both.
pub fn join(track: Track, first: Place) -> Track {
  proved require is_valid(track)
  claim if succeeds { is_valid(result) and result.speaker == track.speaker }
  claim if succeeds and has_room(track) { has_room(result) }
  claim if succeeds { adds_no_time(track.boundaries, result.boundaries) }
  claim if succeeds { same_writing(track, result) }
  claim if succeeds { is_joined(track, result, first) }

  if first.tier == :translation { fail Refusal.follows_utterance }

  second = Place { ..first, index: first.index + 1 }
  if second.index == track.on(first.tier).size
      or track.parent_of(second) != track.parent_of(first) {
    fail Refusal.is_last(name(track, first))
  }

  start = track.at(first).start
  end = track.at(second).end
  proof if track.parent_of(first) is some(parent) {
    prove track.at(parent).contains(track.at(first)) and track.at(parent).contains(track.at(second))
  }

  var edited = copy track
  fuse(edit edited.on(first.tier), start, end, first.tier == :utterance)
  if first.tier == :utterance { fuse(edit edited.on(:translation), start, end, true) }
  prove is_layered(edited)
  boundaries.drop_unused(edit edited)
  edited
}

// The two are one, and so are their translations. Every other annotation has the label and times
// that it had.
pub spec fn is_joined(before: Track, after: Track, first: Place) -> Bool {
  opaque

  second = before.on(first.tier).get(first.index + 1) else return false
  is_spaced = first.tier == :utterance
  every tier: Tier {
    rows_on(after, tier)
      == if tier == first.tier or (first.tier == :utterance and tier == :translation) {
        with_one_row(
          before.boundaries,
          before.on(tier),
          before.at(first).start,
          second.end,
          is_spaced,
        )
      } else {
        rows_on(before, tier)
      }
  }
}

// The rows of `tier`, with one in place of any that lay between two boundaries.
spec fn with_one_row(
  table: [Millis?],
  tier: [Annotation],
  start: Int,
  end: Int,
  is_spaced: Bool,
) -> [Row] {
  pieces = within(tier, start, end)
  whole = Row {
    start: time_at(table, start),
    end: time_at(table, end),
    label: run_together(pieces, is_spaced),
  }

  spliced(table, tier, start, end, if pieces.is_empty() { [] } else { [whole] })
}

spec fn run_together(pieces: [Annotation], is_spaced: Bool) -> [u8] {
  last = pieces.last() else return []
  right = last.label.bytes
  left = run_together(pieces[..pieces.size - 1], is_spaced)
  if is_spaced and left.size > 0 and right.size > 0 { left + [' '] + right } else { left + right }
}

// If `tier` has any annotations from `start` to `end`, replaces them with one that fills that span.
fn fuse(edit tier: List<Annotation>, start: Size, end: Size, is_spaced: Bool) {
  proved require start < end and in_order(tier)
  proved require every each in tier {
    not (each.start < start < each.end or each.start < end < each.end)
  }

  claim in_order(tier)
  claim every each in tier {
    (each.start == start and each.end == end)
      or ((old tier).has(each) and (each.end <= start or end <= each.start))
  }

  claim every each in old tier {
    if start <= each.start and each.end <= end {
      any whole in tier { whole.start == start and whole.end == end }
    } else {
      tier.has(each)
    }
  }

  claim writing(tier) == writing(old tier)
  claim every table: List<Millis?> {
    rows_of(table, tier) == with_one_row(table, old tier, start, end, is_spaced)
  }

  first = tier.partition_point(each => each.start < start)
  past = tier.partition_point(each => each.end <= end)
  proof splice_is_at(tier, start, end, first, past)
  if past <= first { return }

  var label = ""
  for at in first..past {
    invariant without_spaces(label) == writing(tier[first..at])
    invariant label.bytes == run_together(tier[first..at], is_spaced)

    label = joined(label, tier[at].label, is_spaced)
  }

  whole = Annotation { start, end, label }
  proof writing_is_local(tier, first, past, [whole])
  tier = tier[..first] + [whole] + tier[past..]
}

// Pieces of a word or a sound aren't spaced, as in "some" and "thing", or "t" and "ʃ".
fn joined(left: Str, right: Str, is_spaced: Bool) -> Text {
  claim without_spaces(result) == without_spaces(left) + without_spaces(right)

  if is_spaced and not left.is_empty() and not right.is_empty() {
    "{left} {right}"
  } else {
    "{left}{right}"
  }
}
