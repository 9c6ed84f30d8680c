// Edits that make new annotations.
part proofs/adding

import ./boundaries { is_settled, pushed, settles_to }
import ./labels { keeps_labels, labels_on, same_labels }
import ./layers { has_room, in_order, is_layered, is_valid }
import ./overlaps { is_in_the_way }
import ./refusals { Refusal, name }
import ./rows { Row, is_one_step, row_of, rows_on, splice_is_at, spliced, time_at }
import ./squeezing
import ./times { Millis, adds_no_time }
import ./tracks { Annotation, Place, Tier, Track, is_in_use, touches }

fn parts_tier(parent: Place) -> Tier { parent.tier.parts() else fail Refusal.no_parts(parent.tier) }

// Adds an annotation with measured times inside `parent`, or an utterance if there's no parent.
pub fn add(track: Track, parent: Place?, start: Millis, end: Millis, label: Str) -> Track {
  proved require is_valid(track)
  claim if succeeds { is_valid(result) and result.speaker == track.speaker }
  claim if succeeds and has_room(track) { has_room(result) }
  claim if succeeds {
    adds_no_time(track.boundaries + [start, end], result.boundaries)
  }

  claim if succeeds { keeps_labels(track, result, "") }
  claim if succeeds { is_added(track, result, parent, start, end, label) }

  // It only says that it would overlap an annotation when it must.
  claim if fails Refusal.would_overlap(named) { is_in_the_way(track, named, start, end) }

  if end <= start { fail Refusal.ends_too_soon }

  tier = if parent is some(place) { parts_tier(place) } else { Tier.utterance }
  slot = free_slot(track, parent, tier, start, end)
  index = track.on(tier).partition_point(each => each.end < slot)

  prove is_gap(track, parent, tier, index, slot)

  var edited = copy track
  boundaries.insert(edit edited, slot, [start, end])
  edited.on(tier).insert(index, Annotation { start: slot, end: slot + 1, label })
  spec unsettled = edited
  if boundaries.settle(edit edited) is some(clash) {
    // It ran into its neighbor, unless it reached its parent's edge first.
    neighbor = track.on(tier).get(if clash.second <= slot { index - 1 } else { index })
    if parent is some(place) and not (neighbor is some(other) and track.at(place).contains(other)) {
      fail Refusal.leaves_parent(name(track, place))
    }

    fail overlaps.explain(track, parent, start, end)
  }

  if squeezing.squeezes_more(track, edited) {
    fail Refusal.no_room(squeezing.newly_squeezed(track, edited).map(place => name(track, place)))
  }

  proof settling_keeps_the_rest(
    track,
    unsettled,
    edited,
    Place { tier, index },
    slot,
    start,
    end,
    label,
  )
  prove if parent is some(place) {
    unsettled.at(place).contains(unsettled.on(tier)[index])
      and edited.at(place).contains(edited.on(tier)[index])
  }

  edited
}

// The new annotation is inside the parent, with its label and times. Every other one has the label
// and times that it had, unless an unmeasured edge is caught between two equal times.
pub spec fn is_added(
  before: Track,
  after: Track,
  parent: Place?,
  start: Millis,
  end: Millis,
  label: Str,
) -> Bool {
  opaque

  tier = tier_under(parent) else return false
  any index, added in after.on(tier) {
    row_of(after.boundaries, added) == Row { start, end, label: label.bytes }
      and (if parent is some(place) {
        after.on(place.tier).get(place.index) is some(around) and around.contains(added)
      })
      and any slot in 0..before.boundaries.size + 1 {
        is_gap(before, parent, tier, index, slot)
          and keeps_the_rest(before, after, tier, index, slot, start, end)
      }
  }
}

spec fn tier_under(parent: Place?) -> Tier? {
  place = parent else return :utterance
  if place.tier == :utterance { :word } else if place.tier == :word { :sound } else { none }
}

// `slot` is inside `parent`, and after the first `count` annotations on `tier` but before the rest.
spec fn is_gap(track: Track, parent: Place?, tier: Tier, count: Int, slot: Int) -> Bool {
  (if parent is some(place) {
    track.on(place.tier).get(place.index) is some(around) and around.start < slot <= around.end
  })
    and every at, each in track.on(tier) {
      if at < count { each.end < slot } else { slot <= each.start }
    }
}

// The two times went into the table at `slot`, and the new annotation went into `tier` at `index`.
spec fn keeps_the_rest(
  before: Track,
  after: Track,
  tier: Tier,
  index: Int,
  slot: Int,
  start: Millis,
  end: Millis,
) -> Bool {
  opaque

  if not 0 <= slot <= before.boundaries.size { return false }

  table = before.boundaries[..slot] + [some(start), some(end)] + before.boundaries[slot..]
  every other: Tier {
    after.on(other).size == before.on(other).size + Int(other == tier)
      and every at, was in before.on(other) {
        is_like(
          table,
          slot,
          was,
          after.boundaries,
          after.on(other)[at + Int(other == tier and at >= index)],
        )
      }
  }
}

spec fn is_like(
  table: [Millis?],
  slot: Int,
  was: Annotation,
  new_table: [Millis?],
  now: Annotation,
) -> Bool {
  now.label == was.label
    and settles_to(table, pushed(was.start, slot, 2), time_at(new_table, now.start))
    and settles_to(table, pushed(was.end, slot, 2), time_at(new_table, now.end))
}

// Returns the one slot inside `parent` that the two times could be in and that's empty on `tier`.
fn free_slot(track: Track, parent: Place?, tier: Tier, start: Millis, end: Millis) -> Size {
  proved require is_layered(track)
  claim if succeeds {
    every each in track.on(tier) { each.end < result or result <= each.start }
  }

  claim if succeeds and parent is some(place) {
    track.at(place).start < result <= track.at(place).end
  }

  var (first, last) = boundaries.slots_for(track, start)

  // An annotation that reaches a measured boundary leaves no room for a sibling on that side.
  has_to_be_first = first > 0 and track.boundaries[first - 1] == start
  has_to_be_last = track.boundaries.get(last) is some(some(next)) and next <= end
  if parent is some(place) {
    first = max(first, track.at(place).start + 1)
    last = min(last, track.at(place).end)
    if first > last { fail Refusal.leaves_parent(name(track, place)) }
  }

  var free: Size? = none
  for slot in first..=last {
    if boundaries.covering(track, tier, slot) is not none { continue }
    if free is some(earlier) and not has_to_be_last {
      if not has_to_be_first { fail refusals.order_unknown(track, start, earlier) }
    } else {
      free = slot
    }
  }

  free else fail overlaps.explain(track, parent, start, end)
}

// Fills an empty parent with a part for each label. The boundaries between them have only an order.
pub fn divide(track: Track, parent: Place, part_labels: [Text]) -> Track {
  proved require is_valid(track)
  claim if succeeds { is_valid(result) and result.speaker == track.speaker }
  claim if succeeds and has_room(track) { has_room(result) }
  claim if succeeds { adds_no_time(track.boundaries, result.boundaries) }
  claim if succeeds { keeps_labels(track, result, "") }
  claim if succeeds { is_divided(track, result, parent, part_labels) }
  require not part_labels.is_empty()

  tier = parts_tier(parent)
  if track.inside(parent, tier).first() is some(part) {
    fail Refusal.would_overlap(name(track, part))
  }

  proof is_one_step(track, parent, tier)
  edited = fill(track, parent, tier, part_labels)
  if squeezing.squeezes_more(track, edited) { fail Refusal.no_length(name(track, parent)) }
  edited
}

// Puts parts on `tier` across `parent`, which has no boundary inside it.
fn fill(track: Track, parent: Place, tier: Tier, part_labels: [Text]) -> Track {
  proved require is_valid(track) and parent.tier.parts() == tier and part_labels.size > 0
  proved require parent.index < track.on(parent.tier).size
    and track.at(parent).end == track.at(parent).start + 1
  proved require every each in track.on(tier) {
    each.end <= track.at(parent).start or track.at(parent).end <= each.start
  }

  claim is_valid(result) and result.speaker == track.speaker
  claim adds_no_time(track.boundaries, result.boundaries)
  claim keeps_labels(track, result, "")
  claim is_divided(track, result, parent, part_labels)

  start = track.at(parent).start
  index = track.on(tier).partition_point(each => each.start < start)
  parts = List.filled_by(part_labels.size, n => Annotation {
    start: start + n,
    end: start + n + 1,
    label: part_labels[n],
  })

  var edited = copy track
  boundaries.insert(edit edited, start + 1, List<Millis?>.filled(part_labels.size - 1, none))
  spec spaced = edited
  prove every at, each in track.on(tier) {
    (each.end <= start) == (at < index) and (start + 1 <= each.start) == (index <= at)
  }

  edited.on(tier) = edited.on(tier)[..index] + parts + edited.on(tier)[index..]
  prove in_order(edited.on(tier))
  prove is_layered(edited)
  prove every at in start..start + part_labels.size {
    edited.on(tier)[index + at - start].start == at and touches(edited.on(tier), at)
  }

  prove every at: Int {
    if touches(spaced.on(tier), at) { touches(edited.on(tier), at) }
  }

  prove every at in 0..edited.boundaries.size { is_in_use(edited, at) }
  proof splice_is_at(track.on(tier), start, start + 1, index, index)
  prove rows_on(edited, tier)
    == rows_on(spaced, tier)[..index]
      + part_rows(track, parent, part_labels)
      + rows_on(spaced, tier)[index..]
  edited
}

// The parts are where the parent is, and every other annotation has the label and times that it
// had.
pub spec fn is_divided(before: Track, after: Track, parent: Place, part_labels: [Text]) -> Bool {
  opaque

  span = before.at(parent)
  parts = tier_under(parent) else return false
  every tier: Tier {
    rows_on(after, tier)
      == if tier == parts {
        spliced(
          before.boundaries,
          before.on(tier),
          span.start,
          span.end,
          part_rows(before, parent, part_labels),
        )
      } else {
        rows_on(before, tier)
      }
  }
}

// Only the parent's own edges have a time.
spec fn part_rows(track: Track, parent: Place, part_labels: [Text]) -> [Row] {
  whole = row_of(track.boundaries, track.at(parent))
  range_list(0, part_labels.size).map(n => Row {
    start: if n == 0 { whole.start } else { none },
    end: if n == part_labels.size - 1 { whole.end } else { none },
    label: part_labels[n].bytes,
  })
}

pub fn translate(track: Track, utterance: Place, label: Str) -> Track {
  proved require is_valid(track)
  claim if succeeds { is_valid(result) and result.speaker == track.speaker }
  claim if succeeds and has_room(track) { has_room(result) }
  claim if succeeds { result.boundaries == track.boundaries }
  claim if succeeds { keeps_labels(track, result, "") }
  claim if succeeds { is_translated(track, result, utterance, label) }

  if utterance.tier != :utterance { fail Refusal.not_an_utterance }
  if track.inside(utterance, :translation).first() is some(other) {
    fail Refusal.translated(name(track, other))
  }

  parent = track.at(utterance)
  index = track.on(:translation).partition_point(each => each.start < parent.start)
  var edited = copy track
  edited.on(:translation).insert(index, Annotation { ..parent, label })
  if squeezing.squeezes_more(track, edited) { fail Refusal.no_length(name(track, utterance)) }
  edited
}

// There's one more translation, on that utterance, and nothing else has changed.
pub spec fn is_translated(before: Track, after: Track, utterance: Place, label: Str) -> Bool {
  opaque

  added = Annotation { ..before.at(utterance), label }
  earlier = before.on(:translation)
  utterance.tier == :utterance
    and after.boundaries == before.boundaries
    and (every tier: Tier { tier == :translation or after.on(tier) == before.on(tier) })
    and any at in 0..earlier.size + 1 {
      after.on(:translation) == earlier[..at] + [added] + earlier[at..]
    }
}
