// Edits that change times. None of them changes the order of annotations, or any label.
part proofs/moving

import ./boundaries { is_settled, settles_to }
import ./collisions
import ./detaching { Layout, detached, layout_of }
import ./labels { same_labels }
import ./layers { has_room, is_layered, is_valid, keeps_parents, times_rise, uses_every_boundary }
import ./refusals { Refusal, name }
import ./rows { is_in_family, time_at }
import ./squeezing
import ./times { Millis, adds_no_time }
import ./tracks { Annotation, Place, Tier, Track }

// What's to become of an annotation's start or end.
pub type Edge = stays | goes_to(Millis) | loses_its_time

// Whatever shares a boundary moves with it. If `is_alone`, only the annotation's own dependents do.
pub fn move_edges(track: Track, target: Place, start: Edge, end: Edge, is_alone: Bool) -> Track {
  proved require is_valid(track)
  claim if succeeds { is_valid(result) and result.speaker == track.speaker }
  claim if succeeds and has_room(track) { has_room(result) }
  claim if succeeds { same_labels(track, result) and keeps_parents(track, result) }
  claim if succeeds { is_moved(track, result, target, start, end, is_alone) }

  if target.tier == :translation { fail Refusal.follows_utterance }
  if start is :goes_to(from) and end is :goes_to(to) and to <= from { fail Refusal.ends_too_soon }

  span = track.at(target)
  var wanted = copy track.boundaries
  retime(edit wanted[span.start], start)
  retime(edit wanted[span.end], end)
  retimed(track, target, wanted, is_alone and start != :stays, is_alone and end != :stays)
}

fn retime(edit boundary: Millis?, edge: Edge) {
  match edge {
    :stays => {}
    :goes_to(time) => boundary = time
    :loses_its_time => boundary = none
  }
}

// Adds `offset` to every measured time in an annotation, from its start to its end.
pub fn shift(track: Track, target: Place, offset: Int, is_alone: Bool) -> Track {
  proved require is_valid(track)
  claim if succeeds { is_valid(result) and result.speaker == track.speaker }
  claim if succeeds and has_room(track) { has_room(result) }
  claim if succeeds { same_labels(track, result) and keeps_parents(track, result) }
  claim if succeeds { only_shifts(track.boundaries, result.boundaries, offset) }
  claim if succeeds { is_shifted(track, result, target, offset, is_alone) }

  if target.tier == :translation { fail Refusal.follows_utterance }

  span = track.at(target)
  if track.boundaries[span.start..span.end + 1].all(each => each is none) {
    fail Refusal.nothing_measured(name(track, target))
  }

  var wanted = copy track.boundaries
  for at in span.start..span.end + 1 {
    // This is the `wanted` that `is_shifted` says there is.
    invariant is_offset(track.boundaries, wanted, span.start, at - 1, offset)

    time = track.boundaries[at] else continue
    shifted = Int(time).checked_add(offset) else fail Refusal.out_of_range
    wanted[at] = u32.of(shifted) else fail Refusal.out_of_range
  }

  detaches_start = is_alone and track.boundaries[span.start] is not none
  detaches_end = is_alone and track.boundaries[span.end] is not none
  retimed(track, target, wanted, detaches_start, detaches_end)
}

// Gives the boundaries from `target`'s start to its end the times that they have in `wanted`.
fn retimed(
  track: Track,
  target: Place,
  wanted: [Millis?],
  detaches_start: Bool,
  detaches_end: Bool,
) -> Track {
  proved require is_valid(track) and target.tier != :translation
  proved require target.index < track.on(target.tier).size
  proved require changes_only(
    track.boundaries,
    wanted,
    track.at(target).start,
    track.at(target).end,
  )

  claim if succeeds { is_valid(result) and result.speaker == track.speaker }
  claim if succeeds and has_room(track) { has_room(result) }
  claim if succeeds { same_labels(track, result) and keeps_parents(track, result) }
  claim if succeeds { adds_no_time(track.boundaries + wanted, result.boundaries) }
  claim if succeeds and not detaches_start and not detaches_end {
    is_retimed(track, result, target, wanted, false)
  }

  claim if succeeds
      and (detaches_start
        or wanted[track.at(target).start] == track.boundaries[track.at(target).start])
      and (detaches_end or wanted[track.at(target).end] == track.boundaries[track.at(target).end]) {
    is_retimed(track, result, target, wanted, true)
  }

  span = track.at(target)
  before = detached(track, target, detaches_start, detaches_end)
  var after = copy before
  start = before.at(target).start
  spec layout = layout_of(track, before, target)
  for step in 0..span.end - span.start + 1 {
    after.boundaries[start + step] = wanted[span.start + step]
  }

  // Each edge is now on a boundary with the time that's expected for it, so only settling is left.
  prove every tier: Tier {
    every index, was in track.on(tier) {
      is_written(track, wanted, was.start, after, after.on(tier)[index].start, layout)
        and is_written(track, wanted, was.end, after, after.on(tier)[index].end, layout)
    }
  }

  proof ties_are_asked_for(track.boundaries, wanted, after.boundaries, layout)
  settled(before, after)
}

// `before` and `after` differ only in their times.
fn settled(before: Track, after: Track) -> Track {
  proved require is_layered(before) and is_layered(after) and uses_every_boundary(after)
  claim if succeeds { is_valid(result) and result.speaker == after.speaker }
  claim if succeeds and has_room(before) { has_room(result) }
  claim if succeeds { same_labels(after, result) and keeps_parents(after, result) }
  claim if succeeds { is_settled(after, result) }
  claim if succeeds { adds_no_time(after.boundaries, result.boundaries) }

  var edited = copy after
  clash = boundaries.settle(edit edited)
  if clash is not none or squeezing.squeezes_more(before, edited) {
    fail collisions.explain(before, after, clash)
  }

  edited
}

// ## Terms for claims

// The target's start and end have the times that were asked for.
pub spec fn is_moved(
  before: Track,
  after: Track,
  target: Place,
  start: Edge,
  end: Edge,
  is_alone: Bool,
) -> Bool {
  opaque

  span = before.at(target)
  wanted = before.boundaries
    .with_item_at(span.start, asked(start, before.boundaries[span.start]))
    .with_item_at(span.end, asked(end, before.boundaries[span.end]))
  is_retimed(before, after, target, wanted, is_alone)
}

spec fn asked(edge: Edge, time: Millis?) -> Millis? {
  match edge {
    :stays => time
    :goes_to(given) => given
    :loses_its_time => none
  }
}

// Each measured time from the target's start to its end is `offset` later.
pub spec fn is_shifted(
  before: Track,
  after: Track,
  target: Place,
  offset: Int,
  is_alone: Bool,
) -> Bool {
  opaque

  any wanted: List<Millis?> {
    is_offset(before.boundaries, wanted, before.at(target).start, before.at(target).end, offset)
      and is_retimed(before, after, target, wanted, is_alone)
  }
}

// `wanted` is `table`, with `offset` added to each time from `first` to `last` and to no other.
spec fn is_offset(table: [Millis?], wanted: [Millis?], first: Int, last: Int, offset: Int) -> Bool {
  wanted.size == table.size and every at, boundary in table {
    if first <= at <= last and boundary is some(time) {
      wanted[at] is some(shifted) and Int(shifted) == time + offset
    } else {
      wanted[at] == boundary
    }
  }
}

spec fn only_shifts(before: [Millis?], after: [Millis?], offset: Int) -> Bool {
  every boundary in after {
    if boundary is some(time) {
      before.has(time) or any source in before { source is some(was) and Int(time) == was + offset }
    }
  }
}

// Each annotation that follows the target has the times in `wanted`, and each other has its own.
spec fn is_retimed(
  before: Track,
  after: Track,
  target: Place,
  wanted: [Millis?],
  is_alone: Bool,
) -> Bool {
  opaque

  every tier: Tier {
    after.on(tier).size == before.on(tier).size and every index, was in before.on(tier) {
      has_times(
        before.boundaries,
        wanted,
        was,
        after.boundaries,
        after.on(tier)[index],
        not is_alone or is_in_family(before, target, tier, was),
      )
    }
  }
}

spec fn has_times(
  table: [Millis?],
  wanted: [Millis?],
  was: Annotation,
  new_table: [Millis?],
  now: Annotation,
  follows: Bool,
) -> Bool {
  start = time_at(if follows { wanted } else { table }, was.start)
  end = time_at(if follows { wanted } else { table }, was.end)
  ends_up(table, wanted, was.start, start, time_at(new_table, now.start))
    and ends_up(table, wanted, was.end, end, time_at(new_table, now.end))
}

// An edge has the time that's expected. If that's none, it may be caught between a boundary that
// had some time and one that's to have the same, and then it can only be at that time too.
spec fn ends_up(
  table: [Millis?],
  wanted: [Millis?],
  boundary: Int,
  expected: Millis?,
  time: Millis?,
) -> Bool {
  time == expected or (expected is none and is_caught(table, wanted, boundary, time))
}

spec fn is_caught(table: [Millis?], wanted: [Millis?], boundary: Int, time: Millis?) -> Bool {
  opaque

  any had in 0..table.size {
    any given in 0..wanted.size {
      table[had] == time
        and wanted[given] == time
        and min(had, given) <= boundary <= max(had, given)
    }
  }
}
