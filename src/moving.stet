// Edits that change times. None of them changes the order of annotations, or any label.
part proofs/moving

import ./boundaries { Clash, is_settled, pushed, settles_to }
import ./labels { labels_on, same_labels }
import ./layers { has_room, is_layered, is_valid, keeps_parents, times_rise, uses_every_boundary }
import ./refusals { Refusal, name }
import ./rows { is_in_family, nests, time_at }
import ./squeezing
import ./times { Millis, adds_no_time }
import ./tracks { Annotation, Place, Tier, Track, is_in_use }

// What's to become of an annotation's start or end.
pub type Edge = stays | goes_to(Millis) | loses_its_time

// Whatever shares a boundary moves with it. If `is_alone`, only the annotation's own dependents do.
pub fn move_edges(track: Track, target: Place, start: Edge, end: Edge, is_alone: Bool) -> Track {
  proved require is_valid(track)
  claim if succeeds { is_valid(result) and result.speaker == track.speaker }
  claim if succeeds and has_room(track) { has_room(result) }
  claim if succeeds { same_labels(track, result) and keeps_parents(track, result) }
  claim if succeeds { is_moved(track, result, target, start, end, is_alone) }

  if target.tier == :translation { fail Refusal.follows_utterance }
  if start is :goes_to(from) and end is :goes_to(to) and to <= from { fail Refusal.ends_too_soon }

  span = track.at(target)
  var wanted = copy track.boundaries
  retime(edit wanted[span.start], start)
  retime(edit wanted[span.end], end)
  retimed(track, target, wanted, is_alone and start != :stays, is_alone and end != :stays)
}

// The target's start and end have the times that were asked for.
pub spec fn is_moved(
  before: Track,
  after: Track,
  target: Place,
  start: Edge,
  end: Edge,
  is_alone: Bool,
) -> Bool {
  opaque

  span = before.at(target)
  wanted = before.boundaries
    .with_item_at(span.start, asked(start, before.boundaries[span.start]))
    .with_item_at(span.end, asked(end, before.boundaries[span.end]))
  is_retimed(before, after, target, wanted, is_alone)
}

spec fn asked(edge: Edge, time: Millis?) -> Millis? {
  match edge {
    :stays => time
    :goes_to(given) => given
    :loses_its_time => none
  }
}

fn retime(edit boundary: Millis?, edge: Edge) {
  match edge {
    :stays => {}
    :goes_to(time) => boundary = time
    :loses_its_time => boundary = none
  }
}

// Adds `offset` to every measured time in an annotation, from its start to its end.
pub fn shift(track: Track, target: Place, offset: Int, is_alone: Bool) -> Track {
  proved require is_valid(track)
  claim if succeeds { is_valid(result) and result.speaker == track.speaker }
  claim if succeeds and has_room(track) { has_room(result) }
  claim if succeeds { same_labels(track, result) and keeps_parents(track, result) }
  claim if succeeds { only_shifts(track.boundaries, result.boundaries, offset) }
  claim if succeeds { is_shifted(track, result, target, offset, is_alone) }

  if target.tier == :translation { fail Refusal.follows_utterance }

  span = track.at(target)
  if track.boundaries[span.start..span.end + 1].all(each => each is none) {
    fail Refusal.nothing_measured(name(track, target))
  }

  var wanted = copy track.boundaries
  for at in span.start..span.end + 1 {
    // This is the `wanted` that `is_shifted` says there is.
    invariant is_offset(track.boundaries, wanted, span.start, at - 1, offset)

    time = track.boundaries[at] else continue
    shifted = Int(time).checked_add(offset) else fail Refusal.out_of_range
    wanted[at] = u32.of(shifted) else fail Refusal.out_of_range
  }

  detaches_start = is_alone and track.boundaries[span.start] is not none
  detaches_end = is_alone and track.boundaries[span.end] is not none
  retimed(track, target, wanted, detaches_start, detaches_end)
}

// Each measured time from the target's start to its end is `offset` later.
pub spec fn is_shifted(
  before: Track,
  after: Track,
  target: Place,
  offset: Int,
  is_alone: Bool,
) -> Bool {
  opaque

  any wanted: List<Millis?> {
    is_offset(before.boundaries, wanted, before.at(target).start, before.at(target).end, offset)
      and is_retimed(before, after, target, wanted, is_alone)
  }
}

// `wanted` is `table`, with `offset` added to each time from `first` to `last` and to no other.
spec fn is_offset(table: [Millis?], wanted: [Millis?], first: Int, last: Int, offset: Int) -> Bool {
  wanted.size == table.size and every at, boundary in table {
    if first <= at <= last and boundary is some(time) {
      wanted[at] is some(shifted) and Int(shifted) == time + offset
    } else {
      wanted[at] == boundary
    }
  }
}

spec fn only_shifts(before: [Millis?], after: [Millis?], offset: Int) -> Bool {
  every boundary in after {
    if boundary is some(time) {
      before.has(time) or any source in before { source is some(was) and Int(time) == was + offset }
    }
  }
}

// Gives the boundaries from `target`'s start to its end the times that they have in `wanted`.
fn retimed(
  track: Track,
  target: Place,
  wanted: [Millis?],
  detaches_start: Bool,
  detaches_end: Bool,
) -> Track {
  proved require is_valid(track) and target.tier != :translation
  proved require target.index < track.on(target.tier).size
  proved require changes_only(
    track.boundaries,
    wanted,
    track.at(target).start,
    track.at(target).end,
  )

  claim if succeeds { is_valid(result) and result.speaker == track.speaker }
  claim if succeeds and has_room(track) { has_room(result) }
  claim if succeeds { same_labels(track, result) and keeps_parents(track, result) }
  claim if succeeds { adds_no_time(track.boundaries + wanted, result.boundaries) }
  claim if succeeds and not detaches_start and not detaches_end {
    is_retimed(track, result, target, wanted, false)
  }

  claim if succeeds
      and (detaches_start
        or wanted[track.at(target).start] == track.boundaries[track.at(target).start])
      and (detaches_end or wanted[track.at(target).end] == track.boundaries[track.at(target).end]) {
    is_retimed(track, result, target, wanted, true)
  }

  span = track.at(target)
  before = detached(track, target, detaches_start, detaches_end)
  var after = copy before
  start = before.at(target).start
  spec layout = layout_of(track, before, target)
  for step in 0..span.end - span.start + 1 {
    invariant after.tiers == before.tiers
      and after.speaker == before.speaker
      and after.boundaries.size == before.boundaries.size
    invariant every at, boundary in after.boundaries {
      boundary
        == if start <= at < start + step {
          wanted[layout.origin(at)]
        } else {
          before.boundaries[at]
        }
    }

    after.boundaries[start + step] = wanted[span.start + step]
  }

  prove every at: Int { is_in_use(after, at) == is_in_use(before, at) }

  // Each edge is now on a boundary with the time that's expected for it, so only settling is left.
  prove every tier: Tier {
    every index, was in track.on(tier) {
      is_written(track, wanted, was.start, after, after.on(tier)[index].start, layout)
        and is_written(track, wanted, was.end, after, after.on(tier)[index].end, layout)
    }
  }

  proof ties_are_asked_for(track.boundaries, wanted, after.boundaries, layout)
  settled(before, after)
}

// Each annotation that follows the target has the times in `wanted`, and each other has its own.
spec fn is_retimed(
  before: Track,
  after: Track,
  target: Place,
  wanted: [Millis?],
  is_alone: Bool,
) -> Bool {
  opaque

  every tier: Tier {
    after.on(tier).size == before.on(tier).size and every index, was in before.on(tier) {
      has_times(
        before.boundaries,
        wanted,
        was,
        after.boundaries,
        after.on(tier)[index],
        not is_alone or is_in_family(before, target, tier, was),
      )
    }
  }
}

spec fn has_times(
  table: [Millis?],
  wanted: [Millis?],
  was: Annotation,
  new_table: [Millis?],
  now: Annotation,
  follows: Bool,
) -> Bool {
  start = time_at(if follows { wanted } else { table }, was.start)
  end = time_at(if follows { wanted } else { table }, was.end)
  ends_up(table, wanted, was.start, start, time_at(new_table, now.start))
    and ends_up(table, wanted, was.end, end, time_at(new_table, now.end))
}

// An edge has the time that's expected. If that's none, it may be caught between a boundary that
// had some time and one that's to have the same, and then it can only be at that time too.
spec fn ends_up(
  table: [Millis?],
  wanted: [Millis?],
  boundary: Int,
  expected: Millis?,
  time: Millis?,
) -> Bool {
  time == expected or (expected is none and is_caught(table, wanted, boundary, time))
}

spec fn is_caught(table: [Millis?], wanted: [Millis?], boundary: Int, time: Millis?) -> Bool {
  opaque

  any had in 0..table.size {
    any given in 0..wanted.size {
      table[had] == time
        and wanted[given] == time
        and min(had, given) <= boundary <= max(had, given)
    }
  }
}

// ## Moving alone

// Returns the track with the target's family parted from whatever shares the chosen edges.
fn detached(track: Track, target: Place, at_start: Bool, at_end: Bool) -> Track {
  proved require is_valid(track)
    and target.tier != :translation
    and target.index < track.on(target.tier).size
  claim is_layered(result) and uses_every_boundary(result) and result.speaker == track.speaker
  claim same_labels(track, result) and keeps_parents(track, result)
  claim if has_room(track) { has_room(result) }
  claim every tier: Tier { result.on(tier).size == track.on(tier).size }
  claim layout_of(track, result, target).fits(track.boundaries, result.boundaries)
  claim every at, boundary in result.boundaries {
    boundary == track.boundaries[layout_of(track, result, target).origin(at)]
  }

  claim every tier: Tier {
    every index, was in track.on(tier) {
      is_placed(
        layout_of(track, result, target),
        was.start,
        result.on(tier)[index].start,
        is_in_family(track, target, tier, was),
        at_start,
        at_end,
      )
        and is_placed(
          layout_of(track, result, target),
          was.end,
          result.on(tier)[index].end,
          is_in_family(track, target, tier, was),
          at_start,
          at_end,
        )
    }
  }

  span = track.at(target)
  prove every tier: Tier {
    every each in track.on(tier) {
      if each.start < span.end and span.start < each.end {
        if tier.follows(target.tier) {
          is_in_family(track, target, tier, each)
        } else {
          each.start <= span.start and span.end <= each.end
        }
      }
    }
  } by {
    nests(track, target, tier, each)
  }

  var edited = copy track
  if at_end { detach_end(edit edited, target.tier, span.end) }
  if at_start { detach_start(edit edited, target.tier, span.start) }
  edited
}

// Gives the annotation on `top` and its dependents their own copy of a start that they share with a
// neighbor or a parent, just inside it.
fn detach_start(edit track: Track, top: Tier, start: Size) {
  proved require is_layered(track) and uses_every_boundary(track) and top != :translation
  proved require any each in track.on(top) { each.start == start }
  claim is_layered(track) and uses_every_boundary(track)
  claim same_labels(old track, track)
  claim keeps_parents(old track, track)
  claim start_is_detached(old track, track, top, start)

  is_shared = Tier.all.any(tier => {
    track.on(tier).any(each => each.end == start or (each.start == start and not tier.follows(top)))
  })

  if not is_shared { return }

  boundaries.insert(edit track, start + 1, [track.boundaries[start]])
  spec spaced = track
  for tier in Tier.all {
    if tier.follows(top) { replace_start(edit track.on(tier), start, start + 1) }
  }

  prove every tier: Tier {
    track.on(tier).size == spaced.on(tier).size and every at, each in spaced.on(tier) {
      track.on(tier)[at].end == each.end
        and track.on(tier)[at].start
          == if each.start == start and tier.follows(top) { start + 1 } else { each.start }
    }
  }

  prove is_layered(track)
  prove is_in_use(track, start) and is_in_use(track, start + 1)
}

fn detach_end(edit track: Track, top: Tier, end: Size) {
  proved require is_layered(track) and uses_every_boundary(track) and top != :translation
  proved require any each in track.on(top) { each.end == end }
  claim is_layered(track) and uses_every_boundary(track)
  claim same_labels(old track, track)
  claim keeps_parents(old track, track)
  claim end_is_detached(old track, track, top, end)

  is_shared = Tier.all.any(tier => {
    track.on(tier).any(each => each.start == end or (each.end == end and not tier.follows(top)))
  })

  if not is_shared { return }

  boundaries.insert(edit track, end, [track.boundaries[end]])
  spec spaced = track
  for tier in Tier.all {
    if tier.follows(top) { replace_end(edit track.on(tier), end + 1, end) }
  }

  prove every tier: Tier {
    track.on(tier).size == spaced.on(tier).size and every at, each in spaced.on(tier) {
      track.on(tier)[at].start == each.start
        and track.on(tier)[at].end
          == if each.end == end + 1 and tier.follows(top) { end } else { each.end }
    }
  }

  prove is_layered(track)
  prove is_in_use(track, end) and is_in_use(track, end + 1)
}

fn replace_start(edit tier: List<Annotation>, from: Size, to: Size) {
  claim tier.size == old tier.size and labels_on(tier) == labels_on(old tier)
  claim every at, each in old tier {
    tier[at].end == each.end and tier[at].start == if each.start == from { to } else { each.start }
  }

  for edit each in tier {
    if each.start == from { each.start = to }
  }
}

fn replace_end(edit tier: List<Annotation>, from: Size, to: Size) {
  claim tier.size == old tier.size and labels_on(tier) == labels_on(old tier)
  claim every at, each in old tier {
    tier[at].start == each.start and tier[at].end == if each.end == from { to } else { each.end }
  }

  for edit each in tier {
    if each.end == from { each.end = to }
  }
}

// `before` and `after` differ only in their times.
fn settled(before: Track, after: Track) -> Track {
  proved require is_layered(before) and is_layered(after) and uses_every_boundary(after)
  claim if succeeds { is_valid(result) and result.speaker == after.speaker }
  claim if succeeds and has_room(before) { has_room(result) }
  claim if succeeds { same_labels(after, result) and keeps_parents(after, result) }
  claim if succeeds { is_settled(after, result) }
  claim if succeeds { adds_no_time(after.boundaries, result.boundaries) }

  var edited = copy after
  clash = boundaries.settle(edit edited)
  if clash is not none or squeezing.squeezes_more(before, edited) {
    fail explain(before, after, clash)
  }

  edited
}

// ## Saying what's in the way

// Names all that a move would squeeze out, whether against a limit or against another time.
// `clash` is only the first such time, and a move of both edges can squeeze out a label at each.
fn explain(before: Track, after: Track, clash: Clash?) -> Refusal {
  stretches = passed_over(before.boundaries, after.boundaries)
  var squeezed = squeezing.newly_squeezed(before, after) + Tier.all.flat_map(tier => {
    stretches.flat_map(((from, to)) => before.between(tier, from, to))
  })

  if squeezed.is_empty() and clash is some(crossed) {
    return closed_pause(before, crossed.first + 1)
  }

  squeezed.sort_by(place => (Int(place.tier), place.index))
  squeezed.dedup()
  labeled = squeezed.filter(place => not before.at(place).label.is_empty())
  if labeled.is_empty() { return :no_room([name(before, squeezed[0])]) }
  :discards(labeled.map(place => name(before, place)))
}

// Returns the stretch around each moved boundary, as far as the measured ones that it has reached
// or passed. They're in order.
fn passed_over(before: [Millis?], after: [Millis?]) -> List<(Size, Size)> {
  var stretches = List<(Size, Size)>()
  for mover, boundary in after {
    if boundary == before[mover] { continue }
    moved = boundary else continue

    var from = mover, to = mover
    for at in reverse 0..mover {
      if (after[at] else continue) < moved { break }
      from = at
    }

    for at in mover + 1..after.size {
      if (after[at] else continue) > moved { break }
      to = at
    }

    if from < to { stretches.push((from, to)) }
  }

  stretches
}

// No annotation is squeezed, so `slot` is a pause, and what's on either side of it would cross.
fn closed_pause(track: Track, slot: Size) -> Refusal {
  parent = boundaries.covering(track, :word, slot) else boundaries.covering(track, :utterance, slot)
  siblings = if parent is some(place) { track.parts_of(place) } else { track.utterances() }
  left = siblings.last_where(place => track.at(place).end < slot)
  right = siblings.first_where(place => track.at(place).start >= slot)
  if left is some(first) and right is some(second) {
    return :would_overlap(name(track, first), name(track, second))
  }

  child = left else right else panic("a parent with no parts would have been squeezed")
  :would_stray(name(track, child), name(track, parent else panic("a pause has two sides")))
}
