// Edits that change times. None of them changes the order of annotations, or any label.
import ./boundaries { Clash }
import ./labels { labels_on, same_labels }
import ./layers { is_layered, is_valid, uses_every_boundary }
import ./refusals { Refusal, name }
import ./times { Millis, adds_no_time }
import ./tracks { Annotation, Place, Tier, Track, is_in_use }

// What's to become of an annotation's start or end.
pub type Edge = stays | goes_to(Millis) | loses_its_time

// Whatever shares a boundary moves with it. If `is_alone`, only the annotation's own dependents do.
pub fn move_edges(track: Track, target: Place, start: Edge, end: Edge, is_alone: Bool) -> Track {
  proved require is_valid(track)
  claim if succeeds { is_valid(result) and result.speaker == track.speaker }
  claim if succeeds { same_labels(track, result) }

  if target.tier == :translation { fail Refusal.follows_utterance }
  if start is :goes_to(from) and end is :goes_to(to) and to <= from { fail Refusal.ends_too_soon }

  span = track.at(target)
  var wanted = copy track.boundaries
  retime(edit wanted[span.start], start)
  retime(edit wanted[span.end], end)
  retimed(track, target, wanted, is_alone and start != :stays, is_alone and end != :stays)
}

fn retime(edit boundary: Millis?, edge: Edge) {
  match edge {
    :stays => {}
    :goes_to(time) => boundary = time
    :loses_its_time => boundary = none
  }
}

// Adds `offset` to every measured time in an annotation, from its start to its end.
pub fn shift(track: Track, target: Place, offset: Int, is_alone: Bool) -> Track {
  proved require is_valid(track)
  claim if succeeds { is_valid(result) and result.speaker == track.speaker }
  claim if succeeds { same_labels(track, result) }
  claim if succeeds { only_shifts(track.boundaries, result.boundaries, offset) }

  if target.tier == :translation { fail Refusal.follows_utterance }

  span = track.at(target)
  if track.boundaries[span.start..span.end + 1].all(each => each is none) {
    fail Refusal.nothing_measured(name(track, target))
  }

  var wanted = copy track.boundaries
  for at in span.start..span.end + 1 {
    time = track.boundaries[at] else continue
    shifted = Int(time).checked_add(offset) else fail Refusal.out_of_range
    wanted[at] = u32.of(shifted) else fail Refusal.out_of_range
  }

  detaches_start = is_alone and track.boundaries[span.start] is not none
  detaches_end = is_alone and track.boundaries[span.end] is not none
  retimed(track, target, wanted, detaches_start, detaches_end)
}

spec fn only_shifts(before: [Millis?], after: [Millis?], offset: Int) -> Bool {
  every boundary in after {
    if boundary is some(time) {
      before.has(time) or any source in before { source is some(was) and Int(time) == was + offset }
    }
  }
}

// Gives the boundaries from `target`'s start to its end the times that they have in `wanted`.
fn retimed(
  track: Track,
  target: Place,
  wanted: [Millis?],
  detaches_start: Bool,
  detaches_end: Bool,
) -> Track {
  proved require is_valid(track) and target.tier != :translation
  claim if succeeds { is_valid(result) and result.speaker == track.speaker }
  claim if succeeds { same_labels(track, result) }
  claim if succeeds { adds_no_time(track.boundaries + wanted, result.boundaries) }

  span = track.at(target)
  var before = copy track
  if detaches_end { detach_end(edit before, target.tier, span.end) }
  if detaches_start { detach_start(edit before, target.tier, span.start) }

  var after = copy before
  start = before.at(target).start
  for step in 0..span.end - span.start + 1 {
    after.boundaries[start + step] = wanted[span.start + step]
  }

  settled(before, after)
}

// ## Moving alone

// Gives the annotation on `top` and its dependents their own copy of a start that they share with a
// neighbor or a parent, just inside it.
fn detach_start(edit track: Track, top: Tier, start: Size) {
  proved require is_layered(track) and uses_every_boundary(track) and top != :translation
  proved require any each in track.on(top) { each.start == start }
  claim is_layered(track) and uses_every_boundary(track)
  claim same_labels(old track, track)
  claim adds_no_time(old track.boundaries, track.boundaries)

  is_shared = Tier.all.any(tier => {
    track.on(tier).any(each => each.end == start or (each.start == start and not tier.follows(top)))
  })

  if not is_shared { return }

  boundaries.insert(edit track, start + 1, [track.boundaries[start]])
  spec spaced = track
  for tier in Tier.all {
    if tier.follows(top) { replace_start(edit track.on(tier), start, start + 1) }
  }

  prove every tier: Tier {
    track.on(tier).size == spaced.on(tier).size and every at, each in spaced.on(tier) {
      track.on(tier)[at].end == each.end
        and track.on(tier)[at].start
          == if each.start == start and tier.follows(top) { start + 1 } else { each.start }
    }
  } by {
    cases tier
  }

  prove is_layered(track)
  prove is_in_use(track, start) and is_in_use(track, start + 1)
  prove every at: Int {
    if at != start and is_in_use(spaced, at) { is_in_use(track, at) }
  }
}

fn detach_end(edit track: Track, top: Tier, end: Size) {
  proved require is_layered(track) and uses_every_boundary(track) and top != :translation
  proved require any each in track.on(top) { each.end == end }
  claim is_layered(track) and uses_every_boundary(track)
  claim same_labels(old track, track)
  claim adds_no_time(old track.boundaries, track.boundaries)

  is_shared = Tier.all.any(tier => {
    track.on(tier).any(each => each.start == end or (each.end == end and not tier.follows(top)))
  })

  if not is_shared { return }

  boundaries.insert(edit track, end, [track.boundaries[end]])
  spec spaced = track
  for tier in Tier.all {
    if tier.follows(top) { replace_end(edit track.on(tier), end + 1, end) }
  }

  prove every tier: Tier {
    track.on(tier).size == spaced.on(tier).size and every at, each in spaced.on(tier) {
      track.on(tier)[at].start == each.start
        and track.on(tier)[at].end
          == if each.end == end + 1 and tier.follows(top) { end } else { each.end }
    }
  } by {
    cases tier
  }

  prove is_layered(track)
  prove is_in_use(track, end) and is_in_use(track, end + 1)
  prove every at: Int {
    if at != end + 1 and is_in_use(spaced, at) { is_in_use(track, at) }
  }
}

fn replace_start(edit tier: List<Annotation>, from: Size, to: Size) {
  claim tier.size == old tier.size and labels_on(tier) == labels_on(old tier)
  claim every at, each in old tier {
    tier[at].end == each.end and tier[at].start == if each.start == from { to } else { each.start }
  }

  for edit each in tier {
    if each.start == from { each.start = to }
  }
}

fn replace_end(edit tier: List<Annotation>, from: Size, to: Size) {
  claim tier.size == old tier.size and labels_on(tier) == labels_on(old tier)
  claim every at, each in old tier {
    tier[at].start == each.start and tier[at].end == if each.end == from { to } else { each.end }
  }

  for edit each in tier {
    if each.end == from { each.end = to }
  }
}

// `before` and `after` differ only in their times.
fn settled(before: Track, after: Track) -> Track {
  proved require is_layered(after) and uses_every_boundary(after)
  claim if succeeds { is_valid(result) and result.speaker == after.speaker }
  claim if succeeds { same_labels(after, result) }
  claim if succeeds { adds_no_time(after.boundaries, result.boundaries) }

  var edited = copy after
  if boundaries.settle(edit edited) is some(clash) { fail explain(before, after, clash) }
  edited
}

// ## Saying what's in the way

fn explain(before: Track, after: Track, clash: Clash) -> Refusal {
  // `clash` is only the first. A move of both edges can squeeze out a label at each.
  stretches = passed_over(before.boundaries, after.boundaries)
  squeezed = Tier.all.flat_map(tier => {
    stretches.flat_map(((from, to)) => before.between(tier, from, to))
  })

  if squeezed.is_empty() { return closed_pause(before, clash.first + 1) }

  labeled = squeezed.filter(place => not before.at(place).label.is_empty())
  if labeled.is_empty() { return :no_room(name(before, squeezed[0])) }
  :discards(labeled.map(place => name(before, place)))
}

// Returns the stretch around each moved boundary, as far as the measured ones that it has reached
// or passed. They're in order.
fn passed_over(before: [Millis?], after: [Millis?]) -> List<(Size, Size)> {
  var stretches = List<(Size, Size)>()
  for mover, boundary in after {
    if boundary == before[mover] { continue }
    moved = boundary else continue

    var from = mover, to = mover
    for at in reverse 0..mover {
      if (after[at] else continue) < moved { break }
      from = at
    }

    for at in mover + 1..after.size {
      if (after[at] else continue) > moved { break }
      to = at
    }

    if from < to { stretches.push((from, to)) }
  }

  stretches
}

// No annotation is squeezed, so `slot` is a pause, and what's on either side of it would cross.
fn closed_pause(track: Track, slot: Size) -> Refusal {
  parent = boundaries.covering(track, :word, slot) else boundaries.covering(track, :utterance, slot)
  siblings = if parent is some(place) { track.parts_of(place) } else { track.utterances() }
  left = siblings.last_where(place => track.at(place).end < slot)
  right = siblings.first_where(place => track.at(place).start >= slot)
  if left is some(first) and right is some(second) {
    return :would_overlap(name(track, first), name(track, second))
  }

  child = left else right else panic("a parent with no parts would have been squeezed")
  :would_stray(name(track, child), name(track, parent else panic("a pause has two sides")))
}
