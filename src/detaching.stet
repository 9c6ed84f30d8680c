// Parts an annotation from a neighbor or a parent that shares its edge, so that it can move alone.
part proofs/detaching

import ./boundaries { pushed }
import ./labels { labels_on, same_labels }
import ./layers { has_room, is_layered, is_valid, keeps_parents, uses_every_boundary }
import ./rows { is_in_family, nests, time_at }
import ./times { Millis }
import ./tracks { Annotation, Place, Tier, Track, is_in_use }

// Returns the track with the target's family parted from whatever shares the chosen edges.
pub fn detached(track: Track, target: Place, at_start: Bool, at_end: Bool) -> Track {
  proved require is_valid(track)
    and target.tier != :translation
    and target.index < track.on(target.tier).size
  claim is_layered(result) and uses_every_boundary(result) and result.speaker == track.speaker
  claim same_labels(track, result) and keeps_parents(track, result)
  claim if has_room(track) { has_room(result) }
  claim every tier: Tier { result.on(tier).size == track.on(tier).size }
  claim layout_of(track, result, target).fits(track.boundaries, result.boundaries)
  claim every at, boundary in result.boundaries {
    boundary == track.boundaries[layout_of(track, result, target).origin(at)]
  }

  claim every tier: Tier {
    every index, was in track.on(tier) {
      is_placed(
        layout_of(track, result, target),
        was.start,
        result.on(tier)[index].start,
        is_in_family(track, target, tier, was),
        at_start,
        at_end,
      )
        and is_placed(
          layout_of(track, result, target),
          was.end,
          result.on(tier)[index].end,
          is_in_family(track, target, tier, was),
          at_start,
          at_end,
        )
    }
  }

  span = track.at(target)
  prove every tier: Tier {
    every each in track.on(tier) {
      if each.start < span.end and span.start < each.end {
        if tier.follows(target.tier) {
          is_in_family(track, target, tier, each)
        } else {
          each.start <= span.start and span.end <= each.end
        }
      }
    }
  } by {
    // Annotations never cross, so one that meets the target is inside it or all around it.
    nests(track, target, tier, each)
  }

  var edited = copy track
  if at_end { detach_end(edit edited, target.tier, span.end) }
  if at_start { detach_start(edit edited, target.tier, span.start) }
  edited
}

// Gives the annotation on `top` and its dependents their own copy of a start that they share with a
// neighbor or a parent, just inside it.
fn detach_start(edit track: Track, top: Tier, start: Size) {
  proved require is_layered(track) and uses_every_boundary(track) and top != :translation
  proved require any each in track.on(top) { each.start == start }
  claim is_layered(track) and uses_every_boundary(track)
  claim same_labels(old track, track)
  claim keeps_parents(old track, track)
  claim start_is_detached(old track, track, top, start)

  is_shared = Tier.all.any(tier => {
    track.on(tier).any(each => each.end == start or (each.start == start and not tier.follows(top)))
  })

  if not is_shared { return }

  boundaries.insert(edit track, start + 1, [track.boundaries[start]])
  spec spaced = track
  for tier in Tier.all {
    if tier.follows(top) { replace_start(edit track.on(tier), start, start + 1) }
  }

  prove every tier: Tier {
    track.on(tier).size == spaced.on(tier).size and every at, each in spaced.on(tier) {
      track.on(tier)[at].end == each.end
        and track.on(tier)[at].start
          == if each.start == start and tier.follows(top) { start + 1 } else { each.start }
    }
  }

  prove is_layered(track)
  prove is_in_use(track, start) and is_in_use(track, start + 1)
}

fn detach_end(edit track: Track, top: Tier, end: Size) {
  proved require is_layered(track) and uses_every_boundary(track) and top != :translation
  proved require any each in track.on(top) { each.end == end }
  claim is_layered(track) and uses_every_boundary(track)
  claim same_labels(old track, track)
  claim keeps_parents(old track, track)
  claim end_is_detached(old track, track, top, end)

  is_shared = Tier.all.any(tier => {
    track.on(tier).any(each => each.start == end or (each.end == end and not tier.follows(top)))
  })

  if not is_shared { return }

  boundaries.insert(edit track, end, [track.boundaries[end]])
  spec spaced = track
  for tier in Tier.all {
    if tier.follows(top) { replace_end(edit track.on(tier), end + 1, end) }
  }

  prove every tier: Tier {
    track.on(tier).size == spaced.on(tier).size and every at, each in spaced.on(tier) {
      track.on(tier)[at].start == each.start
        and track.on(tier)[at].end
          == if each.end == end + 1 and tier.follows(top) { end } else { each.end }
    }
  }

  prove is_layered(track)
  prove is_in_use(track, end) and is_in_use(track, end + 1)
}

fn replace_start(edit tier: List<Annotation>, from: Size, to: Size) {
  claim tier.size == old tier.size and labels_on(tier) == labels_on(old tier)
  claim every at, each in old tier {
    tier[at].end == each.end and tier[at].start == if each.start == from { to } else { each.start }
  }

  for edit each in tier {
    if each.start == from { each.start = to }
  }
}

fn replace_end(edit tier: List<Annotation>, from: Size, to: Size) {
  claim tier.size == old tier.size and labels_on(tier) == labels_on(old tier)
  claim every at, each in old tier {
    tier[at].start == each.start and tier[at].end == if each.end == from { to } else { each.end }
  }

  for edit each in tier {
    if each.end == from { each.end = to }
  }
}

// ## Terms for claims

// Where a target was, and how many copies of its start and its end were put in, which is 0 or 1.
pub spec data Layout { start: Int, end: Int, start_copies: Int, end_copies: Int }

pub spec fn layout_of(before: Track, after: Track, target: Place) -> Layout {
  span = before.at(target)
  start_copies = after.at(target).start - span.start
  Layout {
    start: span.start,
    end: span.end,
    start_copies,
    end_copies: after.boundaries.size - before.boundaries.size - start_copies,
  }
}

pub spec fn Layout.fits(self, table: [Millis?], new_table: [Millis?]) -> Bool {
  0 <= @start < @end < table.size
    and 0 <= @start_copies <= 1
    and 0 <= @end_copies <= 1
    and new_table.size == table.size + @start_copies + @end_copies
}

// Says whether the boundary that's now at `at` is one of the target's.
pub spec fn Layout.is_inside(self, at: Int) -> Bool { @start <= at - @start_copies <= @end }

// Where the boundary that's now at `at` was.
pub spec fn Layout.origin(self, at: Int) -> Int {
  if at - @start_copies < @start {
    at
  } else if @is_inside(at) {
    at - @start_copies
  } else {
    at - @start_copies - @end_copies
  }
}

// The edge that was at `from` is now at `to`. It's on one of the target's boundaries if it's in the
// target's family, or shares an edge of the target that wasn't detached.
pub spec fn is_placed(
  layout: Layout,
  from: Int,
  to: Int,
  is_family: Bool,
  at_start: Bool,
  at_end: Bool,
) -> Bool {
  layout.origin(to) == from
    and layout.is_inside(to)
      == (is_family
        or (from == layout.start and not at_start)
        or (from == layout.end and not at_end))
}
