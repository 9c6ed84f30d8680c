// What makes a track valid, and the check for it.
import ./times { Millis }
import ./tracks { Annotation, Tier, Track, is_in_use }

// ## The rules

// Measured times agree with the table's order. So an annotation that comes before another, or lies
// inside it, by its boundaries does so by the clock too.
pub spec fn times_rise(boundaries: [Millis?]) -> Bool {
  every later in 0..boundaries.size {
    every earlier in 0..later {
      if boundaries[earlier] is some(a) and boundaries[later] is some(b) { a < b }
    }
  }
}

// Each annotation ends after it starts, and no later than any of those after it starts.
pub spec fn in_order(tier: [Annotation]) -> Bool {
  (every each in tier { each.start < each.end }) and every later in 0..tier.size {
    every earlier in 0..later { tier[earlier].end <= tier[later].start }
  }
}

pub spec fn never_overlap(tier: [Annotation], boundary_count: Int) -> Bool {
  in_order(tier) and every each in tier { each.end < boundary_count }
}

pub spec fn stay_inside(children: [Annotation], parents: [Annotation]) -> Bool {
  every child in children {
    any parent in parents { parent.start <= child.start and child.end <= parent.end }
  }
}

pub spec fn hang_from(children: [Annotation], parents: [Annotation]) -> Bool {
  every child in children {
    any parent in parents { parent.start == child.start and child.end == parent.end }
  }
}

pub spec fn is_layered(track: Track) -> Bool {
  (every tier in track.tiers { never_overlap(tier, track.boundaries.size) })
    and stay_inside(track.on(:word), track.on(:utterance))
    and stay_inside(track.on(:sound), track.on(:word))
    and hang_from(track.on(:translation), track.on(:utterance))
}

pub spec fn uses_every_boundary(track: Track) -> Bool {
  opaque

  every at in 0..track.boundaries.size { is_in_use(track, at) }
}

pub spec fn is_valid(track: Track) -> Bool {
  times_rise(track.boundaries) and is_layered(track) and uses_every_boundary(track)
}

// Nothing has to end by time 0 or start at the latest time, which would leave it no length. This
// isn't part of being valid, since a file that breaks it has to open to be mended.
pub spec fn has_room(track: Track) -> Bool {
  every tier: Tier {
    every each in track.on(tier) {
      every at, boundary in track.boundaries {
        (if each.end <= at { boundary != 0 }) and if at <= each.start { boundary != 4_294_967_295 }
      }
    }
  }
}

// Each child is still in the parent that it had, for a change that adds and removes no annotation.
pub spec fn keeps_parents(before: Track, after: Track) -> Bool {
  stay_together(before, after, :word, :utterance)
    and stay_together(before, after, :sound, :word)
    and stay_together(before, after, :translation, :utterance)
}

spec fn stay_together(before: Track, after: Track, children: Tier, parents: Tier) -> Bool {
  after.on(children).size == before.on(children).size
    and after.on(parents).size == before.on(parents).size
    and every child in 0..before.on(children).size {
      every parent in 0..before.on(parents).size {
        if before.on(parents)[parent].contains(before.on(children)[child]) {
          after.on(parents)[parent].contains(after.on(children)[child])
        }
      }
    }
}

// ## The check, which takes one pass over each tier

pub table Flaw       | message: Str {
  times_out_of_order | "measured times are out of order"
  overlap            | "a tier's annotations overlap, are empty or go past the boundary table"
  stray_word         | "a word isn't inside an utterance"
  stray_sound        | "a sound isn't inside a word"
  stray_translation  | "a translation doesn't hang from an utterance"
  unused_boundary    | "a boundary belongs to no annotation"
}

pub fn flaw(track: Track) -> Flaw? {
  claim (result is none) == is_valid(track)

  if not are_times_rising(track.boundaries) { return :times_out_of_order }
  if not track.tiers.all(tier => are_apart(tier, track.boundaries.size)) { return :overlap }
  if not have_parents(track.on(:word), track.on(:utterance), false) { return :stray_word }
  if not have_parents(track.on(:sound), track.on(:word), false) { return :stray_sound }
  if not have_parents(track.on(:translation), track.on(:utterance), true) {
    return :stray_translation
  }

  if track.boundaries_in_use().has(false) { return :unused_boundary }
  none
}

fn are_times_rising(boundaries: [Millis?]) -> Bool {
  claim result == times_rise(boundaries)

  var latest = -1
  for boundary in boundaries {
    time = boundary else continue
    if time <= latest { return false }
    latest = time
  }

  true
}

fn are_apart(tier: [Annotation], boundary_count: Size) -> Bool {
  claim result == never_overlap(tier, boundary_count)

  var free_from = 0
  for each in tier {
    if not free_from <= each.start < each.end < boundary_count { return false }
    free_from = each.end
  }

  true
}

fn have_parents(children: [Annotation], parents: [Annotation], is_exact: Bool) -> Bool {
  proved require any count: Int {
    never_overlap(children, count) and never_overlap(parents, count)
  }

  claim result
    == if is_exact { hang_from(children, parents) } else { stay_inside(children, parents) }

  var at: Size = 0
  for child in children {
    while at < parents.size and parents[at].end < child.end { at += 1 }
    parent = parents.get(at) else return false
    if not parent.contains(child) or (is_exact and not child.contains(parent)) { return false }
  }

  true
}
