// Changes to the boundary table. Each one renumbers the annotations on every tier to match.
//
// A *slot* is where a new boundary could go: slot 3 is between boundaries 2 and 3.
part proofs/boundaries

import ./labels { labels_on, same_labels }
import ./layers {
  has_room, is_layered, keeps_parents, never_overlap, times_rise, uses_every_boundary,
}
import ./rows { same_rows, time_at }
import ./times { Millis, adds_no_time }
import ./tracks { Annotation, Place, Tier, Track, is_in_use, touches }

inline fn renumber(edit track: Track, new_position: pure fn(Size) -> Size) {
  for edit tier in track.tiers { renumber_tier(edit tier, new_position) }
}

fn renumber_tier(edit tier: List<Annotation>, new_position: pure fn(Size) -> Size) {
  claim labels_on(tier) == labels_on(old tier)
  claim tier.size == old tier.size
  claim every at, each in old tier {
    tier[at] == Annotation {
      start: new_position(each.start),
      end: new_position(each.end),
      label: each.label,
    }
  }

  claim every at: Size {
    if touches(old tier, at) { touches(tier, new_position(at)) }
  }

  for edit each in tier {
    each.start = new_position(each.start)
    each.end = new_position(each.end)
  }
}

pub fn insert(edit track: Track, slot: Size, added: [Millis?]) {
  claim track.boundaries == (old track).boundaries[..slot] + added + (old track).boundaries[slot..]
  claim every at in 0..4 {
    made_room((old track).tiers[at], track.tiers[at], slot, added.size)
  }

  claim if is_layered(old track) { is_layered(track) and same_rows(old track, track) }
  claim same_labels(old track, track)
  claim if uses_every_boundary(old track) {
    every at in 0..track.boundaries.size { slot <= at < slot + added.size or is_in_use(track, at) }
  }

  renumber(edit track, at => if at < slot { at } else { at + added.size })
  track.boundaries = track.boundaries[..slot] + added + track.boundaries[slot..]
}

// The same annotations, once `count` boundaries have gone in at `slot`.
pub spec fn made_room(before: [Annotation], after: [Annotation], slot: Int, count: Int) -> Bool {
  after.size == before.size and every at in 0..before.size {
    after[at].start == pushed(before[at].start, slot, count)
      and after[at].end == pushed(before[at].end, slot, count)
      and after[at].label == before[at].label
  }
}

pub spec fn pushed(position: Int, slot: Int, count: Int) -> Int {
  if position < slot { position } else { position + count }
}

// Makes `first` stand for all the boundaries up to `last`.
fn merge(edit track: Track, first: Size, last: Size) {
  proved require is_layered(track) and first < last < track.boundaries.size
  proved require every tier in track.tiers {
    every each in tier { each.start < first or last < each.end }
  }

  claim is_layered(track)
  claim if uses_every_boundary(old track) { uses_every_boundary(track) }
  claim same_labels(old track, track) and keeps_parents(old track, track)
  claim track.boundaries == (old track).boundaries[..first + 1] + (old track).boundaries[last + 1..]
  claim every tier: Tier {
    track.on(tier).size == (old track).on(tier).size and every index, each in (old track).on(tier) {
      track.on(tier)[index].start == merged(each.start, first, last)
        and track.on(tier)[index].end == merged(each.end, first, last)
    }
  }

  renumber(edit track, at => if at <= last { min(at, first) } else { at - (last - first) })
  track.boundaries.remove_range(first + 1, last + 1)
  prove every at in 0..track.boundaries.size {
    if is_in_use(old track, if at <= first { at } else { at + last - first }) {
      is_in_use(track, at)
    }
  }
}

pub fn drop_unused(edit track: Track) {
  claim uses_every_boundary(track)
  claim if is_layered(old track) { is_layered(track) }
  claim if times_rise(old track.boundaries) { times_rise(track.boundaries) }
  claim same_labels(old track, track)
  claim adds_no_time(old track.boundaries, track.boundaries)
  claim if is_layered(old track) { same_rows(old track, track) }
  claim if is_layered(old track) and has_room(old track) { has_room(track) }

  var kept = List<Millis?>(), new_positions = List<Size>()
  is_used = track.boundaries_in_use()
  spec var sources: [Int] = []
  for at, boundary in track.boundaries {
    invariant new_positions.size == at and sources.size == kept.size
    invariant every to, from in sources {
      0 <= from < at and is_used[from] and new_positions[from] == to
    }

    invariant every done in 0..at { new_positions[done] + Int(is_used[done]) <= kept.size }
    invariant every done in 0..at {
      if is_used[done] { kept[new_positions[done]] == track.boundaries[done] }
    }

    invariant every later in 0..at {
      every earlier in 0..later {
        new_positions[earlier] + Int(is_used[earlier]) <= new_positions[later]
      }
    }

    new_positions.push(kept.size)
    if is_used[at] {
      kept.push(boundary)
      spec sources += [at]
    }
  }

  renumber(edit track, at => new_positions[at])
  track.boundaries = kept
  prove every to, boundary in track.boundaries { boundary == (old track).boundaries[sources[to]] }
  prove every to in 0..sources.size { is_in_use(old track, sources[to]) and is_in_use(track, to) }
}

// Two measured boundaries, where the one that comes first doesn't have the earlier time.
pub data Clash { first: Size, second: Size }

fn find_clash(table: [Millis?]) -> Clash? {
  claim if result is some(clash) {
    clash.first < clash.second < table.size
      and table[clash.first] is some(a)
      and table[clash.second] is some(b)
      and a >= b
      and (every at in clash.first + 1..clash.second { table[at] is none })
      and times_rise(table[..clash.second])
  } else {
    times_rise(table)
  }

  var previous: (Size, Millis)? = none
  for at, boundary in table {
    invariant if previous is some((first, first_time)) {
      first < at
        and table[first] == first_time
        and every later in first + 1..at { table[later] is none }
    } else {
      every earlier in 0..at { table[earlier] is none }
    }

    time = boundary else continue
    if previous is some((first, first_time)) and first_time >= time {
      return Clash { first, second: at }
    }

    previous = (at, time)
  }

  none
}

// Follows a change of times. Boundaries that now have the same time become one, so annotations that
// touch share a boundary. Returns a clash if times have crossed, or an annotation has no room left.
// Its positions are those that the boundaries had before this call.
pub fn settle(edit track: Track) -> Clash? {
  proved require is_layered(track) and uses_every_boundary(track)
  claim is_layered(track) and uses_every_boundary(track)
  claim if result is none { times_rise(track.boundaries) }
  claim same_labels(old track, track)
  claim adds_no_time(old track.boundaries, track.boundaries)
  claim keeps_parents(old track, track)
  claim is_settled(old track, track)

  size_before = track.boundaries.size

  spec var latest = 0
  loop {
    // Clashes are found from the left, so the table past the latest merge is as it was.
    invariant is_merged_up_to((old track).boundaries, track.boundaries, latest)
    invariant every tier: Tier {
      track.on(tier).size == (old track).on(tier).size
        and every index, each in (old track).on(tier) {
          is_followed(
            (old track).boundaries,
            track.boundaries,
            latest,
            each.start,
            track.on(tier)[index].start,
          )
            and is_followed(
              (old track).boundaries,
              track.boundaries,
              latest,
              each.end,
              track.on(tier)[index].end,
            )
        }
    }

    clash = try find_clash(track.boundaries)
    is_tie = track.boundaries[clash.first] == track.boundaries[clash.second]
    has_annotation = track.tiers.any(tier => {
      tier.any(each => clash.first <= each.start and each.end <= clash.second)
    })

    if has_annotation or not is_tie {
      gone = size_before - track.boundaries.size
      return Clash { first: clash.first + gone, second: clash.second + gone }
    }

    spec unmerged = track.boundaries
    merge(edit track, clash.first, clash.second)
    proof merge_is_followed(
      (old track).boundaries,
      unmerged,
      track.boundaries,
      latest,
      clash.first,
      clash.second,
    )
    spec latest = clash.first
  }
}

// Each edge of each annotation has the time that it settles to.
pub spec fn is_settled(before: Track, after: Track) -> Bool {
  every tier: Tier {
    after.on(tier).size == before.on(tier).size and every index, each in before.on(tier) {
      settles_to(
        before.boundaries,
        each.start,
        time_at(after.boundaries, after.on(tier)[index].start),
      )
        and settles_to(
          before.boundaries,
          each.end,
          time_at(after.boundaries, after.on(tier)[index].end),
        )
    }
  }
}

// A boundary keeps its time. One that has none gets one only if it's on both sides of it.
pub spec fn settles_to(table: [Millis?], boundary: Int, time: Millis?) -> Bool {
  opaque

  time == time_at(table, boundary)
    or (time_at(table, boundary) is none
      and (any earlier in 0..boundary { time_at(table, earlier) == time })
      and any later in boundary + 1..table.size { time_at(table, later) == time })
}

// Returns the first and last slots that `time` could fall in, going by measured times alone. They
// differ if there are unmeasured boundaries around it. An estimate never decides between them.
pub fn slots_for(track: Track, time: Millis) -> (Size, Size) {
  before = track.boundaries.find_last_where(each => each is some(measured) and measured <= time)
  after = track.boundaries.find_where(each => each is some(measured) and measured > time)
  (before.map(at => at + 1) else 0, after else track.boundaries.size)
}

// Returns the annotation on `tier` that runs across `slot`.
pub fn covering(track: Track, tier: Tier, slot: Size) -> Place? {
  claim if never_overlap(track.on(tier), track.boundaries.size) and result is none {
    every each in track.on(tier) { each.end < slot or slot <= each.start }
  }

  index = track.on(tier).partition_point(each => each.end < slot)
  if (try track.on(tier).get(index)).start < slot { Place { tier, index } } else { none }
}
