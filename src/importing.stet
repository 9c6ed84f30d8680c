// Makes an interview from a TextGrid.
import ./drafts { Draft, is_gathered }
import ./grids { GridTier, Interval, Time, no_label }
import ./interviews { Interview }
import ./layers
import ./misfits
import ./refusals { Problems }
import ./sources { Selection, Source, is_selected, meaning_of }
import ./times { Millis }
import ./tracks { Annotation, Tier, Track }

// There's a warning for each point that's at none of its speaker's boundaries.
pub data Imported { interview: Interview, warnings: List<Text> }

// `pause` is the shortest gap, in milliseconds, between the utterances that are made from words.
pub fn interview_of(grid: [GridTier], selection: Selection, pause: Int) -> Imported {
  // Each label of each tier that isn't skipped is kept, with its speaker, tier and measured times.
  claim if succeeds {
    every source in grid {
      selection.skip.has(source.name)
        or any track in result.interview.tracks { keeps_tier(track, source, grid, selection) }
    }
  }

  selected = sources.select(grid, selection)
  speakers = speakers_of(selected)
  all_drafts = speakers.map(speaker => drafts.gather(grid, selected, speaker, pause))
  problems = all_drafts.flat_map(draft => misfits.describe(grid, draft))
  if not problems.is_empty() { fail Problems { all: problems } }

  var interview = Interview.new(), warnings = List<Text>()
  for done, draft in all_drafts {
    invariant interview.tracks.size == done
    invariant every at in 0..done {
      keeps_tiers(interview.tracks[at], grid, selection)
        and interview.tracks[at].speaker == speakers[at]
    }

    table = edge_times(draft)
    track = track_of(draft, table)
    proof nothing_is_lost(grid, selection, selected, draft, track)
    if layers.flaw(track) is not none { panic("a draft with no misfits makes a valid track") }
    interview.add_track(track) catch _ { panic("each speaker has a good code and one draft") }
    for source in draft.sources { warnings.append(ignored_points(grid[source.at], table)) }
  }

  Imported { interview, warnings }
}

// The point may have been nudged, or its boundary may have been measured by dragging it away.
fn ignored_points(source: GridTier, table: [Millis]) -> List<Text> {
  source.points()
    .filter(point => not is_boundary(table, point.time))
    .map(point => source.remark_at(point.time, "the point is at no boundary, so it was ignored"))
}

fn is_boundary(table: [Millis], time: Time) -> Bool {
  time is :at(millis) and table.get(table.partition_point(each => each < millis)) == millis
}

// In the order of their first tiers.
fn speakers_of(selected: [Source]) -> List<Text> {
  claim every source in selected { result.has(source.role.speaker) }

  var found = List<Text>()
  for source in selected { found.push_unique(source.role.speaker) }
  found
}

// Edges that have the same time share one boundary, whatever tiers they're on.
fn track_of(draft: Draft, table: [Millis]) -> Track {
  proved require table.is_sorted() and every tier: Tier { has_edges(table, draft.on(tier)) }
  claim result.speaker == draft.speaker and is_built(result, draft)

  Track {
    speaker: draft.speaker,
    boundaries: table.map(time => if draft.unmeasured.has(:at(time)) { none } else { some(time) }),
    tiers: [
      placed(draft.on(:utterance), table),
      placed(draft.on(:word), table),
      placed(draft.on(:sound), table),
      placed(draft.on(:translation), table),
    ],
  }
}

fn edge_times(draft: Draft) -> List<Millis> {
  claim result.is_sorted()
  claim every tier: Tier { has_edges(result, draft.on(tier)) }

  var found = List<Millis>()
  for tier in Tier.all { put_edges(edit found, draft.on(tier)) }
  found.sort()
  found.dedup()
  found
}

fn put_edges(edit found: List<Millis>, tier: [Interval]) {
  claim has_edges(found, tier) and every time in old found { found.has(time) }

  for each in tier {
    found.push(millis_of(each.start))
    found.push(millis_of(each.end))
  }
}

fn placed(tier: [Interval], table: [Millis]) -> List<Annotation> {
  proved require table.is_sorted() and has_edges(table, tier)
  claim result.size == tier.size and every at, each in tier {
    has_label(result[at], each.text)
      and is_at(table, result[at].start, each.start)
      and is_at(table, result[at].end, each.end)
  }

  tier.map(each => Annotation {
    start: position(table, millis_of(each.start)),
    end: position(table, millis_of(each.end)),
    label: if each.text == no_label { "" } else { each.text },
  })
}

fn position(table: [Millis], time: Millis) -> Size {
  proved require table.is_sorted() and table.has(time)
  claim result < table.size and table[result] == time

  table.partition_point(each => each < time)
}

fn millis_of(time: Time) -> Millis {
  :at(millis) = time else panic("a time that's out of range is a misfit")
  millis
}

// ## Terms for claims

// `track` is that of the speaker of `source`, and has each of its intervals that isn't a pause.
spec fn keeps_tier(track: Track, source: GridTier, grid: [GridTier], selection: Selection) -> Bool {
  :usable(role) = meaning_of(source, selection.speaker) else return false
  role.speaker == track.speaker and every each in source.intervals() {
    each.text.is_empty()
      or (role.kind is :intervals(tier) and any kept in track.on(tier) {
        has_label(kept, each.text)
          and has_time(
            track,
            kept.start,
            each.start,
            is_marked(grid, selection, role.speaker, each.start),
          )
          and has_time(
            track,
            kept.end,
            each.end,
            is_marked(grid, selection, role.speaker, each.end),
          )
      })
  }
}

spec fn has_label(kept: Annotation, text: Str) -> Bool {
  if text == "<none>" { kept.label.is_empty() } else { kept.label == text }
}

spec fn has_time(track: Track, boundary: Size, time: Time, is_unmeasured: Bool) -> Bool {
  time is :at(millis)
    and boundary < track.boundaries.size
    and if is_unmeasured {
      track.boundaries[boundary] is none
    } else {
      track.boundaries[boundary] == millis
    }
}

// The speaker has a point at this time, on a tier that isn't skipped.
spec fn is_marked(grid: [GridTier], selection: Selection, speaker: Str, time: Time) -> Bool {
  any source in grid {
    not selection.skip.has(source.name)
      and meaning_of(source, selection.speaker) is :usable(role)
      and role.speaker == speaker
      and any point in source.points() { point.time == time }
  }
}

spec fn is_built(track: Track, draft: Draft) -> Bool {
  every tier: Tier {
    every each in draft.on(tier) {
      any kept in track.on(tier) {
        has_label(kept, each.text)
          and has_time(track, kept.start, each.start, draft.unmeasured.has(each.start))
          and has_time(track, kept.end, each.end, draft.unmeasured.has(each.end))
      }
    }
  }
}

spec fn is_at(table: [Millis], boundary: Size, time: Time) -> Bool {
  time is :at(millis) and boundary < table.size and table[boundary] == millis
}

spec fn has_edges(table: [Millis], tier: [Interval]) -> Bool {
  every each in tier { is_listed(table, each.start) and is_listed(table, each.end) }
}

spec fn is_listed(table: [Millis], time: Time) -> Bool { time is :at(millis) and table.has(millis) }

spec fn keeps_tiers(track: Track, grid: [GridTier], selection: Selection) -> Bool {
  every source in grid {
    if not selection.skip.has(source.name)
        and meaning_of(source, selection.speaker) is :usable(role)
        and role.speaker == track.speaker {
      keeps_tier(track, source, grid, selection)
    }
  }
}

proof fn nothing_is_lost(
  grid: [GridTier],
  selection: Selection,
  selected: [Source],
  draft: Draft,
  track: Track,
) {
  require is_selected(grid, selection, selected) and is_gathered(grid, selected, draft)
  require track.speaker == draft.speaker and is_built(track, draft)
  claim keeps_tiers(track, grid, selection)

  prove every time: Time {
    draft.unmeasured.has(time) == is_marked(grid, selection, draft.speaker, time)
  }
}
