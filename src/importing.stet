// Makes an interview from a TextGrid.
import ./drafts { Draft, no_label }
import ./grids { GridTier, Interval, Time }
import ./interviews { Interview }
import ./layers
import ./misfits
import ./refusals { Problems }
import ./sources { Selection }
import ./times { Millis }
import ./tracks { Annotation, Tier, Track }

// `pause` is the shortest gap, in milliseconds, between the utterances that are made from words.
pub fn interview_of(grid: [GridTier], selection: Selection, pause: Int) -> Interview {
  selected = sources.select(grid, selection)
  var speakers = List<Text>()
  for source in selected { speakers.push_unique(source.role.speaker) }

  all_drafts = speakers.map(speaker => drafts.gather(grid, selected, speaker, pause))
  problems = all_drafts.flat_map(draft => {
    selected
      .filter(source => source.role.speaker == draft.speaker)
      .flat_map(source => misfits.describe(grid[source.at], source.role.kind, draft))
  })

  if not problems.is_empty() { fail Problems { all: problems } }

  var interview = Interview.new()
  for draft in all_drafts {
    track = track_of(draft)
    if layers.flaw(track) is not none { panic("a draft with no misfits makes a valid track") }
    interview.add_track(track) catch _ { panic("each speaker has a good code and one draft") }
  }

  interview
}

// Edges that have the same time share one boundary, whatever tiers they're on.
fn track_of(draft: Draft) -> Track {
  table = edge_times(draft)
  Track {
    speaker: draft.speaker,
    boundaries: table.map(time => if draft.unmeasured.has(:at(time)) { none } else { some(time) }),
    tiers: [
      placed(draft.on(:utterance), table),
      placed(draft.on(:word), table),
      placed(draft.on(:sound), table),
      placed(draft.on(:translation), table),
    ],
  }
}

fn edge_times(draft: Draft) -> List<Millis> {
  var found = List<Millis>()
  for tier in Tier.all {
    for each in draft.on(tier) {
      found.push(millis_of(each.start))
      found.push(millis_of(each.end))
    }
  }

  found.sort()
  found.dedup()
  found
}

fn placed(tier: [Interval], table: [Millis]) -> List<Annotation> {
  tier.map(each => Annotation {
    start: position(table, millis_of(each.start)),
    end: position(table, millis_of(each.end)),
    label: if each.text == no_label { "" } else { each.text },
  })
}

fn position(table: [Millis], time: Millis) -> Size { table.partition_point(each => each < time) }

fn millis_of(time: Time) -> Millis {
  :at(millis) = time else panic("a time that's out of range is a misfit")
  millis
}
