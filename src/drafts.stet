// What a grid has for one speaker, before it's known to make a valid track.
import ./grids { GridTier, Interval, Time, no_label }
import ./sources { Source }
import ./tracks { Tier }

pub data Draft {
  speaker: Text,
  // The speaker's own tiers, in the grid's order.
  sources: List<Source>,
  // The intervals of each Tier that aren't pauses, in order of their starts.
  given: [List<Interval>; 4],
  // The utterances that the speaker gets if the grid has none.
  runs: List<Interval>,
  unmeasured: Set<Time>,
}

pub fn Draft.on(self, tier: Tier) -> [Interval] {
  if tier == :utterance and @given[Int(tier)].is_empty() { @runs } else { @given[Int(tier)] }
}

// `pause` is the shortest gap between words, in milliseconds, that ends a run.
pub fn gather(grid: [GridTier], selected: [Source], speaker: Str, pause: Int) -> Draft {
  proved require every source in selected { source.at < grid.size }
  proved require every source in selected {
    every other in selected {
      if other.role == source.role { other.at == source.at }
    }
  }

  claim result.speaker == speaker and is_gathered(grid, selected, result)

  own = selected.filter(source => source.role.speaker == speaker)
  words = annotations(grid, own, :word)
  runs = runs_of(words, pause)
  given = [
    annotations(grid, own, :utterance),
    words,
    annotations(grid, own, :sound),
    annotations(grid, own, :translation),
  ]

  marked = own.flat_map(source => grid[source.at].points().map(point => point.time))
  Draft { speaker, sources: own, given, runs, unmeasured: Set.of(marked) }
}

// The draft has each annotation of its speaker's tiers, and the times of just their points.
pub spec fn is_gathered(grid: [GridTier], selected: [Source], draft: Draft) -> Bool {
  (every source in selected {
    source.at < grid.size
      and if source.role.speaker == draft.speaker and source.role.kind is :intervals(tier) {
        every each in grid[source.at].intervals() {
          each.text.is_empty() or draft.given[Int(tier)].has(each)
        }
      }
  })
    and every time: Time {
      draft.unmeasured.has(time) == any source in selected {
        source.role.speaker == draft.speaker
          and any point in grid[source.at].points() { point.time == time }
      }
    }
}

fn annotations(grid: [GridTier], own: [Source], tier: Tier) -> List<Interval> {
  source = own.first_where(each => each.role.kind == :intervals(tier)) else return []
  var found = grid[source.at].intervals().filter(each => not each.text.is_empty())
  found.sort_by(each => each.start.rank())
  found
}

fn runs_of(words: [Interval], pause: Int) -> List<Interval> {
  var runs = List<Interval>()
  for word in words {
    if runs.last() is some(last) and word.start.rank() - last.end.rank() < pause {
      if word.end.rank() > last.end.rank() { runs[runs.size - 1].end = word.end }
    } else {
      runs.push(Interval { start: word.start, end: word.end, text: no_label })
    }
  }

  runs
}
