// Finds what a draft has that a track can't hold, since nothing is clipped or dropped to fit.
import ./drafts { Draft }
import ./grids { GridTier, Interval, unmeasured_mark }
import ./labels
import ./times
import ./tracks { Tier }

// Describes each annotation or point that's at fault on the draft's tiers.
pub fn describe(grid: [GridTier], draft: Draft) -> List<Text> {
  draft.sources.flat_map(source => match source.role.kind {
    :intervals(tier) => faulty_annotations(grid[source.at], tier, draft)
    :points => faulty_points(grid[source.at])
  })
}

fn faulty_points(source: GridTier) -> List<Text> {
  source.points()
    .filter(point => point.mark != unmeasured_mark and not point.mark.is_empty())
    .map(point => source.remark_at(point.time, "the mark \"{point.mark}\" has to be ~ or nothing"))
}

fn faulty_annotations(source: GridTier, tier: Tier, draft: Draft) -> List<Text> {
  all = draft.given[Int(tier)]
  overlaps = overlapping(all)
  strays = straying(draft, tier)
  var found = List<Text>()
  for at, each in all {
    why = fault(each, tier, overlaps[at], strays[at]) else continue
    found.push(source.remark_at(each.start, "\"{each.text}\" {why}"))
  }

  found
}

fn fault(each: Interval, tier: Tier, overlaps: Bool, strays: Bool) -> Text? {
  if each.start is not :at(_) or each.end is not :at(_) {
    return "has a time before 0 or after {times.seconds(times.latest)}"
  }

  if not has_length(each) { return "has no length" }
  if labels.has_control(each.text) { return "has control characters" }
  if overlaps { return "overlaps another" }
  if not strays { return none }
  if tier == :translation { return "doesn't have an utterance's exact span" }
  "isn't inside one {(try tier.parent()).name}"
}

fn has_length(each: Interval) -> Bool { each.start.rank() < each.end.rank() }

// Says for each annotation whether it shares some time with another. They're in order of start.
fn overlapping(all: [Interval]) -> List<Bool> {
  var found = List.filled(all.size, false)
  var last_to_end: Size? = none
  for at, each in all {
    if not has_length(each) { continue }
    if last_to_end is some(other) and each.start.rank() < all[other].end.rank() {
      found[at] = true
      found[other] = true
      if each.end.rank() <= all[other].end.rank() { continue }
    }

    last_to_end = at
  }

  found
}

// Says for each annotation whether it lacks a parent. One that's at fault itself will do.
fn straying(draft: Draft, tier: Tier) -> List<Bool> {
  children = draft.given[Int(tier)]
  parents = draft.on(tier.parent() else return List.filled(children.size, false))
  if tier == :translation {
    spans = Set.of(parents.map(each => (each.start, each.end)))
    return children.map(each => not spans.has((each.start, each.end)))
  }

  var found = List<Bool>(), next: Size = 0, latest_end = -1
  for child in children {
    while parents.get(next) is some(parent) and parent.start.rank() <= child.start.rank() {
      latest_end = max(latest_end, parent.end.rank())
      next += 1
    }

    found.push(latest_end < child.end.rank())
  }

  found
}
