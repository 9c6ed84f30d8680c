// A slow, plain model of the edits, for tracks where some boundaries have only an order.
//
// An item's start and end are *points*, which say only what comes before what. They're far apart,
// so an edit can put new ones between them and renumber nothing. Some points have a time.
import unicode
import ./edits { Edit }
import ./model { Item, is_in_family, is_within }
import ./moving { Edge }
import ./splitting { Cut }
import ./tracks { Annotation, Place, Tier, Track }

pub data Timeline { items: List<Item>, times: Map<Int, Int> }

// `at_stake` has the items whose labels the edit would have discarded, by their positions.
pub data Refused { at_stake: List<Size> = [] }

const spacing = 100
pub const latest = 4_294_967_295

fn point_of(boundary: Size) -> Int { (boundary + 1) * spacing }

pub fn item_in_points(track: Track, place: Place) -> Item {
  each = track.at(place)
  Item { tier: place.tier, start: point_of(each.start), end: point_of(each.end), label: each.label }
}

pub fn timeline_of(track: Track) -> Timeline {
  var timeline = Timeline { items: [], times: Map() }
  for tier in Tier.all {
    for index in 0..track.on(tier).size {
      timeline.items.push(item_in_points(track, Place { tier, index }))
    }
  }

  for at, boundary in track.boundaries {
    if boundary is some(time) { timeline.times[point_of(at)] = time }
  }

  timeline
}

// The points that some item starts or ends at, in order.
fn Timeline.points(self) -> List<Int> {
  var points = @items.map(item => item.start) + @items.map(item => item.end)
  points.sort()
  points.dedup()
  points
}

pub fn Timeline.track(self, speaker: Str) -> Track {
  points = @points()
  boundaries = points.map(point => @times.get(point).map(time => u32(time)))
  var track = Track { speaker, boundaries }
  for item in @items.sorted_by(item => item.start) {
    start = points.count(point => point < item.start)
    end = points.count(point => point < item.end)
    track.on(item.tier).push(Annotation { start, end, label: item.label })
  }

  track
}

pub fn edited(timeline: Timeline, target: Item?, change: Edit) -> Timeline {
  after = carried_out(timeline, target, change)
  if after.squeezed().size > timeline.squeezed().size { fail Refused {} }
  after
}

fn carried_out(timeline: Timeline, target: Item?, change: Edit) -> Timeline {
  if change is :add(start, end, label) { return added(timeline, target, start, end, label) }

  it = target else fail Refused {}
  if it.tier == :translation and change is not :remove and change is not :relabel(_, _) {
    fail Refused {}
  }

  match change {
    :divide(labels) => divided(timeline, it, labels)
    :split(cut, tail) => split(timeline, it, cut, tail)
    :move_edges(start, end, is_alone) => moved(timeline, it, start, end, is_alone)
    :shift(offset, is_alone) => shifted(timeline, it, offset, is_alone)
    :relabel(_, _) => by_order(timeline, it, change) else fail losing(timeline, item => item == it)
    :remove =>
      by_order(timeline, it, change) else fail losing(timeline, item => is_in_family(item, it))
    else => by_order(timeline, it, change) else fail Refused {}
  }
}

fn losing(timeline: Timeline, is_lost: fn(Item) -> Bool) -> Refused {
  var at_stake = List<Size>()
  for at, item in timeline.items {
    if item.label != "" and is_lost(item) { at_stake.push(at) }
  }

  Refused { at_stake }
}

// Returns an item as a refusal has to name it, such as `A:2.1 "cat"`.
pub fn Timeline.name(self, speaker: Str, item: Item) -> Text {
  label = if item.label == "" { "(no label)" } else { "\"{item.label}\"" }
  "{speaker}:{@path_to(item)} {label}"
}

pub fn Timeline.path_to(self, item: Item) -> Text {
  above: Tier = if item.tier == :sound { :word } else { :utterance }
  earlier = @items.filter(other => other.tier == item.tier and other.start < item.start)
  if item.tier == :utterance { return "{earlier.size + 1}" }

  parent = @items.first_where(other => other.tier == above and is_within(item, other))
    else panic("a child has a parent")
  number = earlier.count(other => is_within(other, parent)) + 1
  if item.tier == :translation { "{@path_to(parent)}.t" } else { "{@path_to(parent)}.{number}" }
}

// Where only the order matters, the model of measured times will do, with points for times.
fn by_order(timeline: Timeline, target: Item?, change: Edit) -> Timeline? {
  Timeline { ..timeline, items: try model.edited(timeline.items, target, change) }
}

// ## What the order says about times

// Returns none if the times go against the order, or leave an item no room. Otherwise, points that
// can only be at the same time become one.
fn settled(timeline: Timeline) -> Timeline? {
  timed = timeline.points().filter(point => timeline.times.has(point))
  var stand_ins = Map<Int, Int>()
  for first in timed {
    for last in timed {
      if last <= first or timeline.times[first] < timeline.times[last] { continue }
      if timeline.times[first] > timeline.times[last] { return none }
      for point in first..=last { _ = stand_ins.get_or_insert(point, first) }
    }
  }

  items = timeline.items.map(item => Item {
    ..item,
    start: stand_ins.get(item.start) else item.start,
    end: stand_ins.get(item.end) else item.end,
  })

  if items.any(item => item.start == item.end) { none } else { Timeline { ..timeline, items } }
}

// The position of each item that has to end by 0 or start at the latest time, with that time.
fn Timeline.squeezed(self) -> List<(Size, Int)> {
  var found = List<(Size, Int)>()
  for point in @points() {
    time = @times.get(point) else continue
    for at, item in @items {
      if (time == 0 and item.end <= point) or (time == latest and point <= item.start) {
        found.push_unique((at, time))
      }
    }
  }

  found
}

// A free point before, between and after those in use. The point after each is free too.
fn Timeline.gaps(self) -> List<Int> { [1] + @points().map(point => point + 1) }

fn Timeline.with_time(self, point: Int, time: Int) -> Timeline {
  var timeline = copy self
  timeline.times[point] = time
  timeline
}

// An estimate never chooses, so there has to be just one way.
fn only<T: Copy>(ways: [T]) -> T {
  if ways.size != 1 { fail Refused {} }
  ways[0]
}

// ## The edits

fn added(timeline: Timeline, parent: Item?, start: Int, end: Int, label: Str) -> Timeline {
  only(timeline.gaps().filter_map(gap => {
    placed = try by_order(timeline, parent, :add(u32(gap), u32(gap + 1), label))
    settled(placed.with_time(gap, start).with_time(gap + 1, end))
  }))
}

fn parts_of(timeline: Timeline, parent: Item) -> List<Item> {
  timeline.items.filter(item => {
    is_within(item, parent) and (parent.tier, item.tier) is (:utterance, :word) | (:word, :sound)
  })
}

fn divided(take timeline: Timeline, parent: Item, labels: [Text]) -> Timeline {
  for n, label in labels {
    end = if n == labels.size - 1 { parent.end } else { parent.start + n + 1 }
    timeline = by_order(timeline, parent, :add(u32(parent.start + n), u32(end), label))
      else fail Refused {}
  }

  timeline
}

fn split(take timeline: Timeline, target: Item, cut: Cut, tail: Str) -> Timeline {
  (rest, ending) = parted(target.label, tail)
  point = cut_point(timeline, target, cut)
  if cut is :at(time) { timeline.times[point] = time }

  if not target.start < point < target.end { fail Refused {} }

  timeline = by_order(timeline, target, :split(:at(u32(point)), ""))
    else fail losing(timeline, item => {
      is_part = is_in_family(item, target) and item != target and item.tier != :translation
      is_part and item.start < point < item.end
    })

  for edit item in timeline.items {
    if item.tier != target.tier or tail.is_empty() { continue }
    if item.end == point { item.label = rest.trim_end() }
    if item.start == point { item.label = ending }
  }

  timeline
}

// Tries every ending of the label, for one that's `tail` however its accents were typed.
fn parted(label: Str, tail: Str) -> (Str, Str) {
  for at in 0..=label.size {
    ending = label.slice(at, label.size) else continue
    if unicode.nfd(ending) == unicode.nfd(tail) { return (label[..at], ending) }
  }

  fail Refused {}
}

fn cut_point(timeline: Timeline, target: Item, cut: Cut) -> Int {
  parts = parts_of(timeline, target)
  match cut {
    :unmeasured => if parts.is_empty() { target.start + 1 } else { fail Refused {} }
    :before_part(number) => (parts.get(number - 1) else fail Refused {}).start
    :at(time) => {
      if not 0 < time < latest { fail Refused {} }
      for point, measured in timeline.times {
        if measured == time { return point }
      }

      inside = timeline.gaps().filter(gap => target.start < gap < target.end)
      only(inside.filter(gap => {
        timeline.times.all((point, measured) => (point < gap) == (measured < time))
      }))
    }
  }
}

fn moved(timeline: Timeline, target: Item, start: Edge, end: Edge, is_alone: Bool) -> Timeline {
  if start is :goes_to(from) and end is :goes_to(to) and to <= from { fail Refused {} }

  var wanted = Map<Int, Int?>()
  for (point, edge) in [(target.start, start), (target.end, end)] {
    if edge is :goes_to(time) { wanted[point] = Int(time) }
    if edge is :loses_its_time { wanted[point] = none }
  }

  retimed(timeline, target, wanted, is_alone)
}

fn shifted(timeline: Timeline, target: Item, offset: Int, is_alone: Bool) -> Timeline {
  var wanted = Map<Int, Int?>()
  for point, time in timeline.times {
    if not target.start <= point <= target.end { continue }
    if not 0 <= time + offset <= latest { fail Refused {} }
    wanted[point] = time + offset
  }

  if wanted.is_empty() { fail Refused {} }
  retimed(timeline, target, wanted, is_alone)
}

// Gives some points the times that are `wanted`. If `is_alone`, the target's family first steps in
// from whichever of its edges are among them.
fn retimed(
  take timeline: Timeline,
  target: Item,
  wanted: Map<Int, Int?>,
  is_alone: Bool,
) -> Timeline {
  already_squeezed = timeline.squeezed()
  var new_points = Map.of(wanted.keys(), point => (point, point))
  if is_alone and wanted.has(target.start) { new_points[target.start] += 1 }
  if is_alone and wanted.has(target.end) { new_points[target.end] -= 1 }
  for edit item in timeline.items {
    if not is_in_family(item, target) { continue }
    item.start = new_points.get(item.start) else item.start
    item.end = new_points.get(item.end) else item.end
  }

  for point, time in wanted {
    _ = timeline.times.swap_remove(new_points[point])
    if time is some(measured) { timeline.times[new_points[point]] = measured }
  }

  at_limits = timeline.squeezed().filter(each => not already_squeezed.has(each)).map(each => each.0)
  if at_limits.is_empty() and settled(timeline) is some(after) { return after }
  fail squeezed_out(timeline, new_points.values(), at_limits.map(at => timeline.items[at]))
}

// If a move were forced through, it would push along each time that it passed. That would leave
// some items between two equal times, besides those that are against a limit.
fn squeezed_out(timeline: Timeline, moved_points: [Int], at_limits: [Item]) -> Refused {
  var pushed = copy timeline.times
  for mover in moved_points {
    limit = timeline.times.get(mover) else continue
    for point in pushed.keys() {
      pushed[point] = if point < mover {
        min(pushed[point], limit)
      } else {
        max(pushed[point], limit)
      }
    }
  }

  timed = timeline.points().filter(point => pushed.has(point))
  losing(timeline, item => {
    if at_limits.has(item) { return true }
    first = timed.last_where(point => point <= item.start) else return false
    last = timed.first_where(point => point >= item.end) else return false
    pushed[first] == pushed[last]
  })
}
