// A slow, plain model of the edits, for tracks whose times are all measured. It has no boundary
// table: each annotation just has its two times.
import unicode
import ./edits { Edit }
import ./moving { Edge }
import ./tracks { Place, Tier, Track }

pub data Item { tier: Tier, start: Int, end: Int, label: Text }

pub fn item_in_millis(track: Track, place: Place) -> Item {
  each = track.at(place)
  start = track.boundaries[each.start] else panic("it's measured")
  end = track.boundaries[each.end] else panic("it's measured")
  Item { tier: place.tier, start, end, label: each.label }
}

pub fn items_in_millis(track: Track) -> List<Item> {
  Tier.all.flat_map(tier => {
    List.filled_by(track.on(tier).size, index => item_in_millis(track, Place { tier, index }))
  })
}

pub fn is_within(inner: Item, outer: Item) -> Bool {
  outer.start <= inner.start and inner.end <= outer.end
}

fn is_below(lower: Tier, upper: Tier) -> Bool {
  (upper == :utterance and lower != :utterance) or (upper == :word and lower == :sound)
}

pub fn is_in_family(item: Item, top: Item) -> Bool {
  item == top or (is_below(item.tier, top.tier) and is_within(item, top))
}

// Returns what the items become, or none if the edit has to be refused.
pub fn edited(items: List<Item>, target: Item?, change: Edit) -> List<Item>? {
  if change is :add(start, end, label) { return added(items, target, start, end, label) }

  it = try target
  others = items.filter(item => item != it)
  if it.tier == :translation and change is not :remove and change is not :relabel(_, _) {
    return none
  }

  match change {
    :translate(label) => {
      is_taken = items.any(item => item.tier == :translation and is_within(item, it))
      if it.tier != :utterance or is_taken { return none }
      items + [Item { ..it, tier: :translation, label }]
    }
    :relabel(label, was) => {
      if unicode.nfd(it.label) != unicode.nfd(was) and (it.label == "" or it.label != label) {
        return none
      }

      others + [Item { ..it, label }]
    }
    :remove => {
      if items.any(item => is_in_family(item, it) and item.label != "") { return none }
      items.filter(item => not is_in_family(item, it))
    }
    :split(:at(time), "") => split(items, it, time)
    :join => joined(items, it)
    :move_edges(start, end, is_alone) => retimed(items, it, is_alone, time => {
      if time == it.start {
        moved(time, start)
      } else if time == it.end {
        moved(time, end)
      } else {
        time
      }
    })
    :shift(offset, is_alone) => retimed(items, it, is_alone, time => {
      if it.start <= time <= it.end { time + offset } else { time }
    })
    else => panic("the model has no unmeasured boundaries")
  }
}

fn moved(time: Int, edge: Edge) -> Int {
  if edge is :goes_to(new_time) { new_time } else { time }
}

fn added(items: List<Item>, parent: Item?, start: Int, end: Int, label: Str) -> List<Item>? {
  tier: Tier = match parent?.tier {
    none => :utterance
    some(:utterance) => :word
    some(:word) => :sound
    else => return none
  }

  new = Item { tier, start, end, label }
  if start >= end or (parent is some(outer) and not is_within(new, outer)) { return none }
  if items.any(item => item.tier == tier and item.start < end and start < item.end) { return none }
  items + [new]
}

fn split(items: List<Item>, target: Item, time: Int) -> List<Item>? {
  if not target.start < time < target.end { return none }

  var after = List<Item>()
  for item in items {
    if not is_in_family(item, target) or not item.start < time < item.end {
      after.push(item)
      continue
    }

    after.push(Item { ..item, end: time })
    if item.tier == :translation { continue }
    if item != target and item.label != "" { return none }
    after.push(Item { ..item, start: time, label: "" })
  }

  after
}

fn joined(items: List<Item>, first: Item) -> List<Item>? {
  later = items.filter(item => item.tier == first.tier and item.start > first.start)
  whole = Item { ..first, end: (try later.min_by(item => item.start)).end }
  above = items.filter(item => is_below(first.tier, item.tier) and is_within(first, item))
  if not above.all(item => is_within(whole, item)) { return none }

  var after = copy items
  for tier in Tier.all {
    if tier != first.tier and (tier, first.tier) != (:translation, :utterance) { continue }
    pieces = items
      .filter(item => item.tier == tier and is_within(item, whole))
      .sorted_by(item => item.start)
    if pieces.is_empty() { continue }

    labels = pieces.map(item => item.label).filter(label => label != "")
    after.retain(item => not pieces.has(item))
    after.push(Item {
      ..whole,
      tier,
      label: labels.join(if first.tier == :utterance { " " } else { "" }),
    })
  }

  after
}

// New times are fine so long as whatever was before, or inside, something else still is.
fn retimed(
  items: List<Item>,
  target: Item,
  is_alone: Bool,
  new_time: fn(Int) -> Int,
) -> List<Item>? {
  after = items.map(item => {
    if is_alone and not is_in_family(item, target) { return item }
    Item { ..item, start: new_time(item.start), end: new_time(item.end) }
  })

  for i, a in items {
    if not 0 <= after[i].start < after[i].end { return none }
    for j, b in items {
      if a.tier == b.tier and a.end <= b.start and after[i].end > after[j].start { return none }
      if is_below(a.tier, b.tier) and is_within(a, b) and not is_within(after[i], after[j]) {
        return none
      }
    }
  }

  after
}
