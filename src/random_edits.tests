// Random tracks and edits for the tests. Times come from a short range, so that they often tie.
import random { Rng }
import ./edits { Edit, apply }
import ./model { item_in_millis }
import ./moving { Edge }
import ./order_model
import ./times { Millis }
import ./tracks { Place, Tier, Track }

// ## The parts of an edit

pub fn any_target(edit rng: Rng, track: Track) -> Place? {
  tier = Tier.all[rng.below(4)]
  count = track.on(tier).size
  if count == 0 or rng.below(10) == 0 { none } else { Place { tier, index: rng.below(count) } }
}

fn any_label(edit rng: Rng) -> Text {
  ["", "", "", "", "a", "b c", "b é", "b e\u{301}"][rng.below(8)]
}

fn any_time(edit rng: Rng, near: Millis?) -> Millis {
  time = near else return u32(rng.below(50))
  u32((Int(time) - 3).clamp(0, order_model.latest - 8) + rng.below(9))
}

// Returns one of the measured times around a boundary, or a time near or between them.
fn time_around(edit rng: Rng, track: Track, boundary: Size) -> Millis {
  before = Int(track.boundaries[..boundary].filter_map(each => each).last() else 0)
  after = Int(track.boundaries[boundary..].filter_map(each => each).first() else 50)
  match rng.below(8) {
    0 | 1 => u32(before)
    2 | 3 => u32(after)
    4 => any_time(edit rng, u32(after))
    5 => any_time(edit rng, none)
    else => u32(min(before, after) + rng.below((after - before).abs() + 1))
  }
}

fn edge_around(edit rng: Rng, track: Track, boundary: Size) -> Edge {
  match rng.below(5) {
    0 => :loses_its_time
    1 | 2 => :stays
    else => :goes_to(time_around(edit rng, track, boundary))
  }
}

// ## Edits

// Returns an edit that keeps every boundary measured.
pub fn measured_edit(edit rng: Rng, track: Track, target: Place?) -> Edit {
  start = any_time(
    edit rng,
    if target is some(place) { track.boundaries[track.at(place).start] } else { none },
  )
  end = any_time(
    edit rng,
    if target is some(place) { track.boundaries[track.at(place).end] } else { start + 5 },
  )
  is_alone = rng.below(2) == 0
  match rng.below(13) {
    0 => :translate(any_label(edit rng))
    1 => :relabel(any_label(edit rng), any_label(edit rng))
    2 => :remove
    3 => :split(:at(start), "")
    4 => :join
    5 => :move_edges(:goes_to(start), :stays, is_alone)
    6 => :move_edges(:stays, :goes_to(end), is_alone)
    7 => :move_edges(:goes_to(start), :goes_to(end), is_alone)
    8 => :shift(rng.below(9) - 4, is_alone)
    else => :add(start, end, any_label(edit rng))
  }
}

// Returns an edit that often makes or uses an unmeasured boundary, and otherwise a measured one.
pub fn any_edit(edit rng: Rng, track: Track, target: Place?) -> Edit {
  match rng.below(12) {
    0 | 1 => :divide([any_label(edit rng), any_label(edit rng)])
    2 => :split(:unmeasured, "")
    3 => :split(:before_part(rng.below(4)), ["", "c"][rng.below(2)])
    4 => :move_edges(:loses_its_time, :stays, rng.below(2) == 0)
    5 => :move_edges(:stays, :loses_its_time, rng.below(2) == 0)
    else => measured_edit(edit rng, track, target)
  }
}

// Returns an edit of any kind, whose times are chosen to fit the target or to just miss.
pub fn nearby_edit(edit rng: Rng, track: Track, target: Place?) -> Edit {
  start = if target is some(place) { track.at(place).start } else { 0 }
  end = if target is some(place) { track.at(place).end } else { track.boundaries.size }
  inner = start + rng.below(end - start + 1)
  tail = ["", "", "", "", "c", "a", "é", "e\u{301}"][rng.below(8)]
  is_alone = rng.below(2) == 0
  match rng.below(12) {
    0 | 1 | 2 => {
      from = time_around(edit rng, track, inner)
      :add(from, time_around(edit rng, track, inner), any_label(edit rng))
    }
    3 => :divide(List.filled_by(1 + rng.below(3), _ => any_label(edit rng)))
    4 => :split(:at(time_around(edit rng, track, inner)), tail)
    5 => :split(if rng.below(2) == 0 { :unmeasured } else { :before_part(rng.below(4)) }, tail)
    6 | 7 | 8 => {
      from = edge_around(edit rng, track, start)
      :move_edges(from, edge_around(edit rng, track, end), is_alone)
    }
    9 => :shift(rng.below(41) - 20, is_alone)
    else => measured_edit(edit rng, track, target)
  }
}

// Returns an edit of any kind, most of whose times are 0 or the latest.
pub fn edit_at_limits(edit rng: Rng, track: Track, target: Place?) -> Edit {
  inner = u32(1 + rng.below(50))
  limit = u32([0, order_model.latest][rng.below(2)])
  edges: List<Edge> = [:stays, :loses_its_time, :goes_to(limit), :goes_to(inner)]
  is_alone = rng.below(2) == 0
  match rng.below(12) {
    0 | 1 | 2 => :add(min(inner, limit), max(inner, limit), any_label(edit rng))
    3 => :split(:at([limit, inner][rng.below(2)]), "")
    4 => :split(if rng.below(3) == 0 { :unmeasured } else { :before_part(rng.below(4)) }, "")
    5 => {
      from = track.boundaries[track.at(target else return :join).start..].filter_map(each => each)
      :shift(Int(limit) - (from.first() else inner), is_alone)
    }
    6 => :divide([any_label(edit rng), any_label(edit rng)])
    7 => [Edit.translate("t"), Edit.remove, Edit.join][rng.below(3)]
    else => :move_edges(edges[rng.below(4)], edges[rng.below(4)], is_alone)
  }
}

// ## Tracks

// Random edits seldom build all three levels, so most runs start with them, and with some pauses.
pub fn starting_track(edit rng: Rng) -> Track {
  var track = Track { speaker: "A" }
  if rng.below(5) == 0 { return track }

  for start in 0..48 by 16 { track = apply(track, none, stretch(edit rng, start, 16)) }
  for (parents, length) in [(Tier.utterance, 8), (Tier.word, 2)] {
    for index in 0..track.on(parents).size {
      parent = Place { tier: parents, index }
      span = item_in_millis(track, parent)
      for start in span.start..span.end by length {
        if rng.below(6) == 0 { continue }
        track = apply(track, parent, stretch(edit rng, start, min(length, span.end - start)))
      }
    }
  }

  track
}

// Adds an annotation of this length, or now and then a little shorter.
fn stretch(edit rng: Rng, start: Int, length: Int) -> Edit {
  pause = if length > 1 and rng.below(3) == 0 { 1 } else { 0 }
  :add(u32(start), u32(start + length - pause), any_label(edit rng))
}

// A starting track where none, some, most or all of the times have been forgotten.
pub fn partly_measured_track(edit rng: Rng) -> Track {
  var track = starting_track(edit rng)
  share = [0, 3, 5, 7, 8, 10][rng.below(6)]
  for edit boundary in track.boundaries {
    if rng.below(10) < share { boundary = none }
  }

  track
}

// Few or none of its outer boundaries are measured, and it may already be squeezed at either end.
pub fn open_ended_track(edit rng: Rng) -> Track {
  var track = partly_measured_track(edit rng)
  size = track.boundaries.size
  (first, last) = (rng.below(size / 2 + 1), size - 1 - rng.below(size / 2 + 1))
  for at in 0..size {
    if at <= first or last <= at { track.boundaries[at] = none }
  }

  if first < last and rng.below(4) == 0 { track.boundaries[first] = 0 }
  if first < last and rng.below(4) == 0 { track.boundaries[last] = u32.max_value() }
  track
}
