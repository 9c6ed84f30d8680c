import random
import ./edits { apply }
import ./order_model
import ./random_edits {
  any_target, edit_at_limits, nearby_edit, open_ended_track, partly_measured_track,
}
import ./samples

// The earliest and the latest that each boundary could really be, in microseconds.
fn extremes(track: Track) -> (List<Int>, List<Int>) {
  all = Tier.all.flat_map(tier => copy track.on(tier))
  size = track.boundaries.size
  var earliest = List.filled(size, 0), latest = List.filled(size, order_model.latest * 1000)
  for at in 0..size {
    lows = all.filter(each => each.end == at).map(each => earliest[each.start] + 1)
    earliest[at] =
      track.boundaries[at].map(time => Int(time) * 1000) else (lows + earliest[..at]).max() else 0
  }

  for at in reverse 0..size {
    highs = all.filter(each => each.start == at).map(each => latest[each.end] - 1)
    latest[at] = track.boundaries[at].map(time => Int(time) * 1000)
      else (highs + latest[at + 1..]).min()
      else latest[at]
  }

  (earliest, latest)
}

test "a refused add names the sibling that it must overlap, or else those it could" (seed: u64) {
  var rng = random.new(seed)
  track = if rng.below(3) == 0 {
    open_ended_track(edit rng)
  } else {
    partly_measured_track(edit rng)
  }

  (earliest, latest) = extremes(track)
  for _ in 0..100 {
    parent = any_target(edit rng, track)
    change = if rng.below(4) == 0 {
      edit_at_limits(edit rng, track, parent)
    } else {
      nearby_edit(edit rng, track, parent)
    }

    :add(start, end, _) = change else continue
    message = samples.refusal(() => apply(track, parent, change))
    if not message.contains("overlap") { continue }

    (from, to) = (Int(start) * 1000, Int(end) * 1000)
    siblings = if parent is some(place) { track.parts_of(place) } else { track.utterances() }
    could = siblings.filter(
      place => earliest[track.at(place).start] < to and from < latest[track.at(place).end]
    )
    must = could.filter(
      place => latest[track.at(place).start] < to and from < earliest[track.at(place).end]
    )

    names = could.map(place => refusals.name(track, place))
    if must.first() is some(place) {
      expect message == "it would overlap {refusals.name(track, place)}"
    } else if names is [first, .., last] {
      expect message.ends_with("could overlap anything from {first} to {last}")
    } else {
      expect message.ends_with("could overlap {names[0]}")
    }
  }
}
