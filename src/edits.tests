// Long runs of random edits, compared with the two models.
import random
import ./layers
import ./model { item_in_millis, items_in_millis }
import ./order_model { Timeline }
import ./random_edits {
  any_edit, any_target, edit_at_limits, measured_edit, nearby_edit, open_ended_track,
  partly_measured_track, starting_track,
}
import ./samples
import ./tracks { Tier }

test "with measured times, the same edits are made and refused as in the model" (seed: u64) {
  var rng = random.new(seed)
  var track = starting_track(edit rng)
  for _ in 0..150 {
    target = any_target(edit rng, track)
    change = measured_edit(edit rng, track, target)
    expected = model.edited(
      items_in_millis(track),
      target.map(place => item_in_millis(track, place)),
      change,
    )
    track = apply(track, target, change) catch _ {
      expect expected is none
      continue
    }

    expect layers.flaw(track) is none
    expect items_in_millis(track) == expected?.sorted_by(item => (Int(item.tier), item.start))
  }
}

// Everything that's written on a tier, in order, without the spaces.
pub fn writing(track: Track, tier: Tier) -> Text {
  track.on(tier).map(each => each.label).join("").replace(" ", "")
}

fn measured_times(track: Track) -> List<Int> {
  track.boundaries.filter_map(each => each.map(time => Int(time)))
}

fn allowed_times(before: Track, change: Edit) -> List<Int> {
  var allowed = measured_times(before)
  if change is :add(start, end, _) { allowed.extend([start, end]) }
  if change is :split(:at(time), _) { allowed.push(time) }
  if change is :move_edges(:goes_to(time), _, _) { allowed.push(time) }
  if change is :move_edges(_, :goes_to(time), _) { allowed.push(time) }
  if change is :shift(offset, _) {
    allowed.append(measured_times(before).map(time => time + offset))
  }

  allowed
}

test "with unmeasured boundaries too, no edit breaks a tier, loses writing or invents a time" (
  seed: u64,
) {
  var rng = random.new(seed)
  var track = starting_track(edit rng)
  for _ in 0..150 {
    target = any_target(edit rng, track)
    change = any_edit(edit rng, track, target)
    before = copy track
    track = apply(before, target, change) catch refusal {
      expect not "{refusal}".is_empty()
      continue
    }

    expect layers.flaw(track) is none
    expect measured_times(track).all(time => allowed_times(before, change).has(time))
    if change is :split(_, _) | :join | :remove | :move_edges(_, _, _) | :shift(_, _) {
      expect Tier.all.all(tier => writing(track, tier) == writing(before, tier))
    }
  }
}

// ## Boundaries that have only an order

// Makes an edit if it's allowed, and expects the model to do just the same.
pub fn check_against_model(edit track: Track, target: Place?, change: Edit) {
  item = target.map(place => order_model.item_in_points(track, place))
  timeline = order_model.timeline_of(track)
  expected = order_model.edited(timeline, item, change) catch refused {
    message = samples.refusal(() => apply(track, target, change))
    check_wording(message, timeline, change, refused.at_stake)
    return
  }

  track = apply(track, target, change)
  expect track == expected.track(track.speaker)
}

// A refusal names just the labels that are at stake, and whatever else it names is really there.
fn check_wording(message: Str, timeline: Timeline, change: Edit, at_stake: [Size]) {
  names = timeline.items.map(item => timeline.name("A", item))
  lost = at_stake.map(at => names[at])
  if lost.is_empty() {
    expect message != "not refused" and not message.contains("discard")
    expect not message.contains("cut through")
    expect message.count("A:") == names.sum(name => message.count(name))
  } else if change is :split(_, _) {
    expect message == "it would cut through {lost[0]}, so split that first"
  } else if change is :relabel(_, _) {
    expect message.starts_with("it would discard the label of {lost[0]} (")
  } else {
    more = if lost.size > 50 { " and {lost.size - 50} more" } else { "" }
    expect message == "it would discard {lost.first_items(50).join(", ")}{more}"
  }
}

test "with unmeasured boundaries, the same edits are made and refused as in the model" (seed: u64) {
  var rng = random.new(seed)
  var track = partly_measured_track(edit rng)
  for _ in 0..100 {
    target = any_target(edit rng, track)
    check_against_model(edit track, target, nearby_edit(edit rng, track, target))
  }
}

test "at 0 and the latest time, the same edits are made and refused as in the model" (seed: u64) {
  var rng = random.new(seed)
  for _ in 0..10 {
    var track = open_ended_track(edit rng)
    for _ in 0..10 {
      target = any_target(edit rng, track)
      check_against_model(edit track, target, edit_at_limits(edit rng, track, target))
    }
  }
}
