// Long runs of random edits, compared with the two models.
import random { Rng }
import unicode
import ./layers
import ./listing
import ./model { item_in_millis, items_in_millis }
import ./order_model { Timeline }
import ./random_edits {
  any_edit, any_target, edit_at_limits, measured_edit, nearby_edit, open_ended_track,
  partly_measured_track, starting_track,
}
import ./samples
import ./tracks { Tier }

test "with measured times, the same edits are made and refused as in the model" (seed: u64) {
  var rng = random.new(seed)
  var track = starting_track(edit rng)
  for _ in 0..150 {
    target = any_target(edit rng, track)
    change = measured_edit(edit rng, track, target)
    expected = model.edited(
      items_in_millis(track),
      target.map(place => item_in_millis(track, place)),
      change,
    )
    track = apply(track, target, change) catch _ {
      expect expected is none
      continue
    }

    expect layers.flaw(track) is none
    expect items_in_millis(track) == expected?.sorted_by(item => (Int(item.tier), item.start))
  }
}

// Everything that's written on a tier, in order, without the spaces.
fn writing(track: Track, tier: Tier) -> Text {
  track.on(tier).map(each => each.label).join("").replace(" ", "")
}

fn measured_times(track: Track) -> List<Int> {
  track.boundaries.filter_map(each => each.map(time => Int(time)))
}

fn allowed_times(before: Track, change: Edit) -> List<Int> {
  var allowed = measured_times(before)
  if change is :add(start, end, _) { allowed.extend([start, end]) }
  if change is :split(:at(time), _) { allowed.push(time) }
  if change is :move_edges(:goes_to(time), _, _) { allowed.push(time) }
  if change is :move_edges(_, :goes_to(time), _) { allowed.push(time) }
  if change is :shift(offset, _) {
    allowed.append(measured_times(before).map(time => time + offset))
  }

  allowed
}

test "with unmeasured boundaries too, no edit breaks a tier, loses writing or invents a time" (
  seed: u64,
) {
  var rng = random.new(seed)
  var track = starting_track(edit rng)
  for _ in 0..150 {
    target = any_target(edit rng, track)
    change = any_edit(edit rng, track, target)
    before = copy track
    track = apply(before, target, change) catch refusal {
      expect not "{refusal}".is_empty()
      continue
    }

    expect layers.flaw(track) is none
    expect measured_times(track).all(time => allowed_times(before, change).has(time))
    if change is :split(_, _) | :join | :remove | :move_edges(_, _, _) | :shift(_, _) {
      expect Tier.all.all(tier => writing(track, tier) == writing(before, tier))
    }
  }
}

// ## Boundaries that have only an order

// Makes an edit if it's allowed, and expects the model to do just the same.
fn check_against_model(edit track: Track, target: Place?, change: Edit) {
  item = target.map(place => order_model.item_in_points(track, place))
  timeline = order_model.timeline_of(track)
  expected = order_model.edited(timeline, item, change) catch refused {
    message = samples.refusal(() => apply(track, target, change))
    check_wording(message, timeline, change, refused.at_stake)
    return
  }

  track = apply(track, target, change)
  expect track == expected.track(track.speaker)
}

// A refusal names just the labels that are at stake, and whatever else it names is really there.
fn check_wording(message: Str, timeline: Timeline, change: Edit, at_stake: [Size]) {
  names = timeline.items.map(item => timeline.name("A", item))
  lost = at_stake.map(at => names[at])
  if lost.is_empty() {
    expect message != "not refused" and not message.contains("discard")
    expect not message.contains("cut through")
    expect message.count("A:") == names.sum(name => message.count(name))
  } else if change is :split(_, _) {
    expect message == "it would cut through {lost[0]}, so split that first"
  } else if change is :relabel(_, _) {
    expect message.starts_with("it would discard the label of {lost[0]} (")
  } else {
    more = if lost.size > 50 { " and {lost.size - 50} more" } else { "" }
    expect message == "it would discard {lost.first_items(50).join(", ")}{more}"
  }
}

test "with unmeasured boundaries, the same edits are made and refused as in the model" (seed: u64) {
  var rng = random.new(seed)
  var track = partly_measured_track(edit rng)
  for _ in 0..100 {
    target = any_target(edit rng, track)
    check_against_model(edit track, target, nearby_edit(edit rng, track, target))
  }
}

test "at 0 and the latest time, the same edits are made and refused as in the model" (seed: u64) {
  var rng = random.new(seed)
  for _ in 0..10 {
    var track = open_ended_track(edit rng)
    for _ in 0..10 {
      target = any_target(edit rng, track)
      check_against_model(edit track, target, edit_at_limits(edit rng, track, target))
    }
  }
}

// The earliest and the latest that each boundary could really be, in microseconds.
fn extremes(track: Track) -> (List<Int>, List<Int>) {
  all = Tier.all.flat_map(tier => copy track.on(tier))
  size = track.boundaries.size
  var earliest = List.filled(size, 0), latest = List.filled(size, order_model.latest * 1000)
  for at in 0..size {
    lows = all.filter(each => each.end == at).map(each => earliest[each.start] + 1)
    earliest[at] =
      track.boundaries[at].map(time => Int(time) * 1000) else (lows + earliest[..at]).max() else 0
  }

  for at in reverse 0..size {
    highs = all.filter(each => each.start == at).map(each => latest[each.end] - 1)
    latest[at] = track.boundaries[at].map(time => Int(time) * 1000)
      else (highs + latest[at + 1..]).min()
      else latest[at]
  }

  (earliest, latest)
}

test "a refused add names the sibling that it must overlap, or else those it could" (seed: u64) {
  var rng = random.new(seed)
  track = if rng.below(3) == 0 {
    open_ended_track(edit rng)
  } else {
    partly_measured_track(edit rng)
  }

  (earliest, latest) = extremes(track)
  for _ in 0..100 {
    parent = any_target(edit rng, track)
    change = if rng.below(4) == 0 {
      edit_at_limits(edit rng, track, parent)
    } else {
      nearby_edit(edit rng, track, parent)
    }

    :add(start, end, _) = change else continue
    message = samples.refusal(() => apply(track, parent, change))
    if not message.contains("overlap") { continue }

    (from, to) = (Int(start) * 1000, Int(end) * 1000)
    siblings = if parent is some(place) { track.parts_of(place) } else { track.utterances() }
    could = siblings.filter(
      place => earliest[track.at(place).start] < to and from < latest[track.at(place).end]
    )
    must = could.filter(
      place => latest[track.at(place).start] < to and from < earliest[track.at(place).end]
    )

    names = could.map(place => refusals.name(track, place))
    if must.first() is some(place) {
      expect message == "it would overlap {refusals.name(track, place)}"
    } else if names is [first, .., last] {
      expect message.ends_with("could overlap anything from {first} to {last}")
    } else {
      expect message.ends_with("could overlap {names[0]}")
    }
  }
}

// The claims start from a place, and end before anything is printed. This covers both of those
// ends.
test "each address finds its annotation, and the listings have each one once" (seed: u64) {
  var rng = random.new(seed)
  var track = partly_measured_track(edit rng)
  for _ in 0..30 {
    target = any_target(edit rng, track)
    track = apply(track, target, nearby_edit(edit rng, track, target)) catch _ { continue }
  }

  timeline = order_model.timeline_of(track)
  readings = times.readings(track.boundaries)
  var lines: List<Text> = ["A\tspeaker"], occurrences = ""
  for item in timeline.items {
    path = timeline.path_to(item)
    place = samples.place(track, path)
    expect order_model.item_in_points(track, place) == item

    when = "{readings[track.at(place).start]}\t{readings[track.at(place).end]}"
    lines.push("A:{path}\t{item.tier.name}\t{when}\t{item.label}")
    if item.tier != :sound or item.label != "a" { continue }

    word = track.at(samples.place(track, path.cut_last('.').0))
    occurrences.add("A\t{word.label}\t{when}\tA:{path}\n")
  }

  expect listing.outline(track, none).lines().sorted().join("\n") == lines.sorted().join("\n")
  expect listing.occurrences(track, "a") == occurrences
}

// ## Accents

// Letters and marks that combine in many ways: with two accents in either order, as a Korean
// syllable, or as another character that's the same letter.
const pieces: List<Text> = [
  "e",
  "E",
  "é",
  "è",
  "ẹ",
  "ệ",
  "\u{301}",
  "\u{302}",
  "\u{323}",
  " ",
  "한",
  "\u{11ab}",
  "하",
  "\u{212b}",
]

fn accented_label(edit rng: Rng) -> Text {
  List.filled_by(rng.below(6), _ => pieces[rng.below(pieces.size)]).join("")
}

// Returns an ending of `label` as some keyboard would type it, or now and then another label.
fn typed_ending(edit rng: Rng, label: Str) -> Text {
  chars = [unicode.nfc(label), unicode.nfd(label), label, accented_label(edit rng)][rng.below(
    4
  )].char_list()
  skipped = if rng.below(2) == 0 { 0 } else { rng.below(chars.size + 1) }
  ending = chars[skipped..].map(c => "{c}").join("")
  if rng.below(3) == 0 { unicode.nfc(ending) } else { ending }
}

test "with any accents, the same labels are replaced and split as in the model" (seed: u64) {
  var rng = random.new(seed)
  target = Place { tier: :utterance, index: 0 }
  for _ in 0..100 {
    label = accented_label(edit rng)
    typed = typed_ending(edit rng, label)
    var track = apply(Track { speaker: "A" }, none, :add(0, 9, label))
    change: Edit = if rng.below(2) == 0 {
      :split(:at(5), typed)
    } else {
      :relabel(typed_ending(edit rng, label), typed)
    }

    check_against_model(edit track, target, change)
    if change is :split(_, _) { expect writing(track, :utterance) == label.replace(" ", "") }
  }
}
