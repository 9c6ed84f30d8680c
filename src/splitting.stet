// Splitting an annotation in two.
part proofs/splitting

import ./boundaries
import ./labels {
  is_spelled, labels_on, same_labels, same_writing, without_spaces, writing, writing_is_local,
}
import ./layers { has_room, in_order, is_layered, is_valid, times_rise, uses_every_boundary }
import ./refusals { Refusal, name }
import ./rows {
  Row, family_on, family_is_at, is_in_family, nests, row_of, rows_on, same_rows, time_at,
}
import ./squeezing
import ./times { Millis }
import ./tracks { Annotation, Place, Tier, Track, is_in_use }

pub type Cut =
  | at(Millis)
  | before_part(Int)  // At the start of this word or sound, from 1, whether or not it's measured.
  | unmeasured

// The first half keeps the label and any translation. `tail` spells the end of the label, which
// goes to the second half as it was saved.
pub fn split(track: Track, target: Place, cut: Cut, tail: Str) -> Track {
  proved require is_valid(track)
  claim if succeeds { is_valid(result) and result.speaker == track.speaker }
  claim if succeeds and has_room(track) { has_room(result) }
  claim if succeeds { same_writing(track, result) }
  claim if succeeds { is_split(track, result, target, cut, tail) }
  claim if succeeds {
    every boundary in result.boundaries {
      if boundary is some(time) {
        track.boundaries.has(time) or (cut is :at(given) and time == given)
      }
    }
  }

  if target.tier == :translation { fail Refusal.follows_utterance }
  label = track.at(target).label
  ending = labels.ending_like(label, tail) else fail Refusal.not_the_tail(name(track, target))
  head = head_of(label, ending) else panic("it's an ending of the label")

  var edited = copy track
  boundary = find_or_make_boundary(edit edited, target, cut)
  if not edited.at(target).start < boundary < edited.at(target).end {
    fail Refusal.cut_outside(name(track, target))
  }

  spec spaced = edited
  cut_tiers(edit edited, target, boundary, head, ending, track)
  prove every tier: Tier { rows_on(spaced, tier) == rows_on(track, tier) }

  // A cut that gives no time can still be at a limit, as it is before a part that starts at 0.
  if squeezing.squeezes_more(track, edited) { fail Refusal.cut_outside(name(track, target)) }
  edited
}

// Returns what's left of `label` without `tail`, or the space before it.
fn head_of(label: Str, tail: Str) -> Str? {
  claim if result is some(head) {
    without_spaces(head) + without_spaces(tail) == without_spaces(label)
      and is_head(label, head, tail)
  }

  if tail.is_empty() { return label }
  rest = try label.strip_suffix(tail)
  head = rest.trim_end()
  prove rest.bytes == head.bytes + rest.bytes[head.size..]
  prove every byte in rest.bytes[head.size..] { byte.is_space() }
  head
}

fn find_or_make_boundary(edit track: Track, target: Place, cut: Cut) -> Size {
  proved require is_valid(track)
  claim times_rise(track.boundaries) and is_layered(track)
  claim if succeeds {
    every at in 0..track.boundaries.size { at == result or is_in_use(track, at) }
  }

  claim same_labels(old track, track) and same_rows(old track, track)
  claim if succeeds {
    time_at(track.boundaries, result) == cut_time(old track, target, cut)
  }

  claim every tier: Tier {
    track.on(tier).size == (old track).on(tier).size and every index in 0..track.on(tier).size {
      is_in_family(track, target, tier, track.on(tier)[index])
        == is_in_family(old track, target, tier, (old track).on(tier)[index])
    }
  }

  start = track.at(target).start
  end = track.at(target).end
  match cut {
    :at(time) => {
      // A cut at a limit squeezes one half wherever it goes. That's said first, since measuring a
      // boundary or splitting a child, as a later refusal might advise, wouldn't help.
      if not 0 < time < times.latest { fail Refusal.cut_outside(name(track, target)) }
      if track.boundaries.find(time) is some(existing) { return existing }

      (first, last) = boundaries.slots_for(track, time)
      slot = max(first, start + 1)
      if slot > min(last, end) { fail Refusal.cut_outside(name(track, target)) }
      if slot < min(last, end) { fail refusals.order_unknown(track, time, slot) }
      boundaries.insert(edit track, slot, [time])
      slot
    }
    :before_part(number) => {
      parts = track.parts_of(target)
      if not 1 <= number <= parts.size { fail Refusal.no_such_part(number, name(track, target)) }
      proof family_is_at(track, target, parts[0].tier, parts[0].index, parts[0].index + parts.size)
      track.at(parts[number - 1]).start
    }
    :unmeasured => {
      if not track.parts_of(target).is_empty() { fail Refusal.cut_unplaced(name(track, target)) }
      boundaries.insert(edit track, end, [none])
      end
    }
  }
}

// `original` is the track before it was given `boundary`, for naming what's in the way.
fn cut_tiers(
  edit track: Track,
  target: Place,
  boundary: Size,
  head: Str,
  tail: Str,
  original: Track,
) {
  proved require is_layered(track) and target.tier != :translation
  proved require target.index < track.on(target.tier).size
    and track.at(target).start < boundary < track.at(target).end
  proved require without_spaces(head) + without_spaces(tail)
    == without_spaces(track.at(target).label)
  proved require every at in 0..track.boundaries.size { at == boundary or is_in_use(track, at) }
  claim track.boundaries == (old track).boundaries and track.speaker == (old track).speaker
  claim if succeeds { is_layered(track) }
  claim if succeeds { uses_every_boundary(track) }
  claim if succeeds { same_writing(old track, track) }
  claim if succeeds { track.at(target).label == head }
  claim if succeeds { track.on(target.tier)[target.index + 1].label == tail }

  // Each tier is cut by different lines below, so each is proved by itself.
  claim every tier: Tier {
    if succeeds {
      is_split_on(
        old track,
        track,
        target,
        tier,
        track.boundaries[boundary],
        head.bytes,
        tail.bytes,
      )
    }
  } by {
    cases tier
  }

  proof only_family_is_cut(track, target, boundary)
  cut_in_two(edit track.on(target.tier), target.index, boundary, head, tail)
  if target.tier == :utterance {
    if running_across(track.on(:translation), boundary) is some(index) {
      track.on(:translation)[index].end = boundary
    }

    prove labels_on(track.on(:translation)) == labels_on((old track).on(:translation))
    prove same_writing(old track, track)
    cut_child(edit track, :word, boundary, original)
  }

  if target.tier != :sound { cut_child(edit track, :sound, boundary, original) }
}

// Cuts the annotation on `tier` that runs across the split, if there is one and it has no label.
fn cut_child(edit track: Track, tier: Tier, boundary: Size, original: Track) {
  proved require in_order(track.on(tier))
  claim if succeeds { is_cut((old track).on(tier), track.on(tier), boundary) }
  claim track.boundaries == (old track).boundaries
  claim every other: Tier { other == tier or track.on(other) == (old track).on(other) }
  claim same_writing(old track, track)
  claim track.on(tier) == (old track).on(tier) or any index, each in (old track).on(tier) {
    each.start < boundary < each.end
      and each.label == ""
      and is_halved((old track).on(tier), track.on(tier), index, boundary, "", "")
  }

  index = running_across(track.on(tier), boundary) else return
  if not track.on(tier)[index].label.is_empty() {
    fail Refusal.cuts_through(name(original, Place { tier, index }))
  }

  cut_in_two(edit track.on(tier), index, boundary, "", "")
}

fn running_across(tier: [Annotation], boundary: Size) -> Size? {
  tier.find_where(each => each.start < boundary < each.end)
}

fn cut_in_two(edit tier: List<Annotation>, index: Size, boundary: Size, head: Str, tail: Str) {
  proved require in_order(tier)
    and index < tier.size
    and tier[index].start < boundary < tier[index].end
  claim is_cut(old tier, tier, boundary)
  claim is_halved(old tier, tier, index, boundary, head, tail)
  claim if without_spaces(head) + without_spaces(tail) == without_spaces((old tier)[index].label) {
    writing(tier) == writing(old tier)
  }

  first = Annotation { start: tier[index].start, end: boundary, label: head }
  second = Annotation { start: boundary, end: tier[index].end, label: tail }
  proof writing_is_local(tier, index, index + 1, [first, second])
  tier = tier[..index] + [first, second] + tier[index + 1..]
}

// ## Terms for claims

// The target is in two halves that meet at the cut. Every other annotation has the label and times
// that it had, apart from the target's translation and any unlabeled part that ran across the cut.
pub spec fn is_split(before: Track, after: Track, target: Place, cut: Cut, tail: Str) -> Bool {
  opaque

  label = before.at(target).label
  head = after.at(target).label
  ending = after.on(target.tier)[target.index + 1].label
  is_head(label, head, ending) and is_spelled(ending, tail) and every tier: Tier {
    is_split_on(
      before,
      after,
      target,
      tier,
      cut_time(before, target, cut),
      head.bytes,
      ending.bytes,
    )
  }
}

// `label` is `head` and then `tail`, with at most spaces between them.
spec fn is_head(label: Str, head: Str, tail: Str) -> Bool {
  head.size + tail.size <= label.size
    and label.bytes[..head.size] == head.bytes
    and label.bytes[label.size - tail.size..] == tail.bytes
    and every byte in label.bytes[head.size..label.size - tail.size] { byte.is_space() }
}

spec fn cut_time(track: Track, target: Place, cut: Cut) -> Millis? {
  match cut {
    :at(time) => time
    :unmeasured => none
    :before_part(number) => {
      parts = family_on(track, target, if target.tier == :utterance { :word } else { :sound })
      time_at(track.boundaries, (try parts.get(number - 1)).start)
    }
  }
}

spec fn is_split_on(
  before: Track,
  after: Track,
  target: Place,
  tier: Tier,
  time: Millis?,
  head: [u8],
  tail: [u8],
) -> Bool {
  was = rows_on(before, tier)
  now = rows_on(after, tier)
  if tier == target.tier {
    return target.index < was.size and now == halved(was, target.index, time, head, tail)
  }

  if tier == :translation {
    return now.size == was.size and every index, each in before.on(tier) {
      now[index]
        == if is_in_family(before, target, tier, each) {
          Row { ..was[index], end: time }
        } else {
          was[index]
        }
    }
  }

  now == was or any index, each in before.on(tier) {
    is_in_family(before, target, tier, each)
      and each.label == ""
      and now == halved(was, index, time, [], [])
  }
}

spec fn halved(all: [Row], index: Int, time: Millis?, head: [u8], tail: [u8]) -> [Row] {
  require 0 <= index < all.size

  all[..index]
    + [Row { ..all[index], end: time, label: head }, Row { ..all[index], start: time, label: tail }]
    + all[index + 1..]
}
