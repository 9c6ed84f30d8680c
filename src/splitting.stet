// Splitting an annotation in two.
import ./boundaries
import ./refusals { Refusal, name }
import ./times { Millis }
import ./tracks { Annotation, Place, Tier, Track }

pub type Cut =
  | at(Millis)
  | before_part(Int)  // At the start of this word or sound, from 1, whether or not it's measured.
  | unmeasured

// The first half keeps the label and any translation. `tail` is the end of the label, which goes to
// the second half.
pub fn split(track: Track, target: Place, cut: Cut, tail: Str) -> Track {
  if target.tier == :translation { fail Refusal.follows_utterance }
  head =
    track.at(target).label.strip_suffix(tail) else fail Refusal.not_the_tail(name(track, target))

  var edited = copy track
  boundary = find_or_make_boundary(edit edited, target, cut)
  if not edited.at(target).start < boundary < edited.at(target).end {
    fail Refusal.cut_outside(name(track, target))
  }

  for tier in target.tier.with_dependents() {
    place = running_across(edited, tier, boundary) else continue
    if tier == target.tier {
      cut_in_two(
        edit edited,
        place,
        boundary,
        if tail.is_empty() { head } else { head.trim_end() },
        tail,
      )
    } else if tier == :translation {
      edited.at(place).end = boundary
    } else if edited.at(place).label.is_empty() {
      cut_in_two(edit edited, place, boundary, "", "")
    } else {
      fail Refusal.cuts_through(name(track, place))
    }
  }

  edited
}

fn running_across(track: Track, tier: Tier, boundary: Size) -> Place? {
  place = try boundaries.covering(track, tier, boundary)
  if boundary < track.at(place).end { place } else { none }
}

fn cut_in_two(edit track: Track, place: Place, boundary: Size, head: Str, tail: Str) {
  second = Annotation { start: boundary, end: track.at(place).end, label: tail }
  track.at(place).end = boundary
  track.at(place).label = head
  track.on(place.tier).insert(place.index + 1, second)
}

fn find_or_make_boundary(edit track: Track, target: Place, cut: Cut) -> Size {
  start = track.at(target).start
  end = track.at(target).end
  match cut {
    :at(time) => {
      if track.boundaries.find(time) is some(existing) { return existing }

      (first, last) = boundaries.slots_for(track, time)
      slot = max(first, start + 1)
      if slot > min(last, end) { fail Refusal.cut_outside(name(track, target)) }
      if slot < min(last, end) { fail refusals.order_unknown(track, time, slot) }
      boundaries.insert(edit track, slot, [time])
      slot
    }
    :before_part(number) => {
      parts = track.parts_of(target)
      if not 1 <= number <= parts.size { fail Refusal.no_such_part(number, name(track, target)) }
      track.at(parts[number - 1]).start
    }
    :unmeasured => {
      if not track.parts_of(target).is_empty() { fail Refusal.cut_unplaced(name(track, target)) }
      boundaries.insert(edit track, end, [none])
      end
    }
  }
}
