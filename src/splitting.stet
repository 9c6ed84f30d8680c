// Splitting an annotation in two.
import ./boundaries
import ./labels { same_labels, same_writing, without_spaces, writing, writing_is_local }
import ./layers { in_order, is_layered, is_valid, times_rise }
import ./refusals { Refusal, name }
import ./times { Millis }
import ./tracks { Annotation, Place, Tier, Track, is_in_use }

pub type Cut =
  | at(Millis)
  | before_part(Int)  // At the start of this word or sound, from 1, whether or not it's measured.
  | unmeasured

// The first half keeps the label and any translation. `tail` is the end of the label, which goes to
// the second half.
pub fn split(track: Track, target: Place, cut: Cut, tail: Str) -> Track {
  proved require is_valid(track)
  claim if succeeds { is_valid(result) and result.speaker == track.speaker }
  claim if succeeds { same_writing(track, result) }

  if target.tier == :translation { fail Refusal.follows_utterance }
  head = head_of(track.at(target).label, tail) else fail Refusal.not_the_tail(name(track, target))

  var edited = copy track
  boundary = find_or_make_boundary(edit edited, target, cut)
  if not edited.at(target).start < boundary < edited.at(target).end {
    fail Refusal.cut_outside(name(track, target))
  }

  cut_in_two(edit edited.on(target.tier), target.index, boundary, head, tail)
  if target.tier == :utterance {
    if running_across(edited.on(:translation), boundary) is some(index) {
      edited.on(:translation)[index].end = boundary
    }

    cut_child(edit edited, :word, boundary, track)
  }

  if target.tier != :sound { cut_child(edit edited, :sound, boundary, track) }
  edited
}

// Returns what's left of `label` without `tail`, or the space before it.
fn head_of(label: Str, tail: Str) -> Str? {
  claim if result is some(head) {
    without_spaces(head) + without_spaces(tail) == without_spaces(label)
  }

  if tail.is_empty() { return label }
  rest = try label.strip_suffix(tail)
  head = rest.trim_end()
  prove rest.bytes == head.bytes + rest.bytes[head.size..]
  prove every byte in rest.bytes[head.size..] { byte.is_space() }
  head
}

// Cuts the annotation on `tier` that runs across the split, if there is one and it has no label.
fn cut_child(edit track: Track, tier: Tier, boundary: Size, original: Track) {
  proved require in_order(track.on(tier))
  claim if succeeds { is_cut((old track).on(tier), track.on(tier), boundary) }
  claim track.boundaries == (old track).boundaries
  claim every other: Tier { other == tier or track.on(other) == (old track).on(other) }
  claim same_writing(old track, track)

  index = running_across(track.on(tier), boundary) else return
  if not track.on(tier)[index].label.is_empty() {
    fail Refusal.cuts_through(name(original, Place { tier, index }))
  }

  cut_in_two(edit track.on(tier), index, boundary, "", "")
}

// `after` is `before`, with whatever ran across `boundary` now in two pieces.
spec fn is_cut(before: [Annotation], after: [Annotation], boundary: Int) -> Bool {
  in_order(after)
    and (every piece in after {
      (piece.end <= boundary or boundary <= piece.start)
        and any whole in before { whole.start <= piece.start and piece.end <= whole.end }
    })
    and every whole in before {
      if whole.start < boundary < whole.end {
        has_span(after, whole.start, boundary) and has_span(after, boundary, whole.end)
      } else {
        has_span(after, whole.start, whole.end)
      }
    }
}

spec fn has_span(tier: [Annotation], start: Int, end: Int) -> Bool {
  any each in tier { each.start == start and each.end == end }
}

fn running_across(tier: [Annotation], boundary: Size) -> Size? {
  tier.find_where(each => each.start < boundary < each.end)
}

fn cut_in_two(edit tier: List<Annotation>, index: Size, boundary: Size, head: Str, tail: Str) {
  proved require in_order(tier)
    and index < tier.size
    and tier[index].start < boundary < tier[index].end
  claim is_cut(old tier, tier, boundary)
  claim if without_spaces(head) + without_spaces(tail) == without_spaces((old tier)[index].label) {
    writing(tier) == writing(old tier)
  }

  first = Annotation { start: tier[index].start, end: boundary, label: head }
  second = Annotation { start: boundary, end: tier[index].end, label: tail }
  proof writing_is_local(tier, index, index + 1, [first, second])
  tier = tier[..index] + [first, second] + tier[index + 1..]
}

fn find_or_make_boundary(edit track: Track, target: Place, cut: Cut) -> Size {
  proved require is_valid(track)
  claim times_rise(track.boundaries) and is_layered(track)
  claim if succeeds {
    every at in 0..track.boundaries.size { at == result or is_in_use(track, at) }
  }

  claim same_labels(old track, track)

  start = track.at(target).start
  end = track.at(target).end
  match cut {
    :at(time) => {
      if track.boundaries.find(time) is some(existing) { return existing }

      (first, last) = boundaries.slots_for(track, time)
      slot = max(first, start + 1)
      if slot > min(last, end) { fail Refusal.cut_outside(name(track, target)) }
      if slot < min(last, end) { fail refusals.order_unknown(track, time, slot) }
      boundaries.insert(edit track, slot, [time])
      slot
    }
    :before_part(number) => {
      parts = track.parts_of(target)
      if not 1 <= number <= parts.size { fail Refusal.no_such_part(number, name(track, target)) }
      track.at(parts[number - 1]).start
    }
    :unmeasured => {
      if not track.parts_of(target).is_empty() { fail Refusal.cut_unplaced(name(track, target)) }
      boundaries.insert(edit track, end, [none])
      end
    }
  }
}
