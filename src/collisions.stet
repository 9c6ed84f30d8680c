// Says what's in the way of a move.
import ./boundaries { Clash }
import ./refusals { Refusal, name }
import ./squeezing
import ./times { Millis }
import ./tracks { Tier, Track }

// Names all that a move would squeeze out, whether against a limit or against another time.
// `clash` is only the first such time, and a move of both edges can squeeze out a label at each.
// `before` and `after` differ only in their times.
pub fn explain(before: Track, after: Track, clash: Clash?) -> Refusal {
  stretches = passed_over(before.boundaries, after.boundaries)
  var squeezed = squeezing.newly_squeezed(before, after) + Tier.all.flat_map(tier => {
    stretches.flat_map(((from, to)) => before.between(tier, from, to))
  })

  if squeezed.is_empty() and clash is some(crossed) {
    return closed_pause(before, crossed.first + 1)
  }

  squeezed.sort_by(place => (Int(place.tier), place.index))
  squeezed.dedup()
  labeled = squeezed.filter(place => not before.at(place).label.is_empty())
  if labeled.is_empty() { return :no_room([name(before, squeezed[0])]) }
  :discards(labeled.map(place => name(before, place)))
}

// Returns the stretch around each moved boundary, as far as the measured ones that it has reached
// or passed. They're in order.
fn passed_over(before: [Millis?], after: [Millis?]) -> List<(Size, Size)> {
  var stretches = List<(Size, Size)>()
  for mover, boundary in after {
    if boundary == before[mover] { continue }
    moved = boundary else continue

    var from = mover, to = mover
    for at in reverse 0..mover {
      if (after[at] else continue) < moved { break }
      from = at
    }

    for at in mover + 1..after.size {
      if (after[at] else continue) > moved { break }
      to = at
    }

    if from < to { stretches.push((from, to)) }
  }

  stretches
}

// No annotation is squeezed, so `slot` is a pause, and what's on either side of it would cross.
fn closed_pause(track: Track, slot: Size) -> Refusal {
  parent = boundaries.covering(track, :word, slot) else boundaries.covering(track, :utterance, slot)
  siblings = if parent is some(place) { track.parts_of(place) } else { track.utterances() }
  left = siblings.last_where(place => track.at(place).end < slot)
  right = siblings.first_where(place => track.at(place).start >= slot)
  if left is some(first) and right is some(second) {
    return :neighbors_cross(name(track, first), name(track, second))
  }

  child = left else right else panic("a parent with no parts would have been squeezed")
  :would_stray(name(track, child), name(track, parent else panic("a pause has two sides")))
}
