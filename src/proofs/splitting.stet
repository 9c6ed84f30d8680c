// What a cut does to one tier.
part of splitting

// `after` is `before`, with whatever ran across `boundary` now in two pieces.
spec fn is_cut(before: [Annotation], after: [Annotation], boundary: Int) -> Bool {
  in_order(after)
    and (every piece in after {
      (piece.end <= boundary or boundary <= piece.start)
        and any whole in before { whole.start <= piece.start and piece.end <= whole.end }
    })
    and every whole in before {
      if whole.start < boundary < whole.end {
        has_span(after, whole.start, boundary) and has_span(after, boundary, whole.end)
      } else {
        has_span(after, whole.start, whole.end)
      }
    }
}

spec fn is_halved(
  before: [Annotation],
  after: [Annotation],
  index: Int,
  boundary: Size,
  head: Str,
  tail: Str,
) -> Bool {
  0 <= index < before.size
    and after
      == before[..index]
        + [
          Annotation { ..before[index], end: boundary, label: head },
          Annotation { ..before[index], start: boundary, label: tail },
        ]
        + before[index + 1..]
}

spec fn has_span(tier: [Annotation], start: Int, end: Int) -> Bool {
  any each in tier { each.start == start and each.end == end }
}

// Whatever runs across the cut on a tier that follows the target's is in the target's family, and
// the target's translation does run across it.
proof fn only_family_is_cut(track: Track, target: Place, boundary: Size) {
  require is_layered(track) and target.tier != :translation
  require target.index < track.on(target.tier).size
    and track.at(target).start < boundary < track.at(target).end
  claim every tier: Tier {
    every each in track.on(tier) {
      if tier.follows(target.tier) and each.start < boundary < each.end {
        is_in_family(track, target, tier, each)
      }
    }
  } by {
    // It meets the target, and annotations never cross.
    if each.start < boundary < each.end { nests(track, target, tier, each) }
  }

  claim every each in track.on(:translation) {
    if is_in_family(track, target, :translation, each) { each.start < boundary < each.end }
  }
}
