// What a cut does to one tier.
part of splitting

// `after` is `before`, with whatever ran across `boundary` now in two pieces.
spec fn is_cut(before: [Annotation], after: [Annotation], boundary: Int) -> Bool {
  in_order(after)
    and (every piece in after {
      (piece.end <= boundary or boundary <= piece.start)
        and any whole in before { whole.start <= piece.start and piece.end <= whole.end }
    })
    and every whole in before {
      if whole.start < boundary < whole.end {
        has_span(after, whole.start, boundary) and has_span(after, boundary, whole.end)
      } else {
        has_span(after, whole.start, whole.end)
      }
    }
}

spec fn is_halved(
  before: [Annotation],
  after: [Annotation],
  index: Int,
  boundary: Size,
  head: Str,
  tail: Str,
) -> Bool {
  0 <= index < before.size
    and after
      == before[..index]
        + [
          Annotation { ..before[index], end: boundary, label: head },
          Annotation { ..before[index], start: boundary, label: tail },
        ]
        + before[index + 1..]
}

spec fn has_span(tier: [Annotation], start: Int, end: Int) -> Bool {
  any each in tier { each.start == start and each.end == end }
}
