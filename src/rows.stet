// Terms for the claims that say exactly what an edit does.
//
// Edits renumber the boundary table, so these claims compare *rows*, which have an annotation's
// label and measured times. A tier's rows are in order, so no label or time can move to another
// annotation without changing them.
import ./times { Millis }
import ./tracks { Annotation, Place, Tier, Track }

pub spec data Row { start: Millis?, end: Millis?, label: [u8] }

pub spec fn time_at(table: [Millis?], boundary: Int) -> Millis? {
  if 0 <= boundary < table.size { table[boundary] } else { none }
}

pub spec fn row_of(table: [Millis?], each: Annotation) -> Row {
  Row { start: time_at(table, each.start), end: time_at(table, each.end), label: each.label.bytes }
}

pub spec fn rows_of(table: [Millis?], annotations: [Annotation]) -> [Row] {
  annotations.map(each => row_of(table, each))
}

pub spec fn rows_on(track: Track, tier: Tier) -> [Row] { rows_of(track.boundaries, track.on(tier)) }

pub spec fn same_rows(before: Track, after: Track) -> Bool {
  every tier: Tier { rows_on(after, tier) == rows_on(before, tier) }
}

// Says whether `each`, which is on `tier`, is `top` itself or depends on it.
pub spec fn is_in_family(track: Track, top: Place, tier: Tier, each: Annotation) -> Bool {
  (tier == top.tier or top.tier == :utterance or (top.tier == :word and tier == :sound))
    and track.at(top).start <= each.start
    and each.end <= track.at(top).end
}
