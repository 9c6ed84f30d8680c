// Terms for the claims that say exactly what an edit does.
//
// Edits renumber the boundary table, so these claims compare *rows*, which have an annotation's
// label and measured times. A tier's rows are in order, so no label or time can move to another
// annotation without changing them.
import ./layers { in_order, is_layered, is_valid }
import ./times { Millis }
import ./tracks { Annotation, Place, Tier, Track, is_in_use, touches }

pub spec data Row { start: Millis?, end: Millis?, label: [u8] }

pub spec fn time_at(table: [Millis?], boundary: Int) -> Millis? {
  if 0 <= boundary < table.size { table[boundary] } else { none }
}

pub spec fn row_of(table: [Millis?], each: Annotation) -> Row {
  Row { start: time_at(table, each.start), end: time_at(table, each.end), label: each.label.bytes }
}

pub spec fn rows_of(table: [Millis?], annotations: [Annotation]) -> [Row] {
  annotations.map(each => row_of(table, each))
}

pub spec fn rows_on(track: Track, tier: Tier) -> [Row] { rows_of(track.boundaries, track.on(tier)) }

pub spec fn same_rows(before: Track, after: Track) -> Bool {
  every tier: Tier { rows_on(after, tier) == rows_on(before, tier) }
}

pub spec fn family_on(track: Track, top: Place, tier: Tier) -> [Annotation] {
  track.on(tier).filter(each => is_in_family(track, top, tier, each))
}

pub spec fn within(tier: [Annotation], start: Int, end: Int) -> [Annotation] {
  tier.filter(each => start <= each.start and each.end <= end)
}

// The rows of `tier`, with `middle` in place of whatever lay between two boundaries.
pub spec fn spliced(
  table: [Millis?],
  tier: [Annotation],
  start: Int,
  end: Int,
  middle: [Row],
) -> [Row] {
  rows_of(table, tier.filter(each => each.end <= start))
    + middle
    + rows_of(table, tier.filter(each => end <= each.start))
}

// Says whether `each`, which is on `tier`, is `top` itself or depends on it.
pub spec fn is_in_family(track: Track, top: Place, tier: Tier, each: Annotation) -> Bool {
  span = track.on(top.tier).get(top.index) else return false
  (tier == top.tier or top.tier == :utterance or (top.tier == :word and tier == :sound))
    and span.start <= each.start
    and each.end <= span.end
}

// ## Lemmas

// The annotations before a splice, within it and after it are three runs of the tier.
pub proof fn splice_is_at(tier: [Annotation], start: Int, end: Int, from: Int, to: Int) {
  require in_order(tier) and start < end and 0 <= from <= to <= tier.size
  require every at, each in tier {
    (each.end <= start) == (at < from) and (end <= each.start) == (to <= at)
  }

  require every each in tier[from..to] { start <= each.start and each.end <= end }
  claim tier.filter(each => each.end <= start) == tier[..from]
  claim within(tier, start, end) == tier[from..to]
  claim tier.filter(each => end <= each.start) == tier[to..]

  filter_is_run(tier, each => each.end <= start, 0, from)
  filter_is_run(tier, each => start <= each.start and each.end <= end, from, to)

  // The prover can do without this one, but it's the reason for the last claim.
  filter_is_run(tier, each => end <= each.start, to, tier.size)
}

pub proof fn family_is_at(track: Track, top: Place, tier: Tier, from: Int, to: Int) {
  require 0 <= from <= to <= track.on(tier).size
  require every at, each in track.on(tier) {
    is_in_family(track, top, tier, each) == (from <= at < to)
  }

  claim family_on(track, top, tier) == track.on(tier)[from..to]

  filter_is_run(track.on(tier), each => is_in_family(track, top, tier, each), from, to)
}

proof fn filter_is_run(all: [Annotation], passes: fn(Annotation) -> Bool, from: Int, to: Int) {
  require 0 <= from <= to <= all.size
  require every at, each in all { passes(each) == (from <= at < to) }
  claim all.filter(passes) == all[from..to]

  // Each of the three runs is filtered by itself.
  prove all == all[..from] + all[from..to] + all[to..]

  filter_none(all[..from], passes)
  filter_all(all[from..to], passes)
  filter_none(all[to..], passes)  // As for the first run.
}

// Annotations never cross, so one that meets `top` is in its family or else is all around it.
pub proof fn nests(track: Track, top: Place, tier: Tier, each: Annotation) {
  require is_layered(track) and top.index < track.on(top.tier).size and top.tier != :translation
  require track.on(tier).has(each)
  require each.start < track.at(top).end and track.at(top).start < each.end
  claim if tier.follows(top.tier) {
    is_in_family(track, top, tier, each)
  } else {
    each.start <= track.at(top).start and track.at(top).end <= each.end
  }

  prove every sound in track.on(:sound) {
    any utterance in track.on(:utterance) {
      utterance.start <= sound.start and sound.end <= utterance.end
    }
  }
}

// With no parts, there's nothing that a boundary inside an annotation could belong to.
pub proof fn is_one_step(track: Track, top: Place, parts: Tier) {
  require is_valid(track) and top.index < track.on(top.tier).size and top.tier.parts() == parts
  require every each in track.on(parts) { not is_in_family(track, top, parts, each) }
  claim track.at(top).end == track.at(top).start + 1
  claim every each in track.on(parts) {
    each.end <= track.at(top).start or track.at(top).end <= each.start
  }

  inner = track.at(top).start + 1
  if inner < track.at(top).end { prove is_in_use(track, inner) }
}
