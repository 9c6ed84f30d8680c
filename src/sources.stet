// Whose each of a grid's tiers is and what it holds, going by its name.
import ./grids { GridTier }
import ./interviews { SpeakerError, is_code }
import ./refusals { Problems }
import ./tracks { Tier }

// `kind` is none for the points that mark unmeasured boundaries.
pub data Role { speaker: Text, kind: Tier? }

// A tier to import, by its position in the grid.
pub data Source { role: Role, at: Size }

// `speaker` owns the tiers whose names have no code, and `skip` names those to leave out.
pub data Selection { speaker: Text? = none, skip: List<Text> = [] }

table interval_kind(name: Str) -> Tier? {
  "utterance" or "utterances"                => :utterance
  "word" or "words"                          => :word
  "sound" or "sounds" or "phone" or "phones" => :sound
  "translation" or "translations"            => :translation
  else                                       => none
}

// Returns none unless the tier is named `CODE - KIND`, or `KIND` when there's a `speaker`.
pub fn role_of(tier: GridTier, speaker: Text?) -> Role? {
  (first, second) = tier.name.cut_text(" - ")
  code: Text = if second is none { try speaker } else { first }
  kind = (second else first).lower_ascii()
  match tier.items {
    :intervals(_) => Role { speaker: code, kind: try interval_kind(kind) }
    :points(_) => if kind == "unmeasured" { Role { speaker: code, kind: none } } else { none }
  }
}

// `selected` has just the tiers that aren't skipped, and no two of them have the same role.
pub spec fn is_selected(grid: [GridTier], selection: Selection, selected: [Source]) -> Bool {
  (every at, tier in grid {
    selection.skip.has(tier.name) or any source in selected { source.at == at }
  })
    and every source in selected {
      source.at < grid.size
        and not selection.skip.has(grid[source.at].name)
        and role_of(grid[source.at], selection.speaker) == source.role
        and every other in selected {
          if other.role == source.role { other.at == source.at }
        }
    }
}

// A speaker's points are imported just when some of their interval tiers are.
spec fn points_follow_intervals(grid: [GridTier], selection: Selection) -> Bool {
  every tier in grid {
    if tier.points().size > 0 and role_of(tier, selection.speaker) is some(role) {
      selection.skip.has(tier.name) != has_intervals(grid, selection, role.speaker)
    }
  }
}

spec fn has_intervals(grid: [GridTier], selection: Selection, speaker: Str) -> Bool {
  any tier in grid {
    tier.items is :intervals(_)
      and not selection.skip.has(tier.name)
      and role_of(tier, selection.speaker) is some(role)
      and role.speaker == speaker
  }
}

pub fn select(grid: [GridTier], selection: Selection) -> List<Source> {
  claim if succeeds { is_selected(grid, selection, result) }
  claim if succeeds { points_follow_intervals(grid, selection) }

  var found = List<Source>(), taken = Set<Role>(), problems = List<Text>()
  for name in selection.skip {
    if grid.all(tier => tier.name != name) { problems.push("there's no tier \"{name}\" to skip") }
  }

  clashing = clashing_names(grid, selection.speaker)
  for at, tier in grid {
    if selection.skip.has(tier.name) { continue }

    role = role_of(tier, selection.speaker)
    if role is some(known) and is_code(known.speaker) and not taken.has(known) {
      taken.add(known)
      found.push(Source { role: known, at })
    } else {
      problems.push(tier.remark(objection(tier, role, clashing.has(tier.name))))
    }
  }

  problems.append(parted_points(grid, selection))
  if not problems.is_empty() { fail Problems { all: problems } }
  found
}

// Without its point, an estimate would be imported as a measurement.
fn parted_points(grid: [GridTier], selection: Selection) -> List<Text> {
  claim result.is_empty() == points_follow_intervals(grid, selection)

  imported = speakers_with_intervals(grid, selection)
  var problems = List<Text>()
  for tier in grid {
    if tier.points().is_empty() { continue }
    speaker = role_of(tier, selection.speaker)?.speaker else continue
    is_skipped = selection.skip.has(tier.name)
    if is_skipped == imported.has(speaker) {
      problems.push(tier.remark(point_objection(speaker, is_skipped)))
    }
  }

  problems
}

fn speakers_with_intervals(grid: [GridTier], selection: Selection) -> Set<Text> {
  claim every speaker: Text {
    result.has(speaker) == has_intervals(grid, selection, speaker)
  }

  var found = Set<Text>()
  for tier in grid {
    if tier.items is :points(_) or selection.skip.has(tier.name) { continue }
    if role_of(tier, selection.speaker) is some(role) { found.add(role.speaker) }
  }

  found
}

fn point_objection(speaker: Str, is_skipped: Bool) -> Text {
  if is_skipped {
    "skipping its points would save {speaker}'s estimates as measured, "
      + "so import it, or skip all of {speaker}'s tiers"
  } else {
    "it has points, but none of {speaker}'s interval tiers is imported, "
      + "so check its code (to leave out a speaker, skip all of their tiers)"
  }
}

// The names that several tiers have, one or more of which could be imported.
fn clashing_names(grid: [GridTier], speaker: Text?) -> Set<Text> {
  var counts = Map<Text, Int>()
  for tier in grid { counts.increment(tier.name) }
  usable = grid.filter_map(tier => role_of(tier, speaker).map(_ => Text(tier.name)))
  Set.of(usable.filter(name => counts[name] > 1))
}

fn objection(tier: GridTier, role: Role?, has_clashing_name: Bool) -> Text {
  advice = if has_clashing_name {
    "and skipping this name leaves out every tier that has it, so one has to be renamed first"
  } else if role is not none and not tier.points().is_empty() {
    "so move this one's points there, and remove it"
  } else {
    "so rename it or leave it out with --skip"
  }

  if role is some(known) {
    if not is_code(known.speaker) { return "{SpeakerError.bad_code(known.speaker)}" }
    return "{known.speaker} already has a tier of that kind, {advice}"
  }

  if role_of(tier, "anyone") is not none { return "it has no speaker, so give one with --speaker" }
  match tier.items {
    :intervals(_) => "intervals have to be utterances, words, sounds or translations, {advice}"
    :points(_) => "the only kind of point tier is unmeasured, {advice}"
  }
}
