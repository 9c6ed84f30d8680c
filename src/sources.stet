// Whose each of a grid's tiers is and what it holds, going by its name.
import ./grids { GridTier, Items }
import ./interviews { SpeakerError, is_code }
import ./refusals { Problems }
import ./tracks { Tier }

// The points mark a speaker's unmeasured boundaries.
pub type Kind = intervals(Tier) | points

pub data Role { speaker: Text, kind: Kind }

// What a tier's name says. It's usable if it's `CODE - KIND`, or `KIND` when a speaker is given.
pub type Meaning = usable(Role) | no_speaker | unknown_kind

// A tier to import, by its position in the grid.
pub data Source { role: Role, at: Size }

// `speaker` owns the tiers whose names have no code, and `skip` names those to leave out.
pub data Selection { speaker: Text? = none, skip: List<Text> = [] }

table tier_named(name: Str) -> Tier? {
  "utterance" or "utterances"                => :utterance
  "word" or "words"                          => :word
  "sound" or "sounds" or "phone" or "phones" => :sound
  "translation" or "translations"            => :translation
  else                                       => none
}

fn kind_of(items: Items, name: Str) -> Kind? {
  match items {
    :intervals(_) => :intervals(try tier_named(name))
    :points(_) => if name == "unmeasured" { :points } else { none }
  }
}

pub fn meaning_of(tier: GridTier, speaker: Text?) -> Meaning {
  (first, second) = tier.name.cut_text(" - ")
  kind = kind_of(tier.items, (second else first).lower_ascii()) else return :unknown_kind
  code: Text = if second is none { speaker else return :no_speaker } else { first }
  :usable(Role { speaker: code, kind })
}

pub fn select(grid: [GridTier], selection: Selection) -> List<Source> {
  claim if succeeds { is_selected(grid, selection, result) }
  claim if succeeds { points_follow_intervals(grid, selection) }

  var found = List<Source>(), taken = Set<Role>(), problems = List<Text>()
  for name in selection.skip {
    if grid.all(tier => tier.name != name) { problems.push("there's no tier \"{name}\" to skip") }
  }

  meanings = grid.map(tier => meaning_of(tier, selection.speaker))
  clashing = clashing_names(grid, meanings)
  for at, tier in grid {
    // The prover can find these by itself, but only by its longer search.
    invariant if problems.is_empty() {
      every done in 0..at {
        selection.skip.has(grid[done].name) or any source in found { source.at == done }
      }
    }

    // Each source is a tier that's been passed, and no later one can take its role.
    invariant every source in found {
      source.at < at
        and not selection.skip.has(grid[source.at].name)
        and meanings[source.at] == :usable(source.role)
        and taken.has(source.role)
        and every other in found {
          if other.role == source.role { other.at == source.at }
        }
    }

    if selection.skip.has(tier.name) { continue }

    if meanings[at] is :usable(role) and is_code(role.speaker) and not taken.has(role) {
      taken.add(role)
      found.push(Source { role, at })
    } else {
      problems.push(tier.remark(objection(tier, meanings[at], clashing.has(tier.name))))
    }
  }

  problems.append(parted_points(grid, selection, meanings))
  if not problems.is_empty() { fail Problems { all: problems } }
  found
}

// The names that several tiers have, one or more of which could be imported.
fn clashing_names(grid: [GridTier], meanings: [Meaning]) -> Set<Text> {
  var counts = Map<Text, Int>(), found = Set<Text>()
  for tier in grid { counts.increment(tier.name) }
  for at, tier in grid {
    if meanings[at] is :usable(_) and counts[tier.name] > 1 { found.add(tier.name) }
  }

  found
}

// Says why a tier wasn't taken, and what to do about it.
fn objection(tier: GridTier, meaning: Meaning, has_clashing_name: Bool) -> Text {
  advice = if has_clashing_name {
    "and skipping this name leaves out every tier that has it, so one has to be renamed first"
  } else if meaning is :usable(_) and not tier.points().is_empty() {
    "so move this one's points there, and remove it"
  } else {
    "so rename it or leave it out with --skip"
  }

  match meaning {
    :usable(role) if not is_code(role.speaker) => "{SpeakerError.bad_code(role.speaker)}"
    :usable(role) => "{role.speaker} already has a tier of that kind, {advice}"
    :no_speaker => "it has no speaker, so give one with --speaker"
    :unknown_kind => match tier.items {
      :intervals(_) => "intervals have to be utterances, words, sounds or translations, {advice}"
      :points(_) => "the only kind of point tier is unmeasured, {advice}"
    }
  }
}

// ## Points go with their speaker's intervals

// Without its point, an estimate would be imported as a measurement.
fn parted_points(grid: [GridTier], selection: Selection, meanings: [Meaning]) -> List<Text> {
  proved require are_meanings(meanings, grid, selection)
  claim result.is_empty() == points_follow_intervals(grid, selection)

  imported = speakers_with_intervals(grid, selection, meanings)
  var problems = List<Text>()
  for at, tier in grid {
    invariant problems.is_empty()
      == every done in 0..at { follows_intervals(grid[done], grid, selection) }

    if tier.points().is_empty() { continue }
    :usable(role) = meanings[at] else continue
    is_skipped = selection.skip.has(tier.name)
    if is_skipped == imported.has(role.speaker) {
      problems.push(tier.remark(point_objection(role.speaker, is_skipped)))
    }
  }

  problems
}

fn speakers_with_intervals(
  grid: [GridTier],
  selection: Selection,
  meanings: [Meaning],
) -> Set<Text> {
  proved require are_meanings(meanings, grid, selection)
  claim every speaker: Text {
    result.has(speaker) == has_intervals(grid, selection, speaker)
  }

  var found = Set<Text>()
  for at, tier in grid {
    if tier.items is :points(_) or selection.skip.has(tier.name) { continue }
    if meanings[at] is :usable(role) { found.add(role.speaker) }
  }

  found
}

fn point_objection(speaker: Str, is_skipped: Bool) -> Text {
  if is_skipped {
    "skipping its points would save {speaker}'s estimates as measured, "
      + "so import it, or skip all of {speaker}'s tiers"
  } else {
    "it has points, but none of {speaker}'s interval tiers is imported, "
      + "so check its code (to leave out a speaker, skip all of their tiers)"
  }
}

// ## Terms for claims

// `selected` has just the tiers that aren't skipped, and no two of them have the same role.
pub spec fn is_selected(grid: [GridTier], selection: Selection, selected: [Source]) -> Bool {
  (every at, tier in grid {
    selection.skip.has(tier.name) or any source in selected { source.at == at }
  })
    and every source in selected {
      source.at < grid.size
        and not selection.skip.has(grid[source.at].name)
        and meaning_of(grid[source.at], selection.speaker) == :usable(source.role)
        and every other in selected {
          if other.role == source.role { other.at == source.at }
        }
    }
}

// A speaker's points are imported just when some of their interval tiers are.
spec fn points_follow_intervals(grid: [GridTier], selection: Selection) -> Bool {
  every tier in grid { follows_intervals(tier, grid, selection) }
}

spec fn follows_intervals(tier: GridTier, grid: [GridTier], selection: Selection) -> Bool {
  if tier.points().size > 0 and meaning_of(tier, selection.speaker) is :usable(role) {
    selection.skip.has(tier.name) != has_intervals(grid, selection, role.speaker)
  } else {
    true
  }
}

spec fn has_intervals(grid: [GridTier], selection: Selection, speaker: Str) -> Bool {
  any tier in grid {
    tier.items is :intervals(_)
      and not selection.skip.has(tier.name)
      and meaning_of(tier, selection.speaker) is :usable(role)
      and role.speaker == speaker
  }
}

spec fn are_meanings(meanings: [Meaning], grid: [GridTier], selection: Selection) -> Bool {
  meanings.size == grid.size
    and every at, tier in grid { meanings[at] == meaning_of(tier, selection.speaker) }
}
