// Removing an annotation, which is refused if that would take a label away.
import ./boundaries
import ./labels { keeps_labels, uses_of }
import ./layers { has_room, in_order, is_layered, is_valid }
import ./refusals { Refusal, name }
import ./rows { is_in_family, rows_of, rows_on }
import ./times { adds_no_time }
import ./tracks { Annotation, Place, Tier, Track }

// Removes an annotation and all that depends on it, which leaves a pause.
pub fn remove(track: Track, target: Place) -> Track {
  proved require is_valid(track)
  claim if succeeds { adds_no_time(track.boundaries, result.boundaries) }
  claim if succeeds { is_valid(result) and result.speaker == track.speaker }
  claim if succeeds and has_room(track) { has_room(result) }
  claim if succeeds { keeps_labels(track, result, "") }
  claim if succeeds { is_removed(track, result, target) }

  // It's refused just when a label would be lost, and then each such label is named.
  claim fails == any place: Place { is_at_stake(track, target, place) }
  claim every place: Place {
    if is_at_stake(track, target, place) {
      fails Refusal.discards(named) and named.has(name(track, place))
    }
  }

  lost = labeled_family(track, target)
  if not lost.is_empty() { fail Refusal.discards(lost.map(place => name(track, place))) }

  prove every tier: Tier {
    every index, each in track.on(tier) {
      not is_at_stake(track, target, Place { tier, index })
        and if is_in_family(track, target, tier, each) { each.label == "" }
    }
  }

  var edited = without_family(track, target)
  boundaries.drop_unused(edit edited)
  edited
}

// The target's family is gone, and every other annotation has the label and times that it had.
pub spec fn is_removed(before: Track, after: Track, target: Place) -> Bool {
  opaque

  every tier: Tier {
    rows_on(after, tier) == rows_of(
      before.boundaries,
      before.on(tier).filter(each => not is_in_family(before, target, tier, each)),
    )
  }
}

spec fn is_at_stake(track: Track, target: Place, place: Place) -> Bool {
  place.index < track.on(place.tier).size
    and is_in_family(track, target, place.tier, track.at(place))
    and track.at(place).label != ""
}

fn labeled_family(track: Track, top: Place) -> List<Place> {
  claim every place: Place { result.has(place) == is_at_stake(track, top, place) }

  span = track.at(top)
  var labeled = List<Place>()
  for done, tier in Tier.all {
    if not tier.follows(top.tier) { continue }
    for index, each in track.on(tier) {
      invariant every place: Place {
        labeled.has(place)
          == ((Int(place.tier) < done or (place.tier == tier and place.index < index))
            and is_at_stake(track, top, place))
      }

      if span.contains(each) and not each.label.is_empty() { labeled.push(Place { tier, index }) }
    }
  }

  labeled
}

fn without_family(track: Track, top: Place) -> Track {
  proved require is_layered(track)
  claim is_layered(result)
  claim result.speaker == track.speaker and result.boundaries == track.boundaries
  claim if every tier: Tier {
    every each in track.on(tier) {
      if is_in_family(track, top, tier, each) { each.label == "" }
    }
  } {
    keeps_labels(track, result, "")
  }

  claim every tier: Tier {
    result.on(tier) == track.on(tier).filter(each => not is_in_family(track, top, tier, each))
  }

  doomed = track.at(top)
  var edited = copy track
  for tier in Tier.all {
    if tier.follows(top.tier) { clear(edit edited.on(tier), doomed) }
  }

  prove every tier: Tier {
    edited.on(tier) == track.on(tier).filter(each => not is_in_family(track, top, tier, each))
  } by {
    if tier.follows(top.tier) {
      filter_same(
        track.on(tier),
        each => not doomed.contains(each),
        each => not is_in_family(track, top, tier, each),
      )
    }
  }

  edited
}

// Removes all that's within `span`.
fn clear(edit tier: List<Annotation>, span: Annotation) {
  claim tier == (old tier).filter(each => not span.contains(each))
  claim if in_order(old tier) { in_order(tier) }
  claim every each in tier { (old tier).has(each) and not span.contains(each) }
  claim every each in old tier { span.contains(each) or tier.has(each) }
  claim if every each in old tier { not span.contains(each) or each.label == "" } {
    every label: Text {
      label.is_empty() or uses_of(label, tier) == uses_of(label, old tier)
    }
  }

  tier.retain(each => not span.contains(each))
}
