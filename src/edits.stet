// The edits that can be made to a track.
import ./adding
import ./joining
import ./labels { keeps_labels, same_labels, same_writing }
import ./layers { has_room, is_valid, keeps_parents }
import ./moving { Edge }
import ./refusals { Refusal }
import ./relabeling
import ./removing
import ./splitting { Cut }
import ./times { Millis }
import ./tracks { Place, Track }

pub type Edit =
  | add(start: Millis, end: Millis, label: Text)
  | divide(labels: PartLabels)
  | translate(label: Text)
  | relabel(label: Text, was: Text)
  | remove
  | split(Cut, tail: Text)
  | join
  | move_edges(start: Edge, end: Edge, is_alone: Bool)
  | shift(offset: Int, is_alone: Bool)

type PartLabels = List<Text> where it.size > 0

// Returns the track with `change` made at `target`, which is none for the speaker's own address.
pub fn apply(track: Track, target: Place?, change: Edit) -> Track {
  proved require is_valid(track)

  // Each child stays inside its parent, and no two annotations on a tier overlap.
  claim if succeeds { is_valid(result) and result.speaker == track.speaker }

  // No annotation is squeezed to nothing, even at 0 or the latest time.
  claim if succeeds and has_room(track) { has_room(result) }

  // No estimate is saved as a measurement, since the only new times are those that the edit gives.
  claim if succeeds {
    every boundary in result.boundaries {
      if boundary is some(time) {
        track.boundaries.has(time) or gives_time(change, track, time)
      }
    }
  }

  // No label is discarded, unless the edit spells it out.
  claim if succeeds {
    match change {
      :move_edges(_, _, _) | :shift(_, _) =>
        same_labels(track, result) and keeps_parents(track, result)
      :split(_, _) | :join => same_writing(track, result)
      :add(_, _, _) | :divide(_) | :translate(_) | :remove => keeps_labels(track, result, "")
      :relabel(_, was) => target is some(place)
        and keeps_labels(track, result, relabeling.given_up(track, place, was))
    }
  }

  // The edit does just what was asked, so each other label and time stays with its annotation.
  claim if succeeds { is_carried_out(track, result, target, change) }

  match change {
    :add(start, end, label) => adding.add(track, target, start, end, label)
    :divide(parts) => adding.divide(track, annotation(target), parts)
    :translate(label) => adding.translate(track, annotation(target), label)
    :relabel(label, was) => relabeling.relabel(track, annotation(target), label, was)
    :remove => removing.remove(track, annotation(target))
    :split(cut, tail) => splitting.split(track, annotation(target), cut, tail)
    :join => joining.join(track, annotation(target))
    :move_edges(start, end, is_alone) =>
      moving.move_edges(track, annotation(target), start, end, is_alone)
    :shift(offset, is_alone) => moving.shift(track, annotation(target), offset, is_alone)
  }
}

fn annotation(target: Place?) -> Place { target else fail Refusal.not_an_annotation }

spec fn is_carried_out(before: Track, after: Track, target: Place?, change: Edit) -> Bool {
  place = target else return change is :add(start, end, label)
    and adding.is_added(before, after, none, start, end, label)
  match change {
    :add(start, end, label) => adding.is_added(before, after, place, start, end, label)
    :divide(parts) => adding.is_divided(before, after, place, parts)
    :translate(label) => adding.is_translated(before, after, place, label)
    :relabel(label, _) => relabeling.is_relabeled(before, after, place, label)
    :remove => removing.is_removed(before, after, place)
    :split(cut, tail) => splitting.is_split(before, after, place, cut, tail)
    :join => joining.is_joined(before, after, place)
    :move_edges(start, end, is_alone) => moving.is_moved(before, after, place, start, end, is_alone)
    :shift(offset, is_alone) => moving.is_shifted(before, after, place, offset, is_alone)
  }
}

spec fn gives_time(change: Edit, track: Track, time: Millis) -> Bool {
  match change {
    :add(start, end, _) => time == start or time == end
    :split(cut, _) => cut is :at(given) and time == given
    :move_edges(start, end, _) =>
      (start is :goes_to(from) and time == from) or (end is :goes_to(to) and time == to)
    :shift(offset, _) => any boundary in track.boundaries {
      boundary is some(measured) and Int(time) == measured + offset
    }
    :divide(_) | :translate(_) | :relabel(_, _) | :remove | :join => false
  }
}
