// The edits that can be made to a track.
import ./adding
import ./joining
import ./moving { Edge }
import ./refusals { Refusal }
import ./removing
import ./splitting { Cut }
import ./times { Millis }
import ./tracks { Place, Track }

pub type Edit =
  | add(start: Millis, end: Millis, label: Text)
  | divide(labels: Labels)
  | translate(label: Text)
  | relabel(label: Text, was: Text)
  | remove
  | split(Cut, tail: Text)
  | join
  | move_edges(start: Edge, end: Edge, is_alone: Bool)
  | shift(offset: Int, is_alone: Bool)

type Labels = List<Text> where it.size > 0

// Returns the track with `change` made at `target`, which is none for the speaker's own address.
pub fn apply(track: Track, target: Place?, change: Edit) -> Track {
  match change {
    :add(start, end, label) => adding.add(track, target, start, end, label)
    :divide(labels) => adding.divide(track, annotation(target), labels)
    :translate(label) => adding.translate(track, annotation(target), label)
    :relabel(label, was) => removing.relabel(track, annotation(target), label, was)
    :remove => removing.remove(track, annotation(target))
    :split(cut, tail) => splitting.split(track, annotation(target), cut, tail)
    :join => joining.join(track, annotation(target))
    :move_edges(start, end, is_alone) =>
      moving.move_edges(track, annotation(target), start, end, is_alone)
    :shift(offset, is_alone) => moving.shift(track, annotation(target), offset, is_alone)
  }
}

fn annotation(target: Place?) -> Place { target else fail Refusal.not_an_annotation }
