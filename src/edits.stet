// The edits that can be made to a track.
import ./adding
import ./times { Millis }
import ./tracks { Place, Track }

pub type Edit = add(start: Millis, end: Millis, label: Text)

// Returns the track with `change` made at `target`, which is none for the speaker's own address.
pub fn apply(track: Track, target: Place?, change: Edit) -> Track {
  match change {
    :add(start, end, label) => adding.add(track, target, start, end, label)
  }
}
