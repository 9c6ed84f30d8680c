// Measured times, and estimates for the boundaries that have only an order.

// A measured time, in milliseconds from the start of the recording.
pub type Millis = u32

// The latest time that a file can hold, which is about 49 days. Claims and models spell the number
// out for themselves, so that they don't share a slip in it.
pub const latest: Millis = u32.max_value()

// What can be said of when a boundary is. A listing shows it, and an export writes an estimate with
// a point that marks it as one. No edit takes an estimate, and an interview's own file holds none.
pub type Reading = measured(Millis) | estimated(Int) | unknown

pub spec fn adds_no_time(before: [Millis?], after: [Millis?]) -> Bool {
  every boundary in after { boundary is none or before.has(boundary) }
}

// Spreads each run of unmeasured boundaries evenly between the measured ones around it.
pub fn readings(boundaries: [Millis?]) -> List<Reading> {
  // An estimate never passes for a measurement, nor a measurement for an estimate.
  claim result.size == boundaries.size and measures_only(result, boundaries)

  var found = List.filled(boundaries.size, Reading.unknown)
  var previous: (Size, Millis)? = none
  for at, boundary in boundaries {
    invariant if previous is some((from, _)) {
      from < at and every between in from + 1..at { boundaries[between] is none }
    }

    time = boundary else continue
    found[at] = :measured(time)
    if previous is some((from, from_time)) {
      for between in from + 1..at {
        share = (Int(time) - from_time) * (between - from) / (at - from)
        found[between] = :estimated(from_time + share)
      }
    }

    previous = (at, time)
  }

  found
}

// Each reading is a measurement just if its boundary is measured, and then it has that time.
spec fn measures_only(found: [Reading], boundaries: [Millis?]) -> Bool {
  every at, reading in found {
    if boundaries.get(at) is some(some(time)) {
      reading == :measured(time)
    } else {
      reading is not :measured(_)
    }
  }
}

pub fn seconds(millis: Int) -> Text {
  require millis >= 0

  "{millis / 1000}.{(millis % 1000).zero_pad(3)}"
}

pub Reading is Shown {
  fn text(self) -> Text {
    match self {
      :measured(time) => seconds(time)
      :estimated(time) => "~{seconds(time)}"
      :unknown => "?"
    }
  }
}
