// Says what's in the way of a new annotation, going by measured times and never by estimates.
import ./boundaries
import ./layers { is_layered }
import ./refusals { Named, Refusal, name }
import ./times { Millis }
import ./tracks { Annotation, Place, Tier, Track }

// For times that fit in no pause. Names the first sibling that they have to overlap, or else the
// first and last that they could.
pub fn explain(track: Track, parent: Place?, start: Millis, end: Millis) -> Refusal {
  proved require is_layered(track)
  claim if result is :would_overlap(named) { is_in_the_way(track, named, start, end) }

  first = boundaries.slots_for(track, start).0
  last = boundaries.slots_for(track, end - 1).1
  siblings = if parent is some(place) { track.parts_of(place) } else { track.utterances() }
  possible = siblings.filter(place => track.at(place).start < last and first <= track.at(place).end)

  (before_end, after_start) = (last_before(track, end), first_after(track, start))
  for place in possible {
    if track.at(place).start <= before_end and after_start <= track.at(place).end {
      return :would_overlap(name(track, place))
    }
  }

  :could_overlap(name(track, possible[0]), name(track, possible[possible.size - 1]))
}

// An annotation that ends at the returned boundary, or a later one, has to end after `time`.
fn first_after(track: Track, time: Millis) -> Int {
  proved require is_layered(track)
  claim every micros: List<Int> {
    if could_be_true(track, micros) {
      every tier: Tier {
        every each in track.on(tier) { each.end < result or time * 1000 < micros[each.end] }
      }
    }
  }

  if time == 0 { return 0 }
  (first, last) = boundaries.slots_for(track, time)
  if first == 0 or track.boundaries[first - 1] != time { return last }

  // Whatever starts at `time` or later has some length, so even an unmeasured end of it is later.
  var found = last
  for tier in Tier.all {
    next = track.on(tier).first_where(each => each.start >= first - 1) else continue
    found = min(found, next.end)
  }

  found
}

// An annotation that starts at the returned boundary, or an earlier one, has to start before
// `time`.
fn last_before(track: Track, time: Millis) -> Int {
  proved require is_layered(track)
  claim every micros: List<Int> {
    if could_be_true(track, micros) {
      every tier: Tier {
        every each in track.on(tier) { result < each.start or micros[each.start] < time * 1000 }
      }
    }
  }

  if time == times.latest { return track.boundaries.size }
  (first, last) = boundaries.slots_for(track, time - 1)
  if last == track.boundaries.size or track.boundaries[last] != time { return first - 1 }

  var found = first - 1
  for tier in Tier.all {
    previous = track.on(tier).last_where(each => each.end <= last) else continue
    found = max(found, previous.start)
  }

  found
}

// ## Terms for claims

pub spec fn is_in_the_way(track: Track, named: Named, start: Millis, end: Millis) -> Bool {
  any place: Place {
    place.index < track.on(place.tier).size
      and named == name(track, place)
      and must_overlap(track, track.at(place), start, end)
  }
}

// Wherever the unmeasured boundaries really are, `other` shares some time with `start` to `end`.
spec fn must_overlap(track: Track, other: Annotation, start: Millis, end: Millis) -> Bool {
  every micros: List<Int> {
    if could_be_true(track, micros) {
      micros[other.start] < end * 1000 and start * 1000 < micros[other.end]
    }
  }
}

// `micros` gives each boundary a time in microseconds, which agrees with all that the track says.
spec fn could_be_true(track: Track, micros: [Int]) -> Bool {
  micros.size == track.boundaries.size
    and (every at, time in micros {
      0 <= time <= 4_294_967_295_000
        and (if track.boundaries[at] is some(measured) { time == measured * 1000 })
        and every earlier in 0..at { micros[earlier] <= time }
    })
    and every tier: Tier {
      every each in track.on(tier) { micros[each.start] < micros[each.end] }
    }
}
