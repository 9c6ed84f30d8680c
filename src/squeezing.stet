// Finds the annotations that an edit squeezes against time 0 or the latest time.
//
// A file may already have some. They don't stop an edit, so that they can be mended one by one.
//
// Each edit that makes a time or an annotation asks here, and words its own refusal. A relabel, a
// remove and a join make neither, so they have only a claim that they leave room.
import ./layers { has_room, is_layered }
import ./times
import ./tracks { Place, Tier, Track }

// How many of a tier's first annotations end by 0, and of its last start at the latest time.
data Squeezed { leading: Int, trailing: Int }

fn squeezed(track: Track) -> List<Squeezed> {
  zero_at = track.boundaries.find_last_where(time => time == 0) else -1
  latest_at = track.boundaries.find(times.latest) else track.boundaries.size
  track.tiers.map(tier => Squeezed {
    leading: tier.partition_point(each => each.end <= zero_at),
    trailing: tier.size - tier.partition_point(each => each.start < latest_at),
  })
}

pub fn squeezes_more(before: Track, after: Track) -> Bool {
  proved require is_layered(before) and is_layered(after)
  claim if has_room(before) { result != has_room(after) }

  (was, now) = (squeezed(before), squeezed(after))
  Tier.all.any(tier => {
    at = Int(tier)
    now[at].leading > was[at].leading or now[at].trailing > was[at].trailing
  })
}

// Returns their places in `before`. `after` has no new annotation that's squeezed itself.
pub fn newly_squeezed(before: Track, after: Track) -> List<Place> {
  (was, now) = (squeezed(before), squeezed(after))
  var found = List<Place>()
  for at, tier in Tier.all {
    size = before.on(tier).size
    for index in 0..size {
      if was[at].leading <= index < now[at].leading
          or was[at].trailing <= size - 1 - index < now[at].trailing {
        found.push(Place { tier, index })
      }
    }
  }

  found
}
