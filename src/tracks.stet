// One speaker's tiers, and the boundary table that they share.
import ./times { Millis }

pub type Tier = utterance | word | sound | translation

// `start` and `end` are positions in the boundary table. An empty label means "not labeled yet".
pub data Annotation { start: Size, end: Size, label: Text }

pub data Track {
  speaker: Text,
  // In the order that they're heard. A boundary that has only that order is none.
  boundaries: List<Millis?> = [],
  // A list for each Tier, also in the order that they're heard.
  tiers: [List<Annotation>; 4] = [[], [], [], []],
}

pub fn Track.on(self, tier: Tier) -> edit List<Annotation> { @tiers[Int(tier)] }

pub fn Annotation.contains(self, other: Annotation) -> Bool {
  @start <= other.start and other.end <= @end
}

// Says for each boundary whether an annotation starts or ends there.
pub fn Track.boundaries_in_use(self) -> List<Bool> {
  var is_used = List.filled(@boundaries.size, false)
  for annotations in @tiers {
    for each in annotations {
      is_used[each.start] = true
      is_used[each.end] = true
    }
  }

  is_used
}
