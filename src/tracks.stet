// One speaker's tiers, and the boundary table that they share.
import ./times { Millis }

pub type Tier = utterance | word | sound | translation

// `start` and `end` are positions in the boundary table. An empty label means "not labeled yet".
pub data Annotation { start: Size, end: Size, label: Text }

pub data Track {
  speaker: Text,
  // In the order that they're heard. A boundary that has only that order is none.
  boundaries: List<Millis?> = [],
  // A list for each Tier, also in the order that they're heard.
  tiers: [List<Annotation>; 4] = [[], [], [], []],
}

pub fn Track.on(self, tier: Tier) -> edit List<Annotation> { @tiers[Int(tier)] }

pub fn Annotation.contains(self, other: Annotation) -> Bool {
  @start <= other.start and other.end <= @end
}

pub spec fn touches(tier: [Annotation], boundary: Int) -> Bool {
  any each in tier { each.start == boundary or each.end == boundary }
}

pub spec fn is_in_use(track: Track, boundary: Int) -> Bool {
  any tier in 0..4 { touches(track.tiers[tier], boundary) }
}

// Says for each boundary whether an annotation starts or ends there.
pub fn Track.boundaries_in_use(self) -> List<Bool> {
  claim result.size == @boundaries.size
  claim every tier in @tiers {
    every each in tier {
      result.get(each.start) == true and result.get(each.end) == true
    }
  }

  claim every at, is_used in result { is_used == is_in_use(self, at) }

  var is_used = List.filled(@boundaries.size, false)
  for annotations in @tiers {
    for each in annotations {
      is_used[each.start] = true
      is_used[each.end] = true
    }
  }

  is_used
}

// ## Finding annotations

pub table Tier.parent(self) -> Tier? {
  :utterance            => none
  :word or :translation => :utterance
  :sound                => :word
}

// The tier that an annotation on this one is divided into.
pub table Tier.parts(self) -> Tier? {
  :utterance             => :word
  :word                  => :sound
  :sound or :translation => none
}

// Says whether an edit on the tier `edited` carries over to this one.
pub table Tier.follows(self, edited: Tier) -> Bool {
  _               | :utterance   => true
  :word or :sound | :word        => true
  :sound          | :sound       => true
  :translation    | :translation => true
  _               | _            => false
}

// Where an annotation is kept in its track.
pub data Place { tier: Tier, index: Size }

pub fn Track.at(self, place: Place) -> edit Annotation { @tiers[Int(place.tier)][place.index] }

// Returns the annotations on `tier` that lie wholly between two boundaries, in order.
pub fn Track.between(self, tier: Tier, start: Int, end: Int) -> List<Place> {
  first = @on(tier).partition_point(each => each.start < start)
  past = @on(tier).partition_point(each => each.end <= end)
  List.filled_by(max(past - first, 0), offset => Place { tier, index: first + offset })
}

pub fn Track.utterances(self) -> List<Place> { @between(:utterance, 0, @boundaries.size) }

pub fn Track.inside(self, parent: Place, tier: Tier) -> List<Place> {
  @between(tier, @at(parent).start, @at(parent).end)
}

pub fn Track.parts_of(self, parent: Place) -> List<Place> {
  @inside(parent, parent.tier.parts() else return [])
}

pub fn Track.parent_of(self, child: Place) -> Place? {
  claim (result is none) == (child.tier == :utterance)

  tier = try child.tier.parent()
  Place { tier, index: @on(tier).partition_point(each => each.end < @at(child).end) }
}
