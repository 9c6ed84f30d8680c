// How people name annotations. ANN:3.2.1 is the first sound in the second word of ANN's third
// utterance, and ANN:3.t is that utterance's translation. ANN alone is the speaker.
import ./tracks { Place, Tier, Track }

// Picks the `number`th annotation on `tier`, from 1, inside whatever was picked before it.
pub data Step { tier: Tier, number: Size } where number >= 1

pub data Address { speaker: Text, steps: List<Step> }

pub Address is Shown, FromText {
  misfit = "must be an address such as ANN, ANN:3, ANN:3.2, ANN:3.2.1 or ANN:3.t"

  fn text(self) -> Text {
    if @steps.is_empty() { return @speaker }
    names = @steps.map(step => if step.tier == :translation { "t" } else { "{step.number}" })
    "{@speaker}:{names.join(".")}"
  }

  fn read(text: Str) -> Address? {
    (speaker, path) = text.cut(':')
    if speaker.is_empty() { return none }

    var steps = List<Step>()
    for name in (path else return Address { speaker, steps }).split('.') {
      steps.push(try read_step(name, steps.last()?.tier))
    }

    Address { speaker, steps }
  }
}

fn read_step(name: Str, above: Tier?) -> Step? {
  if name == "t" and above == :utterance { return Step { tier: :translation, number: 1 } }

  tier: Tier = if above is some(parent) { try parent.parts() } else { :utterance }
  number = try Size.of(try name.parse_digits(10))
  if number == 0 { return none }
  Step { tier, number }
}

pub data NotFound { address: Address }

pub NotFound is Shown {
  fn text(self) -> Text { "there's no annotation {@address}" }
}

// Returns none if the address is just a speaker's.
pub fn Address.find_in(self, track: Track) -> Place? {
  var found: Place? = none
  for step in @steps {
    choices = if found is some(parent) {
      track.inside(parent, step.tier)
    } else {
      track.utterances()
    }

    found = choices.get(step.number - 1) else fail NotFound { address: self }
  }

  found
}

pub fn address_of(track: Track, place: Place) -> Address {
  parent = track.parent_of(place) else return Address {
    speaker: track.speaker,
    steps: [Step { tier: place.tier, number: place.index + 1 }],
  }

  var address = address_of(track, parent)
  first_sibling = track.on(place.tier).partition_point(each => each.start < track.at(parent).start)
  address.steps.push(Step { tier: place.tier, number: place.index - first_sibling + 1 })
  address
}

// ## Edges

pub type Side = start | end

// An annotation's start or end, such as ANN:3.2.end. A speaker has neither.
pub data EdgeAddress { annotation: Address, side: Side } where not annotation.steps.is_empty()

pub EdgeAddress is Shown, FromText {
  misfit = "must be an edge such as INT:2.end or ANN:3.2.start"

  fn text(self) -> Text { "{@annotation}.{@side.name}" }

  fn read(text: Str) -> EdgeAddress? {
    (address, side) = text.cut_last('.')
    annotation = try Address.read(address)
    if annotation.steps.is_empty() { return none }
    EdgeAddress { annotation, side: try Side.from_name(try side) }
  }
}
