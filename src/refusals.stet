// The reasons for refusing an edit, an import or an export, and how they're worded.
import ./addresses { Address, EdgeAddress, address_of }
import ./shortening
import ./times { Millis, seconds }
import ./tracks { Place, Tier, Track }

// An annotation as it was before the edit.
pub data Named { address: Address, label: Text }

pub fn name(track: Track, place: Place) -> Named {
  Named { address: address_of(track, place), label: track.at(place).label }
}

pub Named is Shown {
  fn text(self) -> Text {
    if @label.is_empty() { "{@address} (no label)" } else { "{@address} \"{@label}\"" }
  }
}

pub type Refusal =
  | no_parts(Tier)
  | ends_too_soon
  | would_overlap(Named)
  | could_overlap(first: Named, last: Named)
  | leaves_parent(Named)
  | order_unknown(time: Millis, edge_name: Text, Named)
  | not_an_annotation
  | not_an_utterance
  | translated(Named)
  | discards(List<Named>)
  | replaces(Named)
  | not_labeled(Named)
  | follows_utterance
  | not_the_tail(Named)
  | cut_outside(Named)
  | cut_unplaced(Named)
  | cuts_through(Named)
  | no_such_part(Int, Named)
  | is_last(Named)
  | nothing_measured(Named)
  | unmeasured_edge(EdgeAddress)
  | out_of_range
  | no_room(List<Named>)
  | no_length(Named)
  | neighbors_cross(first: Named, second: Named)
  | would_stray(child: Named, parent: Named)

pub Refusal is Shown {
  fn text(self) -> Text {
    match self {
      :no_parts(tier) => "nothing goes inside a {tier.name}"
      :ends_too_soon => "an annotation has to end after it starts"
      :would_overlap(other) => "it would overlap {other}"
      :could_overlap(first, last) => {
        others = if first == last { "{first}" } else { "anything from {first} to {last}" }
        "there's no pause that it fits in, and it could overlap {others}"
      }
      :leaves_parent(parent) => "it wouldn't be inside {parent}"
      :order_unknown(time, edge_name, owner) => {
        "it isn't known whether {seconds(time)} is before or after the {edge_name} of {owner}, "
          + "so measure that first with move --{edge_name}"
      }
      :not_an_annotation =>
        "this edit needs an annotation's address, such as ANN:3, and not just a speaker's"
      :not_an_utterance => "only an utterance can have a translation"
      :translated(other) =>
        "there's already a translation, {other}, which the label command can correct"
      :discards(lost) => "it would discard {shortening.in_one_line(lost)}"
      :replaces(target) =>
        "it would discard the label of {target} (to correct a label, give the old one with --was)"
      :not_labeled(target) => "--was doesn't match {target}"
      :follows_utterance => "a translation follows its utterance, so edit that instead"
      :not_the_tail(target) => "--tail isn't the end of the label of {target}"
      :cut_outside(target) => "the split wouldn't be between the start and the end of {target}"
      :cut_unplaced(target) => "{target} has parts, so say where to split it, with --before or --at"
      :cuts_through(child) => "it would cut through {child}, so split that first"
      :no_such_part(number, target) => "{target} has no part {number}"
      :is_last(target) =>
        "nothing follows {target} in the same parent, so there's nothing to join it to"
      :nothing_measured(target) =>
        "{target} has no measured time to move, and an estimate isn't one"
      :unmeasured_edge(edge) => "{edge} has no measured time, and an estimate isn't one"
      :out_of_range => "it would put a time before 0 or after {seconds(times.latest)}"
      :no_room(squeezed) => "it would leave no room for {shortening.in_one_line(squeezed)}"
      :no_length(target) => "{target} has no length, so move its edge first"
      :neighbors_cross(first, second) => "{first} would overlap {second}"
      :would_stray(child, parent) => "{child} wouldn't be inside {parent}"
    }
  }
}

// For a time that could be on either side of an unmeasured boundary.
pub fn order_unknown(track: Track, time: Millis, boundary: Size) -> Refusal {
  for tier in Tier.all {
    for index, each in track.on(tier) {
      if each.start != boundary and each.end != boundary { continue }
      edge_name = if each.start == boundary { "start" } else { "end" }
      return :order_unknown(time, edge_name, name(track, Place { tier, index }))
    }
  }

  panic("every boundary belongs to an annotation")
}

// What's in the way of an import or an export. It's all told at once, to be mended in one sitting.
pub data Problems { all: List<Text> }

pub fn Problems.lines(self) -> List<Text> { shortening.as_lines(@all) }
