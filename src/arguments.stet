// The times and labels that a command line can give.
import system
import ./addresses { EdgeAddress }
import ./interviews { Interview }
import ./labels
import ./times { Millis, seconds }

pub type Seconds = Decimal(3)
pub type Pause = Seconds where it.units > 0, "must be above 0"

const time_rule: Text = "an edge, such as INT:2.end or ANN:3.2.start, or a measured time in "
  + "seconds, such as 1.25, from 0 to {seconds(times.latest)} and with at most three decimals "
  + "(~ marks an estimate, which isn't one)"

// A time that the user has measured, or the edge that has it. An estimate is shown with a ~, so it
// isn't read as one.
pub type Measured = typed(Millis) | edge(EdgeAddress)

pub Measured is Shown, FromText {
  misfit = "must be {time_rule}"

  fn text(self) -> Text {
    match self {
      :typed(time) => seconds(time)
      :edge(edge) => "{edge}"
    }
  }

  fn read(text: Str) -> Measured? {
    if EdgeAddress.read(text) is some(edge) { return :edge(edge) }
    :typed(try u32.of((try Seconds.read(text)).units))
  }
}

pub fn Measured.millis_in(self, interview: Interview) -> Millis {
  match self {
    :typed(time) => time
    :edge(edge) => interview.time_of(edge)
  }
}

pub spec fn Measured.stands_for(self, time: Millis, interview: Interview) -> Bool {
  match self {
    :typed(given) => time == given
    :edge(edge) => interview.has_edge_at(edge, time)
  }
}

// A measured time, or the word "none" for a boundary that's to have only an order.
pub data MeasuredOrNone { time: Measured? }

pub MeasuredOrNone is Shown, FromText {
  misfit = "must be the word none, or {time_rule}"

  fn text(self) -> Text { "{@time else return "none"}" }

  fn read(text: Str) -> MeasuredOrNone? {
    MeasuredOrNone { time: if text == "none" { none } else { try Measured.read(text) } }
  }
}

pub type Label = Text
  where is_label(it), "must be UTF-8, with no tabs, line breaks or other control characters"

pub type TypedLabels = List<Label> where it.size > 0

fn is_label(text: Str) -> Bool {
  labels.printable(text) == text and system.raw_name_bytes(text) == text.bytes
}
