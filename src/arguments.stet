// The times and labels that a command line can give.
import system
import ./labels
import ./times { Millis, seconds }

pub type Seconds = Decimal(3)
pub type Pause = Seconds where it.units > 0, "must be above 0"

const time_rule: Text = "a measured time in seconds, such as 1.25, from 0 to 4294967.295 and with "
  + "at most three decimals (~ marks an estimate, which isn't one)"

// A time that the user has measured. An estimate is shown with a ~, so it isn't read as one.
pub data Measured { millis: Millis }

pub Measured is Shown, FromText {
  misfit = "must be {time_rule}"

  fn text(self) -> Text { seconds(@millis) }

  fn read(text: Str) -> Measured? {
    Measured { millis: try u32.of((try Seconds.read(text)).units) }
  }
}

// A measured time, or the word "none" for a boundary that's to have only an order.
pub data MeasuredOrNone { millis: Millis? }

pub MeasuredOrNone is Shown, FromText {
  misfit = "must be the word none, or {time_rule}"

  fn text(self) -> Text { seconds(@millis else return "none") }

  fn read(text: Str) -> MeasuredOrNone? {
    MeasuredOrNone { millis: if text == "none" { none } else { (try Measured.read(text)).millis } }
  }
}

pub type Label = Text
  where is_label(it), "must be UTF-8, with no tabs, line breaks or other control characters"

pub type Labels = List<Label> where it.size > 0

fn is_label(text: Str) -> Bool {
  labels.printable(text) == text and system.raw_name_bytes(text) == text.bytes
}
