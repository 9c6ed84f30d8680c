// What a Praat TextGrid holds. Nothing here asks if it would make a valid interview.
import decimal
import ./times { Millis, seconds }

pub data GridTier { name: Text, items: Items }
pub type Items = intervals(List<Interval>) | points(List<Point>)
pub data Interval { start: Time, end: Time, text: Text }
pub data Point { time: Time, mark: Text }

// The text of an annotation with no label, since an empty text is a pause.
pub const no_label = "<none>"

// The mark of a point that's at an unmeasured boundary.
pub const unmeasured_mark = "~"

pub fn GridTier.intervals(self) -> [Interval] {
  if @items is :intervals(all) { all } else { [] }
}

pub fn GridTier.points(self) -> [Point] {
  if @items is :points(all) { all } else { [] }
}

// A line of a refusal or a warning, about this tier as a whole.
pub fn GridTier.remark(self, words: Str) -> Text { "tier \"{@name}\": {words}" }

// The same, about what this tier has at `time`.
pub fn GridTier.remark_at(self, time: Time, words: Str) -> Text {
  "tier \"{@name}\" at {time}: {words}"
}

// A time that a tier file can't hold is kept as it was written, for a refusal to show.
pub type Time = too_early(Text) | at(Millis) | too_late(Text)

// Puts times in order. Those that are out of range on one side all tie.
pub fn Time.rank(self) -> Int {
  match self {
    :too_early(_) => -1
    :at(millis) => millis
    :too_late(_) => Int(times.latest) + 1
  }
}

pub Time is Shown {
  fn text(self) -> Text {
    match self {
      :at(millis) => seconds(millis)
      :too_early(written) | :too_late(written) => written
    }
  }
}

// Rounds a number of seconds to the millisecond, halves up. It goes by the digits, since the float
// nearest to 1.0005 is below the half. Returns none if the text isn't a number.
pub fn round_time(text: Str) -> Time? {
  number = try decimal.split(text)
  (digits, scale) = number.significant()
  rounded = round_digits(digits, scale + 3, half_adds_one: not number.is_negative)
  if rounded is some(millis) and (millis == 0 or not number.is_negative) { return :at(millis) }
  if number.is_negative { :too_early(text) } else { :too_late(text) }
}

// Rounds `digits` times 10 to the `scale`, or returns none if that's too large. The digits have no
// zero at either end.
fn round_digits(digits: Str, scale: Int, half_adds_one: Bool) -> Millis? {
  whole_size = digits.size + scale
  if whole_size < 0 { return 0 }

  var whole: Millis = 0
  for at in 0..whole_size {
    digit = if at < digits.size { digits[at] - '0' } else { 0 }
    whole = try u32.of(Int(whole) * 10 + digit)
  }

  fraction = digits[min(whole_size, digits.size)..]
  adds_one = if fraction == "5" { half_adds_one } else { fraction > "5" }
  u32.of(Int(whole) + Int(adds_one))
}
