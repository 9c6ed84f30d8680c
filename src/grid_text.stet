// Praat's two text forms of a TextGrid. They have the same values in the same order, and the long
// form also has headings and a name before each value.
import scan { Scanner }
import ./grids { GridTier, Interval, Point, Time }
import ./times { Millis, seconds }

pub type Malformed = bad_encoding | cut_short | expected(what: Text, line: Int)

pub Malformed is Shown {
  fn text(self) -> Text {
    match self {
      :bad_encoding => "it isn't valid UTF-8, or UTF-16 with a byte order mark"
      :cut_short => "it's cut short"
      :expected(what, line) => "it isn't a valid TextGrid: expected {what} on line {line}"
    }
  }
}

// ## Reading

pub fn decode(file: [u8]) -> List<GridTier> {
  match file {
    [0xfe, 0xff, ..] => parse(utf16_text(file[2..], is_big_endian: true))
    [0xff, 0xfe, ..] => parse(utf16_text(file[2..], is_big_endian: false))
    else => parse((file.utf8() else fail Malformed.bad_encoding).trim_prefix("\u{feff}"))
  }
}

fn utf16_text(bytes: [u8], is_big_endian: Bool) -> Text {
  var units = List<u16>()
  for at in 0..bytes.size by 2 {
    unit = if is_big_endian { bytes.be16(at) } else { bytes.le16(at) }
    units.push(unit else fail Malformed.cut_short)
  }

  // from_utf16 replaces half of a surrogate pair, which would change a label.
  text = Text.from_utf16(units)
  var encoded_again = List<u16>()
  encoded_again.extend_utf16(text)
  if encoded_again != units { fail Malformed.bad_encoding }
  text
}

type Reader { input: Scanner, is_long: Bool }

fn parse(text: Str) -> List<GridTier> {
  var reader = Reader { input: scan.new(text), is_long: true }
  reader.header()
  _ = reader.span()

  var grid = List<GridTier>()
  reader.words("tiers ?")
  if not reader.input.eat_token("<absent>") {
    reader.token("<exists>")
    count = reader.count("size =")
    reader.heading("item")
    for _ in 0..count { grid.push(reader.tier()) }
  }

  // A count that's too low would otherwise drop labels.
  if reader.input.skip_to_token() is not none { fail reader.expected("the end of the file") }
  grid
}

// Also finds which form follows. Older programs start the short form differently.
fn Reader.header(edit self) {
  @words("File type =")
  if not @input.eat_token(`"ooTextFile short"`) { @token(`"ooTextFile"`) }
  if @input.skip_to_token() != '"' { @words("Object class =") }
  @token(`"TextGrid"`)
  @is_long = @input.skip_to_token() == 'x'
}

fn Reader.tier(edit self) -> GridTier {
  @heading("item")
  @words("class =")
  has_points = @input.eat_token(`"TextTier"`)
  if not has_points { @token(`"IntervalTier"`) }
  name = @quoted("name =")
  _ = @span()
  GridTier { name, items: if has_points { :points(@points()) } else { :intervals(@intervals()) } }
}

fn Reader.intervals(edit self) -> List<Interval> {
  var found = List<Interval>()
  for _ in 0..@count("intervals : size =") {
    @heading("intervals")
    (start, end) = @span()
    found.push(Interval { start, end, text: @quoted("text =") })
  }

  found
}

fn Reader.points(edit self) -> List<Point> {
  var found = List<Point>()
  for _ in 0..@count("points : size =") {
    @heading("points")
    name = if @input.skip_to_token() == 't' { "time =" } else { "number =" }
    time = @time(name)
    found.push(Point { time, mark: @quoted("mark =") })
  }

  found
}

fn Reader.span(edit self) -> (Time, Time) {
  start = @time("xmin =")
  (start, @time("xmax ="))
}

const visible = ascii_set_where(c => c > ' ')
const digits = ascii_set("0123456789")

fn Reader.time(edit self, name: Str) -> Time {
  @words(name)
  grids.round_time(@input.eat_word(visible)) else fail @expected("a time")
}

fn Reader.count(edit self, name: Str) -> Int {
  @words(name)
  @input.eat_word(visible).parse_digits(10) else fail @expected("a count")
}

fn Reader.quoted(edit self, name: Str) -> Text {
  @words(name)
  if not @input.eat_token(`"`) { fail @expected("a text in quotes") }

  var text = ""
  loop {
    text.add(@input.eat_until('"'))
    if not @input.eat(`"`) { fail Malformed.cut_short }
    if not @input.eat(`"`) { return text }
    text.push('"')
  }
}

// Reads a line such as `intervals [3]:`. As in Praat, its number doesn't matter.
fn Reader.heading(edit self, name: Str) {
  if not @is_long { return }

  @token(name)
  @token("[")
  _ = @input.eat_word(digits)
  @token("]")
  _ = @input.eat_token(":")
}

// Reads words that only the long form has, however they're spaced.
fn Reader.words(edit self, words: Str) {
  if not @is_long { return }
  for word in words.words() { @token(word) }
}

fn Reader.token(edit self, token: Str) {
  if not @input.eat_token(token) { fail @expected(token) }
}

fn Reader.expected(self, what: Str) -> Malformed {
  if @input.is_at_end() { return :cut_short }
  :expected(what, scan.position(@input.text, @input.offset()).line)
}

// ## Writing

// Returns the long form of tiers that run from 0 to `end`. As in Praat, a space follows a value.
pub fn encode(grid: [GridTier], end: Millis) -> Text {
  var out = "File type = \"ooTextFile\"\nObject class = \"TextGrid\"\n\n"
  out.add("xmin = 0.000 \nxmax = {seconds(end)} \n")
  out.add("tiers? <exists> \nsize = {grid.size} \nitem []: \n")
  for at, tier in grid {
    class = if tier.items is :points(_) { "TextTier" } else { "IntervalTier" }
    out.add("    item [{at + 1}]:\n")
    out.add("        class = {quote(class)} \n")
    out.add("        name = {quote(tier.name)} \n")
    out.add("        xmin = 0.000 \n")
    out.add("        xmax = {seconds(end)} \n")
    match tier.items {
      :intervals(all) => put_intervals(edit out, all)
      :points(all) => put_points(edit out, all)
    }
  }

  out
}

fn put_intervals(edit out: Text, all: [Interval]) {
  out.add("        intervals: size = {all.size} \n")
  for at, each in all {
    out.add("        intervals [{at + 1}]:\n")
    out.add("            xmin = {each.start} \n")
    out.add("            xmax = {each.end} \n")
    out.add("            text = {quote(each.text)} \n")
  }
}

fn put_points(edit out: Text, all: [Point]) {
  out.add("        points: size = {all.size} \n")
  for at, each in all {
    out.add("        points [{at + 1}]:\n")
    out.add("            number = {each.time} \n")
    out.add("            mark = {quote(each.mark)} \n")
  }
}

fn quote(text: Str) -> Text { `"` + text.replace(`"`, `""`) + `"` }
