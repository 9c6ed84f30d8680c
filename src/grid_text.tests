import ./grid_samples { intervals, points }

const long = """
  File type = "ooTextFile"
  Object class = "TextGrid"

  xmin = 0
  xmax = 2
  tiers? <exists>
  size = 2
  item []:
      item [1]:
          class = "IntervalTier"
          name = "words"
          xmin = 0
          xmax = 2
          intervals: size = 2
          intervals [1]:
              xmin = 0
              xmax = 5e-1
              text = ""
          intervals [2]:
              xmin = 0.5
              xmax = 2
              text = " ""é"" 𝄞 ! xmin = [3] "
      item [2]:
          class = "TextTier"
          name = "unmeasured"
          xmin = 0
          xmax = 2
          points: size = 1
          points [1]:
              number = 0.5
              mark = "~"
  """

const short = """
  File type = "ooTextFile"
  Object class = "TextGrid"
  0 2 <exists> 2
  "IntervalTier" "words" 0 2 2
  0 5e-1 ""
  0.5 2 " ""é"" 𝄞 ! xmin = [3] "
  "TextTier" "unmeasured" 0 2 1
  0.5 "~"
  """

fn sample() -> List<GridTier> {
  [
    intervals("words", [(0, 500, ""), (500, 2000, ` "é" 𝄞 ! xmin = [3] `)]),
    points("unmeasured", [(500, "~")]),
  ]
}

type Encoding = plain | marked | big_endian | little_endian

fn encoded(text: Str, encoding: Encoding) -> List<u8> {
  var units: List<u16> = [0xfeff]
  units.extend_utf16(text)
  match encoding {
    :plain => concat([text])
    :marked => concat(["\u{feff}", text])
    :big_endian => units.flat_map(unit => concat([unit.be_bytes()]))
    :little_endian => units.flat_map(unit => concat([unit.le_bytes()]))
  }
}

test "both forms are read, with either line ending and in each encoding" {
  text = "{each(long, short)}{each("", " \n")}".replace("\n", each("\n", "\r\n"))
  expect decode(encoded(text, each(Encoding.all))) == sample()
}

test "grids are read as Praat lays them out" {
  expect decode(grid_samples.aligned).size == 4
  expect decode(grid_samples.short)[4] == points("unmeasured", [(1100, "~"), (1500, "~")])
  expect decode(grid_samples.cut) fails Malformed.cut_short
}

test "other programs' spellings are read" {
  expect decode(long.replace(" [", "[").replace("=[", "= [").replace("]:", "]")) == sample()
  expect decode(long.replace("number = ", "time=")) == sample()
  expect decode(short.replace(`File"`, `File short"`).replace("Object class = ", "")) == sample()
  expect decode("{long.cut('<').0}<absent>").is_empty()
}

test "a grid that's cut short anywhere is refused" {
  file = encoded(each(long, short), each(Encoding.all))
  for size in 0..file.size { expect decode(file[..size]) fails }
}

test "a malformed grid is refused with its line" {
  (good, bad, what, line) = each(
    ("TextGrid", "Pitch", `"TextGrid"`, 2),
    ("\nsize = 2", "\nsize = 1", "the end of the file", 23),
    ("intervals: size = 2", "intervals: size = 1", "item", 19),
    ("intervals: size = 2", "intervals: size = 999999999999999", "intervals", 23),
    ("points: size = 1", "points: size = 0", "the end of the file", 29),
    ("points: size = 1", "points: size = -1", "a count", 28),
    ("points: size = 1", "points: size = 1.5", "a count", 28),
    ("5e-1", "0,5", "a time", 17),
    ("xmin = 0.5", "xmax = 0.5", "xmin", 20),
    (`""é""`, `"é"`, "item", 22),
    (`"~"`, "~", "a text in quotes", 31),
    ("TextTier", "PitchTier", `"IntervalTier"`, 24),
  )

  found = decode(long.replace(good, bad)) catch e {
    expect e == :expected(what, line)
    []
  }

  expect found.is_empty()
}

test "bytes that aren't valid in their encoding are refused, and never replaced" {
  expect decode(long.bytes.replace("é", [0xe9])) fails Malformed.bad_encoding
  halved = encoded(long, :big_endian).replace([0xdd, 0x1e], [0, 'x'])
  expect decode(halved) fails Malformed.bad_encoding
}

test "what's written reads back, whatever its texts are" (
  name: Text,
  spans: List<(u32, u32, Text)>,
  marks: List<(u32, Text)>,
) {
  grid: List<GridTier> = [
    intervals(name, spans.map(each => (Int(each.0), Int(each.1), each.2[..]))),
    points("\"{name}\"\"", marks.map(each => (Int(each.0), each.1[..]))),
  ]

  expect decode(encode(grid, 1)) == grid
}
