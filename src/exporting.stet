// Makes a TextGrid from an interview.
import ./grid_text
import ./grids { GridTier, Interval, Point, no_label, unmeasured_mark }
import ./importing
import ./interviews { Interview }
import ./labels
import ./refusals { Problems }
import ./sources { Selection }
import ./times { Millis, Reading }
import ./tracks { Annotation, Place, Tier, Track }

pub fn grid_of(interview: Interview) -> Text {
  // Importing it gives the same interview, so no estimate comes back as a measurement.
  claim if succeeds { read_back(result) == interview.tracks }

  problems = interview.tracks.flat_map(obstacles)
  if not problems.is_empty() { fail Problems { all: problems } }

  // With no obstacles, the last boundary of each track is measured.
  end = interview.tracks.filter_map(track => try track.boundaries.last()).max()
    else fail Problems { all: ["the interview has no annotations"] }
  text = grid_text.encode(interview.tracks.flat_map(track => grid_tiers(track, end)), end)
  if read_back(text) != interview.tracks { panic("an export is imported as the same interview") }
  text
}

// Any pause will do, since exported words have their utterances.
fn read_back(text: Str) -> List<Track>? {
  imported = importing.interview_of(grid_text.decode(text), Selection {}, 1) catch _ { return none }

  imported.interview.tracks
}

fn millis_of(reading: Reading) -> Millis? {
  match reading {
    :measured(time) => time
    :estimated(time) => u32(time)
    :unknown => none
  }
}

// ## What a grid can't hold

fn obstacles(track: Track) -> List<Text> {
  table = times.readings(track.boundaries).map(millis_of)
  var found = List<Text>()
  for tier in Tier.all {
    for index, each in track.on(tier) {
      why = obstacle(each, table) else continue
      found.push("{refusals.name(track, Place { tier, index })}: {why}")
    }
  }

  found
}

fn obstacle(each: Annotation, table: [Millis?]) -> Text? {
  if each.label == no_label { return "that label would be imported as no label" }
  if labels.has_control(each.label) { return "its label has control characters" }

  for (edge, at) in [("start", each.start), ("end", each.end)] {
    if table[at] is none {
      return "its {edge} has no estimate, so measure it with move --{edge}"
    }

    // Estimates round down, so the later boundary in a tie is always an unmeasured one.
    if at > 0 and table[at] == table[at - 1] {
      return "the estimate for its {edge} is the same time as the boundary before it"
    }
  }

  none
}

// ## The tiers

fn grid_tiers(track: Track, end: Millis) -> List<GridTier> {
  table = times.readings(track.boundaries)
    .map(reading => millis_of(reading) else panic("a boundary with no estimate is an obstacle"))
  var found = Tier.all.map(tier => GridTier {
    name: "{track.speaker} - {tier.name}s",
    items: :intervals(with_pauses(track.on(tier), table, end)),
  })

  var points = List<Point>()
  for at, boundary in track.boundaries {
    if boundary is none {
      points.push(Point { time: :at(table[at]), mark: unmeasured_mark })
    }
  }

  found.push(GridTier { name: "{track.speaker} - unmeasured", items: :points(points) })
  found
}

fn with_pauses(tier: [Annotation], table: [Millis], end: Millis) -> List<Interval> {
  var found = List<Interval>(), reached: Millis = 0
  for each in tier {
    start = table[each.start]
    if reached < start { found.push(interval(reached, start, "")) }
    reached = table[each.end]
    found.push(interval(start, reached, if each.label.is_empty() { no_label } else { each.label }))
  }

  if reached < end { found.push(interval(reached, end, "")) }
  found
}

fn interval(start: Millis, end: Millis, text: Str) -> Interval {
  Interval { start: :at(start), end: :at(end), text }
}
