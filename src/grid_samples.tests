// TextGrids for the tests to start from.
import ./grids { GridTier, Interval, Point, Time }
import ./refusals { Problems }

pub const aligned: [u8] = embed "grid_samples/aligned.TextGrid"
pub const short: [u8] = embed "grid_samples/short.TextGrid"
pub const cut: [u8] = embed "grid_samples/cut.TextGrid"
pub const exported: [u8] = embed "grid_samples/exported.TextGrid"

fn time(millis: Int) -> Time { grids.round_time("{millis}e-3") else panic("it's a number") }

// Each interval is its start and end in milliseconds, and its text.
pub fn intervals(name: Str, all: [(Int, Int, Str)]) -> GridTier {
  items = all.map(((start, end, text)) => Interval { start: time(start), end: time(end), text })
  GridTier { name, items: :intervals(items) }
}

pub fn points(name: Str, all: [(Int, Str)]) -> GridTier {
  GridTier { name, items: :points(all.map(((at, mark)) => Point { time: time(at), mark })) }
}

// Returns the lines of a refusal, which are none if it succeeds.
pub fn problems<T>(attempt: fn() -> T fails Problems) -> List<Text> {
  _ = attempt() catch e { return e.lines() }
  []
}
