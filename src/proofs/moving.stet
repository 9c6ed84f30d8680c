// Follows each edge through a move, from the table that it was in to the one that's settled.
part of moving

// Only the times from `first` to `last` differ, and no two of the new ones are the same.
spec fn changes_only(table: [Millis?], wanted: [Millis?], first: Int, last: Int) -> Bool {
  wanted.size == table.size
    and (every at in 0..table.size { first <= at <= last or wanted[at] == table[at] })
    and every later in 0..table.size {
      every earlier in 0..later {
        if wanted[earlier] is not none and wanted[earlier] == wanted[later] {
          wanted[earlier] == table[earlier] or wanted[later] == table[later]
        }
      }
    }
}

// Two equal times around a boundary are an old one and a new one, since neither kind repeats.
proof fn ties_are_asked_for(
  table: [Millis?],
  wanted: [Millis?],
  written: [Millis?],
  layout: Layout,
) {
  require times_rise(table)
    and changes_only(table, wanted, layout.start, layout.end)
    and layout.fits(table, written)
  require every at, boundary in written {
    boundary
      == if layout.is_inside(at) { wanted[layout.origin(at)] } else { table[layout.origin(at)] }
  }

  claim every at in 0..written.size {
    every time: Millis? {
      if settles_to(written, at, time) {
        ends_up(table, wanted, layout.origin(at), written[at], time)
      }
    }
  }
}

// The edge that was at `from` is at `to`, which has its wanted time if it's one of the target's.
spec fn is_written(
  track: Track,
  wanted: [Millis?],
  from: Int,
  after: Track,
  to: Int,
  layout: Layout,
) -> Bool {
  0 <= to < after.boundaries.size
    and layout.origin(to) == from
    and after.boundaries[to]
      == time_at(if layout.is_inside(to) { wanted } else { track.boundaries[..] }, from)
}
