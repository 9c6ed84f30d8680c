// Follows each edge through a move, from the table that it was in to the one that's settled.
part of moving

// Only the times from `first` to `last` differ, and no two of the new ones are the same.
spec fn changes_only(table: [Millis?], wanted: [Millis?], first: Int, last: Int) -> Bool {
  wanted.size == table.size
    and (every at in 0..table.size { first <= at <= last or wanted[at] == table[at] })
    and every later in 0..table.size {
      every earlier in 0..later {
        if wanted[earlier] is not none and wanted[earlier] == wanted[later] {
          wanted[earlier] == table[earlier] or wanted[later] == table[later]
        }
      }
    }
}

// Where a target was, and how many copies of its start and its end were put in, which is 0 or 1.
spec data Layout { start: Int, end: Int, start_copies: Int, end_copies: Int }

spec fn layout_of(before: Track, after: Track, target: Place) -> Layout {
  span = before.at(target)
  start_copies = after.at(target).start - span.start
  Layout {
    start: span.start,
    end: span.end,
    start_copies,
    end_copies: after.boundaries.size - before.boundaries.size - start_copies,
  }
}

spec fn Layout.fits(self, table: [Millis?], new_table: [Millis?]) -> Bool {
  0 <= @start < @end < table.size
    and 0 <= @start_copies <= 1
    and 0 <= @end_copies <= 1
    and new_table.size == table.size + @start_copies + @end_copies
}

// Says whether the boundary that's now at `at` is one of the target's.
spec fn Layout.is_inside(self, at: Int) -> Bool { @start <= at - @start_copies <= @end }

// Where the boundary that's now at `at` was.
spec fn Layout.origin(self, at: Int) -> Int {
  if at - @start_copies < @start {
    at
  } else if @is_inside(at) {
    at - @start_copies
  } else {
    at - @start_copies - @end_copies
  }
}

// The edge that was at `from` is now at `to`. It's on one of the target's boundaries if it's in the
// target's family, or shares an edge of the target that wasn't detached.
spec fn is_placed(
  layout: Layout,
  from: Int,
  to: Int,
  is_family: Bool,
  at_start: Bool,
  at_end: Bool,
) -> Bool {
  layout.origin(to) == from
    and layout.is_inside(to)
      == (is_family
        or (from == layout.start and not at_start)
        or (from == layout.end and not at_end))
}

// Either the start was copied, and the tiers that follow `top` took the copy, or it wasn't shared.
spec fn start_is_detached(before: Track, after: Track, top: Tier, start: Int) -> Bool {
  copies = after.boundaries.size - before.boundaries.size
  0 <= copies <= 1
    and (every at, boundary in after.boundaries {
      boundary == time_at(before.boundaries, if at <= start { at } else { at - copies })
    })
    and every tier: Tier {
      after.on(tier).size == before.on(tier).size and every index, was in before.on(tier) {
        after.on(tier)[index].start
            == pushed(was.start, if tier.follows(top) { start } else { start + 1 }, copies)
          and after.on(tier)[index].end == pushed(was.end, start + 1, copies)
          and (copies == 1 or (was.end != start and (was.start != start or tier.follows(top))))
      }
    }
}

spec fn end_is_detached(before: Track, after: Track, top: Tier, end: Int) -> Bool {
  copies = after.boundaries.size - before.boundaries.size
  0 <= copies <= 1
    and (every at, boundary in after.boundaries {
      boundary == time_at(before.boundaries, if at <= end { at } else { at - copies })
    })
    and every tier: Tier {
      after.on(tier).size == before.on(tier).size and every index, was in before.on(tier) {
        after.on(tier)[index].start == pushed(was.start, end, copies)
          and after.on(tier)[index].end
            == pushed(was.end, if tier.follows(top) { end + 1 } else { end }, copies)
          and (copies == 1 or (was.start != end and (was.end != end or tier.follows(top))))
      }
    }
}

// Two equal times around a boundary are an old one and a new one, since neither kind repeats.
proof fn ties_are_asked_for(
  table: [Millis?],
  wanted: [Millis?],
  written: [Millis?],
  layout: Layout,
) {
  require times_rise(table)
    and changes_only(table, wanted, layout.start, layout.end)
    and layout.fits(table, written)
  require every at, boundary in written {
    boundary
      == if layout.is_inside(at) { wanted[layout.origin(at)] } else { table[layout.origin(at)] }
  }

  claim every at in 0..written.size {
    every time: Millis? {
      if settles_to(written, at, time) {
        ends_up(table, wanted, layout.origin(at), written[at], time)
      }
    }
  }
}

// The edge that was at `from` is at `to`, which has its wanted time if it's one of the target's.
spec fn is_written(
  track: Track,
  wanted: [Millis?],
  from: Int,
  after: Track,
  to: Int,
  layout: Layout,
) -> Bool {
  0 <= to < after.boundaries.size
    and layout.origin(to) == from
    and after.boundaries[to]
      == time_at(if layout.is_inside(to) { wanted } else { track.boundaries[..] }, from)
}
