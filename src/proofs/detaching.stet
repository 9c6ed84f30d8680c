// What detaching one edge does to the table and to each annotation.
part of detaching

// Either the start was copied, and the tiers that follow `top` took the copy, or it wasn't shared.
spec fn start_is_detached(before: Track, after: Track, top: Tier, start: Int) -> Bool {
  copies = after.boundaries.size - before.boundaries.size
  0 <= copies <= 1
    and (every at, boundary in after.boundaries {
      boundary == time_at(before.boundaries, if at <= start { at } else { at - copies })
    })
    and every tier: Tier {
      after.on(tier).size == before.on(tier).size and every index, was in before.on(tier) {
        after.on(tier)[index].start
            == pushed(was.start, if tier.follows(top) { start } else { start + 1 }, copies)
          and after.on(tier)[index].end == pushed(was.end, start + 1, copies)
          and (copies == 1 or (was.end != start and (was.start != start or tier.follows(top))))
      }
    }
}

spec fn end_is_detached(before: Track, after: Track, top: Tier, end: Int) -> Bool {
  copies = after.boundaries.size - before.boundaries.size
  0 <= copies <= 1
    and (every at, boundary in after.boundaries {
      boundary == time_at(before.boundaries, if at <= end { at } else { at - copies })
    })
    and every tier: Tier {
      after.on(tier).size == before.on(tier).size and every index, was in before.on(tier) {
        after.on(tier)[index].start == pushed(was.start, end, copies)
          and after.on(tier)[index].end
            == pushed(was.end, if tier.follows(top) { end + 1 } else { end }, copies)
          and (copies == 1 or (was.start != end and (was.end != end or tier.follows(top))))
      }
    }
}
