// Follows each boundary through the merges that settle a table.
part of boundaries

spec fn merged(position: Int, first: Int, last: Int) -> Int {
  if position <= last { min(position, first) } else { position - (last - first) }
}

// The table's times rise as far as `latest`, and from there on it's as it was.
spec fn is_merged_up_to(was: [Millis?], now: [Millis?], latest: Int) -> Bool {
  gone = was.size - now.size
  gone >= 0
    and (latest == 0
      or (0 <= latest < now.size and now[latest] is not none and times_rise(now[..latest + 1])))
    and every at in latest..now.size { now[at] == was[at + gone] }
}

// Says that the boundary which was at `from` is now at `to`.
spec fn is_followed(was: [Millis?], now: [Millis?], latest: Int, from: Int, to: Int) -> Bool {
  gone = was.size - now.size
  0 <= to < now.size
    and settles_to(was, from, now[to])
    and if from >= latest + gone { to == from - gone } else { to <= latest }
}

proof fn merge_is_followed(
  was: [Millis?],
  now: [Millis?],
  next: [Millis?],
  latest: Int,
  first: Int,
  last: Int,
) {
  require is_merged_up_to(was, now, latest) and 0 <= first < last < now.size
  require now[first] is not none and now[first] == now[last] and times_rise(now[..last])
  require every at in first + 1..last { now[at] is none }
  require next == now[..first + 1] + now[last + 1..]
  claim is_merged_up_to(was, next, first)
  claim every from: Size {
    every to: Size {
      if is_followed(was, now, latest, from, to) {
        is_followed(was, next, first, from, merged(to, first, last))
      }
    }
  }
}
