// Follows each annotation from the track that's added to, to the one that's settled.
part of adding

proof fn settling_keeps_the_rest(
  track: Track,
  unsettled: Track,
  settled: Track,
  added: Place,
  slot: Size,
  start: Millis,
  end: Millis,
  label: Str,
) {
  require slot <= track.boundaries.size and added.index <= track.on(added.tier).size
  require unsettled.boundaries
    == track.boundaries[..slot] + [some(start), some(end)] + track.boundaries[slot..]
  require every tier: Tier {
    unsettled.on(tier).size == track.on(tier).size + Int(tier == added.tier)
      and every at, was in track.on(tier) {
        is_pushed(was, unsettled.on(tier)[at + Int(tier == added.tier and at >= added.index)], slot)
      }
  }

  require unsettled.at(added).start == slot
    and unsettled.at(added).end == slot + 1
    and unsettled.at(added).label == label
  require is_settled(unsettled, settled) and same_labels(unsettled, settled)
  claim added.index < settled.on(added.tier).size
    and row_of(settled.boundaries, settled.at(added)) == Row { start, end, label: label.bytes }
  claim keeps_the_rest(track, settled, added.tier, added.index, slot, start, end)
}

spec fn is_pushed(was: Annotation, now: Annotation, slot: Int) -> Bool {
  now.start == pushed(was.start, slot, 2)
    and now.end == pushed(was.end, slot, 2)
    and now.label == was.label
}
