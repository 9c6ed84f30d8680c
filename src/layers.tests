import ./samples { ann, span }

fn flaw_after(damage: fn(edit Track)) -> Flaw? {
  var track = ann()
  damage(edit track)
  flaw(track)
}

test "a valid track has no flaw, even an empty one" {
  expect flaw(ann()) is none
  expect flaw(Track { speaker: "BO" }) is none
}

test "times can't tie or go back, even across an unmeasured boundary" {
  expect flaw_after(track => track.boundaries[2] = each(999, 1000, 2000)) == :times_out_of_order
}

test "annotations can't overlap, be empty, run backward or leave the table" {
  last = each(span(3, 9, ""), span(5, 5, ""), span(9, 5, ""), span(5, 10, ""))
  expect flaw_after(track => track.on(:utterance)[1] = last) == :overlap
}

test "each child needs one parent around it" {
  expect flaw_after(track => track.on(:word)[2].start = 4) == :stray_word
  expect flaw_after(track => track.on(:sound)[0].start = 0) == :stray_sound
  expect flaw_after(track => track.on(:sound).push(span(8, 9, "n"))) == :stray_sound
  expect flaw_after(track => track.on(:translation)[0].end = each(3, 9)) == :stray_translation
}

test "each boundary belongs to an annotation" {
  expect flaw_after(track => track.boundaries.push(none)) == :unused_boundary
}
