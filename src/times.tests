fn shown(boundaries: [Millis?]) -> Text { readings(boundaries).map(each => "{each}").join(" ") }

test "unmeasured boundaries are spread evenly, and marked as estimates" {
  expect shown([1000, none, none, 1300, none, 2005]) == "1.000 ~1.100 ~1.200 1.300 ~1.652 2.005"
}

test "there's no estimate without a measured time on each side" {
  expect shown([none, 0, none]) == "? 0.000 ?"
  expect shown([none, none]) == "? ?"
  expect shown([]) == ""
}

test "the longest recording is estimated without overflow" {
  expect shown([0, none, 4_294_967_295]) == "0.000 ~2147483.647 4294967.295"
}
