test "a time is read exactly" {
  expect Measured.read("1.25") == Measured.typed(1250)
  expect Measured.read("0") == Measured.typed(0)
  expect Measured.read("4294967.295") == Measured.typed(4_294_967_295)
}

test "an estimate, or a time that would have to be rounded or wrapped, isn't read" {
  expect Measured.read(each("~1.300", "?", "", "1.2345", "-0.001", "4294967.296", "1,5")) is none
}

test "a label is one line of real text" {
  expect is_label(each("", "tʃ", "-ing", "a b"))
  expect not is_label(each("a\tb", "a\n", "\u{85}"))
  expect not is_label(system.decode_file_name([0xe9]))
}
