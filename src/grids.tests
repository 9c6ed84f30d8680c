test round_time {
  "0"                                => :at(0)
  "120"                              => :at(120_000)
  "5e-2"                             => :at(50)
  "1.5E+2"                           => :at(150_000)
  "1.0005"                           => :at(1001)
  "1.000499999999999999999999999999" => :at(1000)
  "1.0999999999999999"               => :at(1100)
  "5e-4"                             => :at(1)
  "9e-5"                             => :at(0)
  "-0.0005"                          => :at(0)
  "-0.00050001"                      => :too_early("-0.00050001")
  "4294967.2954"                     => :at(4_294_967_295)
  "4294967.2955"                     => :too_late("4294967.2955")
  "1e99999999999999999999"           => :too_late("1e99999999999999999999")
  "1e-99999999999999999999"          => :at(0)
  "0e99999999999999999999"           => :at(0)
}

test "only a number is a time" {
  expect round_time(each("", ".", "1e", "1,5", "1.2.3", "inf", "--undefined--")) is none
}

test "a time is rounded as its exact value is, wherever its point is" (millis: u32, micros: u16) {
  exact = Int(millis) * 1000 + each(Int(micros), 499, 500)
  text = each("{exact}e-6", decimal.text(exact, 6), "{decimal.text(exact, 15)}00e9")
  expected: Time = if u32.of((exact + 500) / 1000) is some(held) {
    :at(held)
  } else {
    :too_late(text)
  }

  expect round_time(text) == expected
}
