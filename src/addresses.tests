import ./samples { ann }

fn label_at(text: Str) -> Text? {
  track = ann()
  track.at(try (try Address.read(text)).find_in(track)).label
}

test "numbers count from the start of the parent" {
  expect label_at("ANN:2") == "sat down"
  expect label_at("ANN:2.1") == "sat"
  expect label_at("ANN:1.2.3") == "t"
  expect label_at("ANN:1.t") == "le chat"
}

test "an address can't reach into the next parent" {
  expect label_at(each("ANN:3", "ANN:1.3", "ANN:1.1.1", "ANN:2.t")) fails NotFound { .. }
}

test "a speaker's address names no annotation" { expect label_at("ANN") is none }

test "a malformed address isn't read" {
  text = each("", ":1", "A:", "A:0", "A:-1", "A:1.", "A:t", "A:1.1.t", "A:1.t.1", "A:1.1.1.1")
  expect Address.read(text) is none
}

test "each annotation's address leads back to it" {
  track = ann()
  for tier in Tier.all {
    for index in 0..track.on(tier).size {
      place = Place { tier, index }
      expect Address.read("{address_of(track, place)}") is some(read)
        and read.find_in(track) == place
    }
  }
}

test "an edge is an annotation's address and a side" {
  address = each("INT:2", "ANN:3.2", "ANN:3.2.1", "ANN:3.t", "1:1", "none:1", "end:1")
  side = each(Side.all)
  text = "{address}.{side.name}"
  expect EdgeAddress.read(text) is some(edge)
    and edge.annotation == Address.read(address)
    and edge.side == side
    and "{edge}" == text
}

test "an edge needs both an annotation and a side" {
  expect EdgeAddress.read(each("", "end", ".end", "A.end", "A:.end", "A:0.end", "A:t.end")) is none
  expect EdgeAddress.read(each("A:1", "A:1.2", "A:1.t", "A:1.", "A:1.End", "A:1.end.end")) is none
}
