// The text of labels, and what it means to keep them.
import unicode
import ./tracks { Annotation, Track }

fn is_control(c: Char) -> Bool { c is '\u{0}'..='\u{1f}' | '\u{7f}'..='\u{9f}' }

pub fn has_control(label: Str) -> Bool { label.chars.any(c => is_control(c)) }

// Another program may have saved a tab, a line break or a terminal's escape in a label.
pub fn printable(label: Str) -> Text {
  var text = ""
  for c in label.chars {
    if is_control(c) { text.add("\\x{Int(c).hex(2)}") } else { text.push_char(c) }
  }

  text
}

expect printable("tʃ\t\u{1b}[2J") == `tʃ\x09\x1b[2J`

// Returns the ending of `label` that `typed` spells, in the characters that were saved. Keyboards
// differ on whether an accent is a separate character.
pub fn ending_like(label: Str, typed: Str) -> Str? {
  claim if result is some(ending) { is_spelled(ending, typed) }

  // Texts that look alike have the same size once their accents are separate, so one ending at most
  // is worth comparing.
  var start = label.size, missing = unicode.nfd(typed).size
  for c in reverse label.char_list() {
    if missing <= 0 { break }
    start -= c.utf8_size()
    missing -= unicode.nfd("{c}").size
  }

  ending = label[start..]
  if unicode.nfc(ending) == unicode.nfc(typed) { ending } else { none }
}

// ## Terms for claims

// The two differ at most in how their accents were typed.
pub spec fn is_spelled(label: Str, typed: Str) -> Bool { unicode.nfc(label) == unicode.nfc(typed) }

pub spec fn labels_on(tier: [Annotation]) -> [Text] { tier.map(each => each.label) }

pub spec fn same_labels(before: Track, after: Track) -> Bool {
  every at in 0..4 { labels_on(after.tiers[at]) == labels_on(before.tiers[at]) }
}

// Each tier has every label at least as often as it did, apart from one use of `given_up`.
pub spec fn keeps_labels(before: Track, after: Track, given_up: Str) -> Bool {
  every at in 0..4 {
    every label: Text {
      if not label.is_empty() {
        uses_of(label, after.tiers[at])
          >= uses_of(label, before.tiers[at]) - if label == given_up { 1 } else { 0 }
      }
    }
  }
}

pub spec fn uses_of(label: Str, tier: [Annotation]) -> Int {
  labels_on(tier).count(each => each == label)
}

// Read from start to end, each tier says just what it did, apart from spaces.
pub spec fn same_writing(before: Track, after: Track) -> Bool {
  every at in 0..4 { writing(after.tiers[at]) == writing(before.tiers[at]) }
}

pub spec fn writing(tier: [Annotation]) -> [u8] {
  labels_on(tier).flat_map(label => without_spaces(label))
}

pub spec fn without_spaces(label: Str) -> [u8] { label.bytes.filter(byte => not byte.is_space()) }

// Replacing some annotations with others that say the same leaves the tier saying the same.
pub proof fn writing_is_local(tier: [Annotation], from: Int, to: Int, others: [Annotation]) {
  require 0 <= from <= to <= tier.size
  claim if writing(others) == writing(tier[from..to]) {
    writing(tier[..from] + others + tier[to..]) == writing(tier)
  }

  prove tier == tier[..from] + tier[from..to] + tier[to..]
}
