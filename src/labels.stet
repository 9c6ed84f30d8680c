// The text of labels.

fn is_control(c: Char) -> Bool { c is '\u{0}'..='\u{1f}' | '\u{7f}'..='\u{9f}' }

// Another program may have saved a tab, a line break or a terminal's escape in a label.
pub fn printable(label: Str) -> Text {
  var text = ""
  for c in label.chars {
    if is_control(c) { text.add("\\x{Int(c).hex(2)}") } else { text.push_char(c) }
  }

  text
}

expect printable("tʃ\t\u{1b}[2J") == `tʃ\x09\x1b[2J`
