// Keeps a long list in a refusal or a warning to about a screenful.

// A mistyped time can pass over the whole interview, so only this many are named at once.
const most_named = 50

// Returns those to name, and words that count the rest if there are any.
fn shortened<T: Shown>(all: [T]) -> (List<Text>, Text?) {
  named = all.first_items(most_named).map(each => "{each}")
  (named, if all.size > most_named { "and {all.size - most_named} more" } else { none })
}

pub fn in_one_line<T: Shown>(all: [T]) -> Text {
  (named, rest) = shortened(all)
  if rest is some(more) { "{named.join(", ")} {more}" } else { named.join(", ") }
}

pub fn as_lines(all: [Text]) -> List<Text> {
  (named, rest) = shortened(all)
  if rest is some(more) { named + [more] } else { named }
}
