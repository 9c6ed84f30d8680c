// Random labels whose accents are typed in different ways, for --was and --tail.
import random { Rng }
import unicode
import ./edits { Edit, apply, check_against_model, writing }
import ./tracks { Place, Track }

// Letters and marks that combine in many ways: with two accents in either order, as a Korean
// syllable, or as another character that's the same letter.
const pieces: List<Text> = [
  "e",
  "E",
  "é",
  "è",
  "ẹ",
  "ệ",
  "\u{301}",
  "\u{302}",
  "\u{323}",
  " ",
  "한",
  "\u{11ab}",
  "하",
  "\u{212b}",
]

fn accented_label(edit rng: Rng) -> Text {
  List.filled_by(rng.below(6), _ => pieces[rng.below(pieces.size)]).join("")
}

// Returns an ending of `label` as some keyboard would type it, or now and then another label.
fn typed_ending(edit rng: Rng, label: Str) -> Text {
  chars = [unicode.nfc(label), unicode.nfd(label), label, accented_label(edit rng)][rng.below(
    4
  )].char_list()
  skipped = if rng.below(2) == 0 { 0 } else { rng.below(chars.size + 1) }
  ending = chars[skipped..].map(c => "{c}").join("")
  if rng.below(3) == 0 { unicode.nfc(ending) } else { ending }
}

test "with any accents, the same labels are replaced and split as in the model" (seed: u64) {
  var rng = random.new(seed)
  target = Place { tier: :utterance, index: 0 }
  for _ in 0..100 {
    label = accented_label(edit rng)
    typed = typed_ending(edit rng, label)
    var track = apply(Track { speaker: "A" }, none, :add(0, 9, label))
    change: Edit = if rng.below(2) == 0 {
      :split(:at(5), typed)
    } else {
      :relabel(typed_ending(edit rng, label), typed)
    }

    check_against_model(edit track, target, change)
    if change is :split(_, _) { expect writing(track, :utterance) == label.replace(" ", "") }
  }
}
