// The commands and their options. The comments on those are printed as the help.
import cli
import ./addresses { Address }
import ./arguments { Label, Measured, MeasuredOrNone, Pause, Seconds, TypedLabels }

// Edits the annotations of an interview, and keeps every tier valid.
//
// ANN:3 is the address of speaker ANN's third utterance, ANN:3.2 of its second word, ANN:3.2.1 of
// that word's first sound, and ANN:3.t of its translation. Times are in seconds, and ~ marks an
// estimate. In add, move and split, a TIME can also be an annotation's edge, such as ANN:3.2.end.
pub data Options { file: cli.File, command: Command }

Options is cli.Cli { file as "FILE", command as "COMMAND" }

// The file that the command reads.
pub fn Options.source_name(self) -> Str {
  if @command is :import(grid, _) { grid.text() } else { @file.text() }
}

pub type Command =
  | new(codes: List<Text>)                      // start a file, with these speakers
  | speaker(code: Text, Saving)                 // add a speaker
  | show(address: Address?)                     // list the annotations, or those at an address
  | add(parent: Address, label: Label, Adding)  // add a timed utterance, word or sound
  // fill a parent with parts that have only an order
  | divide(parent: Address, labels: TypedLabels, Saving)
  | translate(utterance: Address, text: Label, Saving)  // hang a translation from an utterance
  | label(address: Address, text: Label, Labeling)  // give a label, or correct one
  | remove(address: Address, Saving)  // remove an unlabeled annotation and its dependents
  | split(address: Address, Splitting)  // split an annotation in two
  | join(address: Address, Saving)  // join an annotation to the next one
  | move(address: Address, Moving)  // move an annotation, or its start or end
  | find(sound: Text)  // list a sound's occurrences: speaker, word, start, end and address
  | import(grid: cli.File, Importing)  // start a file from a Praat TextGrid
  | export(Exporting)  // print the interview as a Praat TextGrid

pub data Importing {
  speaker: Text?,      // whose the tiers are that have no code in their names
  skip: List<Text>,    // leave out the tiers with this name
  pause: Pause = 0.3,  // for a speaker with no utterances, the gap between words that starts one
}

Importing is cli.Cli {
  speaker as "--speaker CODE", skip as "--skip NAME", pause as "--pause SECONDS"
}

pub data Exporting {
  out: cli.File?,  // write this new file, and print nothing
}

Exporting is cli.Cli { out as "--out GRID" }

pub data Saving {
  out: cli.File?,  // write this new file, and leave FILE as it is
}

Saving is cli.Cli { out as "--out NEW_FILE" }

pub data Adding {
  start: Measured,  // seconds, or an edge such as INT:2.end
  end: Measured,    // seconds, or an edge such as INT:3.start
  out: cli.File?,   // write this new file, and leave FILE as it is
}

Adding is cli.Cli {
  start as "--start TIME", end as "--end TIME", out as "--out NEW_FILE"
}

pub data Labeling {
  was: Text = "",  // the label to replace, spelled out in full
  out: cli.File?,  // write this new file, and leave FILE as it is
}

Labeling is cli.Cli { was as "--was OLD_TEXT", out as "--out NEW_FILE" }

pub data Splitting {
  // split at this time, or at an edge such as INT:2.start.
  // With neither --at nor --before, the split has only an order
  at: Measured?,
  before: Int?,     // split where the annotation's Nth word or sound starts
  tail: Text = "",  // the end of the label, which goes to the second half
  out: cli.File?,   // write this new file, and leave FILE as it is
} where at is none or before is none, "give --at or --before, but not both"

Splitting is cli.Cli {
  at as "--at TIME", before as "--before N", out as "--out NEW_FILE"
}

pub data Moving {
  // seconds, an edge such as INT:2.end, or "none" to keep only its order
  start: MeasuredOrNone?,
  // seconds, an edge such as INT:3.start, or "none" to keep only its order
  end: MeasuredOrNone?,
  by: Seconds?,  // move the annotation and all that's in it this much later, or earlier if negative
  alone: Bool,  // leave a neighbor or a parent that shares a boundary where it is
  out: cli.File?,  // write this new file, and leave FILE as it is
}
  where (by is none) != (start is none and end is none),
    "give either --by, or --start, --end or both"

Moving is cli.Cli {
  start as "--start TIME"
  end as "--end TIME"
  by as "--by SECONDS"
  out as "--out NEW_FILE"
}

// ## Reading it

pub fn read() -> Options {
  all = Env.args()
  dashes_at = all.find_where(argument => argument == "--") else all.size
  if all[..dashes_at].any(argument => is_mistakable(argument)) {
    fail cli.invalid(
      "tiers",
      "a label with a dash first goes after --, --was= or --tail=, and a copy is named by --out",
    )
  }

  options = cli.read<Options>("tiers", reject_repeats: true)
  if all[dashes_at..].any(argument => is_late_out(argument, options.command)) {
    fail cli.invalid("tiers", "--out goes before --, since labels follow it")
  }

  options
}

// For an argument before --. cli would read the label -hh as -h -h, and succeed without saving it.
// It would refuse -o, which may be meant as a label or as --out, but without saying what to type.
fn is_mistakable(argument: Str) -> Bool {
  argument.starts_with("-o") or (argument.starts_with("-h") and argument != "-h")
}

// For an argument after --. divide takes any number of labels, so it would save a late --out as
// one, and edit the original.
fn is_late_out(argument: Str, command: Command) -> Bool {
  command is :divide(_, _, _) and (argument == "--out" or argument.starts_with("--out="))
}
