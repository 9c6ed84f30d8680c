// tiers FILE COMMAND ...
//
// Reads the command line, runs the command on the file, and turns each failure into an exit code.
import cli
import io
import ./addresses { Address }
import ./arguments { Label, Labels, Measured, MeasuredOrNone, Pause, Seconds }
import ./edits { Edit }
import ./exporting
import ./grid_text
import ./importing
import ./interviews { Interview }
import ./labels
import ./listing
import ./moving { Edge }
import ./refusals
import ./sources { Selection }
import ./splitting { Cut }
import ./storage

// A file is only ever written whole, by the calls that replace it in one step or not at all.
claim never uses files except [files.read, io.update, io.save_new, io.save_new_private]

// Edits the annotations of an interview, and keeps every tier valid.
//
// ANN:3 is the address of speaker ANN's third utterance, ANN:3.2 of its second word, ANN:3.2.1 of
// that word's first sound, and ANN:3.t of its translation. Times are in seconds, and ~ marks an
// estimate. In add, move and split, a TIME can also be an annotation's edge, such as ANN:3.2.end.
data Options { file: cli.File, command: Command }

Options is cli.Cli { file as "FILE", command as "COMMAND" }

// The file that the command reads.
fn Options.source_name(self) -> Str {
  if @command is :import(grid, _) { grid.text() } else { @file.text() }
}

type Command =
  | new(codes: List<Text>)                      // start a file, with these speakers
  | speaker(code: Text, Saving)                 // add a speaker
  | show(address: Address?)                     // list the annotations, or those at an address
  | add(parent: Address, label: Label, Adding)  // add a timed utterance, word or sound
  // fill a parent with parts that have only an order
  | divide(parent: Address, labels: Labels, Saving)
  | translate(utterance: Address, text: Label, Saving)  // hang a translation from an utterance
  | label(address: Address, text: Label, Labeling)  // give a label, or correct one
  | remove(address: Address, Saving)  // remove an unlabeled annotation and its dependents
  | split(address: Address, Splitting)  // split an annotation in two
  | join(address: Address, Saving)  // join an annotation to the next one
  | move(address: Address, Moving)  // move an annotation, or its start or end
  | find(sound: Text)  // list a sound's occurrences: speaker, word, start, end and address
  | import(grid: cli.File, Importing)  // start a file from a Praat TextGrid
  | export(Exporting)  // print the interview as a Praat TextGrid

data Importing {
  speaker: Text?,      // whose the tiers are that have no code in their names
  skip: List<Text>,    // leave out the tiers with this name
  pause: Pause = 0.3,  // for a speaker with no utterances, the gap between words that starts one
}

Importing is cli.Cli {
  speaker as "--speaker CODE", skip as "--skip NAME", pause as "--pause SECONDS"
}

data Exporting {
  out: cli.File?,  // write this new file, and print nothing
}

Exporting is cli.Cli { out as "--out GRID" }

data Saving {
  out: cli.File?,  // write this new file, and leave FILE as it is
}

Saving is cli.Cli { out as "--out NEW_FILE" }

data Adding {
  start: Measured,  // seconds, or an edge such as INT:2.end
  end: Measured,    // seconds, or an edge such as INT:3.start
  out: cli.File?,   // write this new file, and leave FILE as it is
}

Adding is cli.Cli {
  start as "--start TIME", end as "--end TIME", out as "--out NEW_FILE"
}

fn Adding.change(self, label: Str, interview: Interview) -> Edit {
  claim if succeeds {
    result is :add(start, end, _)
      and @start.stands_for(start, interview)
      and @end.stands_for(end, interview)
  }

  :add(@start.millis_in(interview), @end.millis_in(interview), label)
}

data Labeling {
  was: Text = "",  // the label to replace, spelled out in full
  out: cli.File?,  // write this new file, and leave FILE as it is
}

Labeling is cli.Cli { was as "--was OLD_TEXT", out as "--out NEW_FILE" }

data Splitting {
  // split at this time, or at an edge such as INT:2.start.
  // With neither --at nor --before, the split has only an order
  at: Measured?,
  before: Int?,     // split where the annotation's Nth word or sound starts
  tail: Text = "",  // the end of the label, which goes to the second half
  out: cli.File?,   // write this new file, and leave FILE as it is
} where at is none or before is none, "give --at or --before, but not both"

Splitting is cli.Cli {
  at as "--at TIME", before as "--before N", out as "--out NEW_FILE"
}

fn Splitting.cut(self, interview: Interview) -> Cut {
  claim if succeeds and @at is some(given) {
    result is :at(time) and given.stands_for(time, interview)
  }

  if @at is some(time) { return :at(time.millis_in(interview)) }
  if @before is some(number) { :before_part(number) } else { :unmeasured }
}

data Moving {
  // seconds, an edge such as INT:2.end, or "none" to keep only its order
  start: MeasuredOrNone?,
  // seconds, an edge such as INT:3.start, or "none" to keep only its order
  end: MeasuredOrNone?,
  by: Seconds?,  // move the annotation and all that's in it this much later, or earlier if negative
  alone: Bool,  // leave a neighbor or a parent that shares a boundary where it is
  out: cli.File?,  // write this new file, and leave FILE as it is
}
  where (by is none) != (start is none and end is none),
    "give either --by, or --start, --end or both"

Moving is cli.Cli {
  start as "--start TIME"
  end as "--end TIME"
  by as "--by SECONDS"
  out as "--out NEW_FILE"
}

fn Moving.change(self, interview: Interview) -> Edit {
  claim if succeeds and @by is none {
    result is :move_edges(start, end, _)
      and is_as_given(start, @start, interview)
      and is_as_given(end, @end, interview)
  }

  if @by is some(offset) { return :shift(offset.units, @alone) }
  :move_edges(edge(@start, interview), edge(@end, interview), @alone)
}

fn edge(given: MeasuredOrNone?, interview: Interview) -> Edge {
  wanted = given else return :stays
  if wanted.time is some(time) { :goes_to(time.millis_in(interview)) } else { :loses_its_time }
}

spec fn is_as_given(moved: Edge, given: MeasuredOrNone?, interview: Interview) -> Bool {
  match moved {
    :stays => given is none
    :goes_to(time) => given?.time is some(wanted) and wanted.stands_for(time, interview)
    :loses_its_time => given is some(wanted) and wanted.time is none
  }
}

fn show(interview: Interview, address: Address?) -> Text {
  wanted = address else return interview.tracks.map(track => listing.outline(track, none)).join("")
  track = interview.track_of(wanted.speaker)
  listing.outline(track, wanted.find_in(track))
}

// Makes an edit and saves it. Returns the lines of the annotations that it changed.
//
// `plan` looks up edges in the very interview that's edited, so no other run can move one first.
fn revise<E>(
  path: Path,
  out: cli.File?,
  address: Address,
  plan: pure fn(Interview) -> Edit fails E,
) -> Text {
  storage.revise(path, out?.path(), (edit interview) => {
    change = plan(interview)
    before = copy interview.track_of(address.speaker)
    interview.apply(address, change)
    listing.changes(before, interview.track_of(address.speaker))
  })
}

fn import_grid(path: Path, grid: Path, given: Importing) -> Text {
  selection = Selection { speaker: given.speaker, skip: given.skip }
  imported = storage.derive(grid, path, file => {
    made = importing.interview_of(grid_text.decode(file), selection, given.pause.units)
    (made.interview.encode(), made)
  })

  for line in refusals.shortened(imported.warnings) { tell("warning: {line}") }
  imported.interview.tracks.map(track => listing.counts(track)).join("")
}

fn export_grid(path: Path, out: cli.File?) -> Text {
  grid = out else return exporting.grid_of(storage.load(path))
  storage.derive(path, grid.path(), file => {
    (exporting.grid_of(interviews.decode(file)).into_bytes(), "")
  })
}

// Returns what to print.
fn run(path: Path, command: Command) -> Text {
  match command {
    :new(codes) => {
      var interview = Interview.new()
      for code in codes { interview.add_speaker(code) }
      storage.create(path, interview)
      ""
    }
    :speaker(code, saving) => {
      storage.revise(path, saving.out?.path(), (edit interview) => {
        interview.add_speaker(code)
        listing.outline(interview.track_of(code), none)
      })
    }
    :show(address) => show(storage.load(path), address)
    :add(parent, label, given) => {
      revise(path, given.out, parent, interview => given.change(label, interview))
    }
    :divide(parent, parts, given) =>
      revise(path, given.out, parent, _ => :divide(parts.map(each => each)))
    :translate(utterance, text, given) => revise(path, given.out, utterance, _ => :translate(text))
    :label(address, text, given) => revise(path, given.out, address, _ => :relabel(text, given.was))
    :remove(address, given) => revise(path, given.out, address, _ => :remove)
    :split(address, given) =>
      revise(path, given.out, address, interview => :split(given.cut(interview), given.tail))
    :join(address, given) => revise(path, given.out, address, _ => :join)
    :move(address, given) => revise(path, given.out, address, interview => given.change(interview))
    :find(sound) =>
      storage.load(path).tracks.map(track => listing.occurrences(track, sound)).join("")
    :import(grid, given) => import_grid(path, grid.path(), given)
    :export(given) => export_grid(path, given.out)
  }
}

const refused: u8 = 1
const file_failed: u8 = 3

fn tell(message: Str) { io.print_error("tiers: {labels.printable(message)}") }

fn report(exit_code: u8, message: Str) -> u8 {
  tell(message)
  exit_code
}

// cli would read the label -hh as -h -h, and succeed without saving it. It would refuse -o, which
// may be meant as a label or as --out, but without saying what to type.
fn read_options() -> Options {
  all = Env.args()
  dashes_at = all.find_where(argument => argument == "--") else all.size
  for argument in all[..dashes_at] {
    if argument.starts_with("-o") or (argument.starts_with("-h") and argument != "-h") {
      fail cli.invalid(
        "tiers",
        "a label with a dash first goes after --, --was= or --tail=, and a copy is named by --out",
      )
    }
  }

  options = cli.read<Options>("tiers", reject_repeats: true)

  // divide takes any number of labels, so it would save a late --out as one, and edit the original.
  has_late_out = all[dashes_at..].any(each => each == "--out" or each.starts_with("--out="))
  if has_late_out and options.command is :divide(_, _, _) {
    fail cli.invalid("tiers", "--out goes before --, since labels follow it")
  }

  options
}

fn main() -> u8 {
  options = read_options() catch e { return cli.report(e) }
  output = run(options.file.path(), options.command) catch e {
    return match e {
      interviews.SpeakerError(why) => report(refused, "{why}")
      addresses.NotFound(why) => report(refused, "{why}")
      refusals.Refusal(why) => report(refused, "refused: {why}")
      refusals.Problems(why) => {
        for line in why.lines() { tell("refused: {line}") }
        refused
      }
      interviews.Unreadable(why) => report(file_failed, "{options.source_name()}: {why}")
      grid_text.Malformed(why) => report(file_failed, "{options.source_name()}: {why}")
      io.Error(why) => report(file_failed, why.unquoted())
    }
  }

  io.with_stdout(add => add(output)) catch e {
    return report(file_failed, "the command was carried out, but its output was lost: {e}")
  }

  0
}
