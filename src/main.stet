// tiers FILE COMMAND ...
//
// Reads the command line, runs the command on the file, and turns each failure into an exit code.
import cli
import io
import ./addresses { Address }
import ./command_line { Command, Importing }
import ./edits { Edit }
import ./exporting
import ./grid_text
import ./importing
import ./interviews { Interview }
import ./labels
import ./listing
import ./planning
import ./refusals
import ./sources { Selection }
import ./storage

// A file is only ever written whole, by the calls that replace it in one step or not at all.
claim never uses files except [files.read, io.update, io.save_new, io.save_new_private]

fn show(interview: Interview, address: Address?) -> Text {
  wanted = address else return interview.tracks.map(track => listing.outline(track, none)).join("")
  track = interview.track_of(wanted.speaker)
  listing.outline(track, wanted.find_in(track))
}

// Makes an edit and saves it. Returns the lines of the annotations that it changed.
//
// `plan` looks up edges in the very interview that's edited, so no other run can move one first.
fn revise<E>(
  path: Path,
  out: cli.File?,
  address: Address,
  plan: pure fn(Interview) -> Edit fails E,
) -> Text {
  storage.revise(path, out?.path(), (edit interview) => {
    change = plan(interview)
    before = copy interview.track_of(address.speaker)
    interview.apply(address, change)
    listing.changes(before, interview.track_of(address.speaker))
  })
}

fn import_grid(path: Path, grid: Path, given: Importing) -> Text {
  selection = Selection { speaker: given.speaker, skip: given.skip }
  imported = storage.derive(grid, path, file => {
    made = importing.interview_of(grid_text.decode(file), selection, given.pause.units)
    (made.interview.encode(), made)
  })

  for line in refusals.shortened(imported.warnings) { tell("warning: {line}") }
  imported.interview.tracks.map(track => listing.counts(track)).join("")
}

fn export_grid(path: Path, out: cli.File?) -> Text {
  grid = out else return exporting.grid_of(storage.load(path))
  storage.derive(path, grid.path(), file => {
    (exporting.grid_of(interviews.decode(file)).into_bytes(), "")
  })
}

// Returns what to print.
fn run(path: Path, command: Command) -> Text {
  match command {
    :new(codes) => {
      var interview = Interview.new()
      for code in codes { interview.add_speaker(code) }
      storage.create(path, interview)
      ""
    }
    :speaker(code, saving) => {
      storage.revise(path, saving.out?.path(), (edit interview) => {
        interview.add_speaker(code)
        listing.outline(interview.track_of(code), none)
      })
    }
    :show(address) => show(storage.load(path), address)
    :add(parent, label, given) => {
      revise(path, given.out, parent, interview => planning.add(given, label, interview))
    }
    :divide(parent, parts, given) =>
      revise(path, given.out, parent, _ => :divide(parts.map(each => each)))
    :translate(utterance, text, given) => revise(path, given.out, utterance, _ => :translate(text))
    :label(address, text, given) => revise(path, given.out, address, _ => :relabel(text, given.was))
    :remove(address, given) => revise(path, given.out, address, _ => :remove)
    :split(address, given) => revise(
      path,
      given.out,
      address,
      interview => :split(planning.cut(given, interview), given.tail),
    )
    :join(address, given) => revise(path, given.out, address, _ => :join)
    :move(address, given) =>
      revise(path, given.out, address, interview => planning.move(given, interview))
    :find(sound) =>
      storage.load(path).tracks.map(track => listing.occurrences(track, sound)).join("")
    :import(grid, given) => import_grid(path, grid.path(), given)
    :export(given) => export_grid(path, given.out)
  }
}

const refused: u8 = 1
const file_failed: u8 = 3

fn tell(message: Str) { io.print_error("tiers: {labels.printable(message)}") }

fn report(exit_code: u8, message: Str) -> u8 {
  tell(message)
  exit_code
}

fn main() -> u8 {
  options = command_line.read() catch e { return cli.report(e) }
  output = run(options.file.path(), options.command) catch e {
    return match e {
      interviews.SpeakerError(why) => report(refused, "{why}")
      addresses.NotFound(why) => report(refused, "{why}")
      refusals.Refusal(why) => report(refused, "refused: {why}")
      refusals.Problems(why) => {
        for line in why.lines() { tell("refused: {line}") }
        refused
      }
      interviews.Unreadable(why) => report(file_failed, "{options.source_name()}: {why}")
      grid_text.Malformed(why) => report(file_failed, "{options.source_name()}: {why}")
      io.Error(why) => report(file_failed, why.unquoted())
    }
  }

  io.with_stdout(add => add(output)) catch e {
    return report(file_failed, "the command was carried out, but its output was lost: {e}")
  }

  0
}
