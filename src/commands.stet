// Runs each command on its file. Nothing here prints.
import cli
import ./addresses { Address }
import ./command_line { Command, Importing }
import ./edits { Edit }
import ./exporting
import ./grid_text
import ./importing
import ./interviews { Interview }
import ./listing
import ./planning
import ./sources { Selection }
import ./storage

// What a command that succeeded has to say.
pub data Outcome { output: Text = "", warnings: List<Text> = [] }

pub fn run(path: Path, command: Command) -> Outcome {
  match command {
    :new(codes) => start_file(path, codes)
    :speaker(code, given) => add_speaker(path, given.out, code)
    :show(address) => Outcome { output: show(storage.load(path), address) }
    :add(parent, label, given) =>
      make_edit(path, given.out, parent, interview => planning.add(given, label, interview))
    :divide(parent, parts, given) => make_edit(path, given.out, parent, _ => planning.divide(parts))
    :translate(utterance, text, given) =>
      make_edit(path, given.out, utterance, _ => :translate(text))
    :label(address, text, given) =>
      make_edit(path, given.out, address, _ => :relabel(text, given.was))
    :remove(address, given) => make_edit(path, given.out, address, _ => :remove)
    :split(address, given) =>
      make_edit(path, given.out, address, interview => planning.split(given, interview))
    :join(address, given) => make_edit(path, given.out, address, _ => :join)
    :move(address, given) =>
      make_edit(path, given.out, address, interview => planning.move(given, interview))
    :find(sound) => Outcome { output: find(storage.load(path), sound) }
    :import(grid, given) => import_grid(path, grid.path(), given)
    :export(given) => export_grid(path, given.out)
  }
}

fn start_file(path: Path, codes: [Text]) -> Outcome {
  var interview = Interview.new()
  for code in codes { interview.add_speaker(code) }
  storage.create(path, interview)
  Outcome {}
}

fn add_speaker(path: Path, out: cli.File?, code: Str) -> Outcome {
  output = storage.revise(path, out?.path(), (edit interview) => {
    interview.add_speaker(code)
    listing.outline(interview.track_of(code), none)
  })

  Outcome { output }
}

fn show(interview: Interview, address: Address?) -> Text {
  wanted = address else return interview.tracks.map(track => listing.outline(track, none)).join("")
  track = interview.track_of(wanted.speaker)
  listing.outline(track, wanted.find_in(track))
}

fn find(interview: Interview, sound: Str) -> Text {
  interview.tracks.map(track => listing.occurrences(track, sound)).join("")
}

// Makes an edit and saves it. The output has the lines of the annotations that it changed.
//
// `plan` looks up edges in the very interview that's edited, so no other run can move one first.
fn make_edit<E>(
  path: Path,
  out: cli.File?,
  address: Address,
  plan: pure fn(Interview) -> Edit fails E,
) -> Outcome {
  output = storage.revise(path, out?.path(), (edit interview) => {
    change = plan(interview)
    before = copy interview.track_of(address.speaker)
    interview.apply(address, change)
    listing.changes(before, interview.track_of(address.speaker))
  })

  Outcome { output }
}

fn import_grid(path: Path, grid: Path, given: Importing) -> Outcome {
  selection = Selection { speaker: given.speaker, skip: given.skip }
  imported = storage.derive(grid, path, file => {
    made = importing.interview_of(grid_text.decode(file), selection, given.pause.units)
    (made.interview.encode(), made)
  })

  output = imported.interview.tracks.map(track => listing.counts(track)).join("")
  Outcome { output, warnings: imported.warnings }
}

fn export_grid(path: Path, out: cli.File?) -> Outcome {
  grid = out else return Outcome { output: exporting.grid_of(storage.load(path)) }
  storage.derive(path, grid.path(), file => {
    (exporting.grid_of(interviews.decode(file)).into_bytes(), Outcome {})
  })
}
