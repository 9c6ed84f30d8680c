// tiers FILE COMMAND ...
//
// Reads the command line, runs the command on the file, and turns each failure into an exit code.
import cli
import io
import ./addresses { Address }
import ./interviews { Interview }
import ./labels
import ./listing
import ./storage

// Edits the annotations of an interview, and keeps every tier valid.
//
// ANN:3 is the address of speaker ANN's third utterance, ANN:3.2 of its second word, ANN:3.2.1 of
// that word's first sound, and ANN:3.t of its translation. Times are in seconds, and ~ marks an
// estimate.
data Options { file: cli.File, command: Command }

Options is cli.Cli { file as "FILE", command as "COMMAND" }

type Command =
  | new(codes: List<Text>)       // start a file, with these speakers
  | speaker(code: Text, Saving)  // add a speaker
  | show(address: Address?)      // list the annotations, or those at an address

data Saving {
  out: cli.File?,  // write this new file, and leave FILE as it is
}

Saving is cli.Cli { out as "-o --out NEW_FILE" }

fn show(interview: Interview, address: Address?) -> Text {
  wanted = address else return interview.tracks.map(track => listing.outline(track, none)).join("")
  track = interview.tracks[interview.find_speaker(wanted.speaker)]
  listing.outline(track, wanted.find_in(track))
}

// Returns what to print.
fn run(path: Path, command: Command) -> Text {
  match command {
    :new(codes) => {
      var interview = Interview.new()
      for code in codes { interview.add_speaker(code) }
      storage.create(path, interview)
      ""
    }
    :speaker(code, saving) => {
      storage.revise(path, saving.out?.path(), (edit interview) => interview.add_speaker(code))
      ""
    }
    :show(address) => show(storage.load(path), address)
  }
}

const refused: u8 = 1
const file_failed: u8 = 3

fn report(exit_code: u8, message: Str) -> u8 {
  io.print_error("tiers: {labels.printable(message)}")
  exit_code
}

fn main() -> u8 {
  options = cli.read<Options>("tiers", reject_repeats: true) catch e { return cli.report(e) }
  output = run(options.file.path(), options.command) catch e {
    return match e {
      interviews.SpeakerError(why) => report(refused, "{why}")
      addresses.NotFound(why) => report(refused, "{why}")
      interviews.Unreadable(why) => report(file_failed, "{options.file.text()}: {why}")
      io.Error(why) => report(file_failed, why.unquoted())
    }
  }

  io.with_stdout(add => add(output)) catch e {
    return report(file_failed, "the command was carried out, but its output was lost: {e}")
  }

  0
}
