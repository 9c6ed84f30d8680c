// tiers FILE COMMAND ...
//
// Prints what a command has to say, and turns each failure into a message and an exit code.
import cli
import io
import ./addresses
import ./command_line
import ./commands
import ./grid_text
import ./interviews
import ./labels
import ./refusals
import ./shortening

// A file is only ever written whole, by the calls that replace it in one step or not at all.
claim never uses files except [files.read, io.update, io.save_new, io.save_new_private]

const refused: u8 = 1
const file_failed: u8 = 3

fn tell(message: Str) { io.print_error("tiers: {labels.printable(message)}") }

fn report(exit_code: u8, message: Str) -> u8 {
  tell(message)
  exit_code
}

fn main() -> u8 {
  options = command_line.read() catch e { return cli.report(e) }
  outcome = commands.run(options.file.path(), options.command) catch e {
    return match e {
      interviews.SpeakerError(why) => report(refused, "{why}")
      addresses.NotFound(why) => report(refused, "{why}")
      refusals.Refusal(why) => report(refused, "refused: {why}")
      refusals.Problems(why) => {
        for line in why.lines() { tell("refused: {line}") }
        refused
      }
      interviews.Unreadable(why) => report(file_failed, "{options.source_name()}: {why}")
      grid_text.Malformed(why) => report(file_failed, "{options.source_name()}: {why}")
      io.Error(why) => report(file_failed, why.unquoted())
    }
  }

  for line in shortening.as_lines(outcome.warnings) { tell("warning: {line}") }
  io.with_stdout(add => add(outcome.output)) catch e {
    return report(file_failed, "the command was carried out, but its output was lost: {e}")
  }

  0
}
