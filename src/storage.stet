// Every read and write of a file goes through here.
import io
import sockets
import ./interviews { Interview }
import ./privacy

pub fn load(path: Path) -> Interview { interviews.decode(io.read(path)) }

// Fails if the file exists, since it might hold someone's labels.
pub fn create(path: Path, interview: Interview) { io.save_new(path, interview.encode()) }

// Makes the new file `out` from the bytes of `source`, and keeps it as private. `convert` returns
// the new bytes and what it has to say, which is returned once they're saved.
pub fn derive<Report: Owned, E>(
  source: Path,
  out: Path,
  convert: pure fn([u8]) -> (List<u8>, Report) fails E,
) -> Report {
  // The new file is private unless it was found that it needn't be.
  claim before io.save_new(saved, _, _) {
    privacy.may_share(path: source, out: saved) returned true
  }

  original = io.open(source)
  (contents, report) = convert(original.read_all())

  // Permissions that can't be looked at, such as those of someone else's folder, may be private.
  is_shared = privacy.may_share(original, source, out) catch _ { false }

  // A signal that ended the program here would leave the save's temporary file behind.
  (_, received) = sockets.until_signal([:int, :term, :hup], 5s, () => {
    if is_shared { io.save_new(out, contents) } else { io.save_new_private(out, contents) }
  })

  if received is some(signal) { Signals.exit_with_signal(signal) }
  report
}

// Saves the revised interview as the new file `out`, or else in place, while other runs wait.
// Returns what `change` had to say, once it's saved.
pub fn revise<E>(path: Path, out: Path?, change: pure fn(edit Interview) -> Text fails E) -> Text {
  // A copy is private unless it was found that it needn't be.
  claim before io.save_new(saved, _, _) { privacy.may_share(out: saved) returned true }

  if out is some(new_path) { return derive(path, new_path, file => revised(file, change)) }

  var report = ""
  io.update(path, file => {
    (contents, said) = revised(file else fail io.error(path, :missing), change)
    report = said
    contents
  })

  report
}

// Returns the file's new bytes, and what `change` had to say.
fn revised<E>(file: [u8], change: pure fn(edit Interview) -> Text fails E) -> (List<u8>, Text) {
  var interview = interviews.decode(file)
  report = change(edit interview)
  (interview.encode(), report)
}
