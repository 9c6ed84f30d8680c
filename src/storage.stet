// Every read and write of a tier file goes through here.
import io
import ./interviews { Interview }
import ./privacy

pub fn load(path: Path) -> Interview { interviews.decode(io.read(path)) }

// Fails if the file exists, since it might hold someone's labels.
pub fn create(path: Path, interview: Interview) { io.save_new(path, interview.encode()) }

// Saves the revised interview as the new file `out`, or else in place, while other runs wait.
// Returns what `change` had to say, once it's saved.
pub fn revise<E>(path: Path, out: Path?, change: pure fn(edit Interview) -> Text fails E) -> Text {
  // A copy is private unless it was found that it needn't be.
  claim before io.save_new(saved, _, _) { privacy.may_share(out: saved) returned true }

  var report = ""
  if out is some(new_path) {
    original = io.open(path)
    var interview = interviews.decode(original.read_all())
    report = change(edit interview)

    // Permissions that can't be looked at, such as those of someone else's folder, may be private.
    is_shared = privacy.may_share(original, path, new_path) catch _ { false }
    if is_shared {
      create(new_path, interview)
    } else {
      io.save_new_private(new_path, interview.encode())
    }
  } else {
    io.update(path, file => {
      var interview = interviews.decode(file else fail io.error(path, :missing))
      report = change(edit interview)
      interview.encode()
    })
  }

  report
}
