// Every read and write of a tier file goes through here.
import io
import ./interviews { Interview }

pub fn load(path: Path) -> Interview { interviews.decode(io.read(path)) }

// Fails if the file exists, since it might hold someone's labels.
pub fn create(path: Path, interview: Interview) { io.save_new(path, interview.encode()) }

// Saves the revised interview as the new file `out`, or else in place, while other runs wait.
// Returns what `change` had to say, once it's saved.
pub fn revise<E>(path: Path, out: Path?, change: pure fn(edit Interview) -> Text fails E) -> Text {
  var report = ""
  if out is some(new_path) {
    var interview = load(path)
    report = change(edit interview)
    create(new_path, interview)
  } else {
    io.update(path, file => {
      var interview = interviews.decode(file else fail io.error(path, :missing))
      report = change(edit interview)
      interview.encode()
    })
  }

  report
}
