// Every read and write of a tier file goes through here.
import io
import ./interviews { Interview }

pub fn load(path: Path) -> Interview { interviews.decode(io.read(path)) }

// Fails if the file exists, since it might hold someone's labels.
pub fn create(path: Path, interview: Interview) { io.save_new(path, interview.encode()) }

// Saves the revised interview as the new file `out`, or else in place, while other runs wait.
pub fn revise<E>(path: Path, out: Path?, change: pure fn(edit Interview) fails E uses nothing) {
  if out is some(new_path) {
    var interview = load(path)
    change(edit interview)
    return create(new_path, interview)
  }

  io.update(path, file => {
    var interview = interviews.decode(file else fail io.error(path, :missing))
    change(edit interview)
    interview.encode()
  })
}
