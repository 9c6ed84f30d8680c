// Whether a copy of a file could be read by someone who can't read the original.
import file_details
import io
import system
import unix { FileInfo }

// A right, as one of the three bits that a mode or an access list has for each kind of user.
table Right    | bit: u8 {
  read_file    | 4
  enter_folder | 1
}

// Returns true if a copy at `out` can have the permissions of any new file. That's when everyone
// may read `original`, and enter each folder above it that isn't also above the copy.
pub fn may_share(original: io.File, path: Path, out: Path) -> Bool {
  // It looks beyond the command line's files, but never at what a file or a folder holds.
  claim never uses files except [
    io.open,
    io.real_path,
    io.is_within,
    file_details.metadata_of,
    FileInfo.get_attribute,
  ]

  if not everyone_has(:read_file, original) { return false }

  full_path = io.real_path(path)
  for at, byte in reverse full_path.bytes {
    if byte != '/' { continue }

    folder = system.any_path(full_path[..at + 1])
    if io.is_within(out, folder) { break }
    if not everyone_has(:enter_folder, io.open(folder)) { return false }
  }

  true
}

fn everyone_has(right: Right, file: io.File) -> Bool {
  mode = file_details.metadata_of(file).mode
  [mode >> 6, mode >> 3, mode].all(rights => (rights & right.bit) != 0)
    and listed_rights(file).all(rights => (rights & right.bit) != 0)
}

// Returns the rights in each entry of a file's access list (ACL), which can shut out a user whom
// its mode lets in. After a header of 4 bytes, an entry has 8, and the third is its rights.
fn listed_rights(file: io.File) -> List<u8> {
  match FileInfo.get_attribute(file.handle, "system.posix_acl_access") {
    :ok(list) => list[4..].chunks(8).map(entry => entry[2])
    :failed(:missing | :unsupported) => []
    :failed(reason) => fail file.error(reason)
  }
}
