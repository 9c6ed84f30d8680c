// Who can read a copy, an import or an export.
import file_details
import io
import sim
import system
import server/scenarios { main_host, read_file_bytes, run_command, write_file }
import ../main { conversions, file_names, prints, set_mode, stops, with_grids, with_talk }
import ../samples { ann }

fn mode_of(path: Path) -> Int? {
  main_host().run_function(() => file_details.metadata(path, follow: false)?.mode)
}

test "a copy of a private interview is private" with scenarios {
  with_talk(() => {
    set_mode("talk", 0o600)
    prints("talk speaker CY --out second", ["CY|speaker"])
    expect mode_of("second") == 0o600
    stops("second speaker DI --out talk", 3, "talk: it already exists")
  })
}

test "only a copy of what everyone may read is made like any new file" with scenarios {
  mode = 0o600 + each(0..0o100)
  source = each("talk", "link")
  with_talk(() => {
    set_mode("talk", mode)
    main_host().run_function(() => file_details.make_symlink("talk", "link"))
    prints("{source} speaker CY --out second", ["CY|speaker"])
    prints("{source} speaker CY", ["CY|speaker"])
    prints("fresh new", [])
    expect mode_of("second") == if (mode & 0o044) == 0o044 { 0o644 } else { 0o600 }
    expect mode_of("talk") == mode and mode_of("fresh") == 0o644
  })
}

// The group's permissions are 3 bits up from those of everyone else.
fn can_read(shift: Int, path: Str) -> Bool {
  names = path.split('/').list()
  var place: Path = "."
  for at, name in names {
    place = "{place}/{name}"
    needed = if at == names.size - 1 { 4 } else { 1 }
    if (((mode_of(place) else panic("it exists")) >> shift) & needed) == 0 { return false }
  }

  true
}

test "a copy doesn't take an interview out of a private folder" with scenarios {
  (outer, inner) = (each(0o755, 0o711, 0o750, 0o705, 0o744), each(0o755, 0o700))
  source = each("a/b/talk", "link")
  out = each("second", "a/second", "a/b/second", "a/b/c/second", "ab/second")
  with_talk(() => {
    main_host().run_function(() => {
      io.make_folders("a/b/c")
      io.make_folders("ab")
      io.rename("talk", "a/b/talk")
      file_details.make_symlink("a/b/talk", "link")
    })

    set_mode("a", outer)
    set_mode("a/b", inner)
    prints("{source} speaker CY --out {out}", ["CY|speaker"])
    expect [3, 0].all(who => can_read(who, "a/b/talk") or not can_read(who, out))

    // It's as any new file if everyone may read the original, or the same folders guard both.
    is_usual = [3, 0].all(who => can_read(who, "a/b/talk"))
      or out.starts_with(if inner == 0o755 { "a/" } else { "a/b/" })
    expect mode_of(system.any_path(out)) == if is_usual { 0o644 } else { 0o600 }
  })
}

test "a folder that can't be looked into is taken to be private" with scenarios {
  with_talk(() => {
    write_file("a/talk", samples.file_of([ann()]))
    set_mode("a", 0o311)
    prints("a/talk speaker CY --out second", ["CY|speaker"])
    expect mode_of("second") == 0o600
  })
}

test "an import or an export is as private as its source, and the source's folder" with scenarios {
  (command, source) = each(conversions)
  (mode, folder_mode) = (each(0o644, 0o640, 0o604, 0o600), each(0o755, 0o700))
  with_grids(() => {
    write_file("a/source", read_file_bytes(source) else panic("it exists"))
    set_mode("a/source", mode)
    set_mode("a", folder_mode)
    expect run_command(command.replace("_", "a/source")).exit_code == 0
    expect mode_of("second") == if mode == 0o644 and folder_mode == 0o755 { 0o644 } else { 0o600 }
  })
}

test "nobody else can read a private copy, import or export while it's being written"
    with scenarios {
  (command, source) = each(conversions + [("_ speaker CY --out second", "talk")])
  operation = each(1..=40)
  with_grids(() => {
    for name in file_names() { set_mode("./{name}", 0o600) }
    (outcome, modes) = sim.pause_at_file_operation(
      operation,
      1m,
      () => run_command(command.replace("_", source)),
      _ => file_names().map(name => mode_of("./{name}")),
    )

    expect outcome.exit_code == 0
    if modes is some(seen) { expect seen.all(mode => mode == 0o600) }
    if operation == 40 { expect modes is none }  // So no operation was left out.
  })
}
