// Starting, showing and copying a file, and refusing one that can't be read.
import server/scenarios { run_command, write_file }
import ../main { prints, stops, with_talk }
import ../samples { ann }

test "a new file has its speakers, and can be given more" with scenarios {
  with_talk(() => {
    prints("fresh new ANN INT", [])
    prints("fresh speaker BO", ["BO|speaker"])
    prints("fresh show", ["ANN|speaker", "INT|speaker", "BO|speaker"])
    stops("talk speaker BO", 1, "there's already a speaker BO")
  })
}

test "show takes a speaker or an annotation" with scenarios {
  with_talk(() => {
    prints("talk show BO", ["BO|speaker"])
    prints("talk show ANN:1.2.2", ["ANN:1.2.2|sound|1.600|~1.800|æ"])
    stops("talk show CY", 1, "there's no speaker CY")
    stops("talk show ANN:9", 1, "there's no annotation ANN:9")
    expect run_command("talk show ANN:x").exit_code == 2
  })
}

test "--out leaves the original, and no file is ever overwritten" with scenarios {
  with_talk(() => {
    prints("talk speaker CY --out second", ["CY|speaker"])
    prints("second show CY", ["CY|speaker"])
    stops("talk show CY", 1, "there's no speaker CY")
    stops(each("talk new", "second speaker DI --out talk"), 3, "talk: it already exists")
  })
}

test "a file that's missing or isn't a tier file is refused" with scenarios {
  with_talk(() => {
    command = each("show", "speaker CY")
    stops("nothing {command}", 3, "nothing: no such file or folder")
    write_file("talk", "<?xml")
    stops("talk {command}", 3, "talk: it isn't a tier file")
    write_file("talk", "TIER\u{2}")
    stops("talk {command}", 3, "talk: it's in version 2 of the format, and only version 1 is known")
    write_file("talk", samples.file_of([ann()])[..40])
    stops("talk {command}", 3, "talk: it's damaged: its checksum is wrong")
  })
}
