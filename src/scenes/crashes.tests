// Crashes, failing disks, and commands that run at the same time.
import server/scenarios { check_all_or_nothing, check_concurrent }
import ../main { conversions, prints, set_mode, with_grids, with_talk }

table Concurrent | arguments: Str {
  split          | "talk split ANN:2 --at 3.45"
  join           | "talk join ANN:1"
  add            | "talk add BO um --start 0 --end 1"
  speaker        | "talk speaker CY"
  to_new_file    | "talk join ANN:1.1 --out second"
  new_file       | "second new"
  show           | "talk show"
}

test "two commands at once act as if one ran after the other" (
  first: Concurrent,
  second: Concurrent,
) with scenarios {
  with_talk(() => check_concurrent(first.arguments, second.arguments))
}

// If either used an edge from before the other's edit, they would trade times and not meet.
test "two commands at once that name each other's edges take turns" with scenarios {
  with_talk(() => {
    prints("talk add BO oh --start 2.5 --end 3", ["BO:1|utterance|2.500|3.000|oh"])
    check_concurrent("talk move ANN:1 --end BO:1.start", "talk move BO:1 --start ANN:1.end")
  })
}

test "whatever fails, the file is the old one or the new one" with scenarios {
  (command, mode) = each(
    ("talk move ANN:1 --end 2.5", 0o644),
    ("talk join ANN:1 --out second", 0o644),
    ("talk join ANN:1 --out second", 0o600),
  )

  with_talk(() => {
    set_mode("talk", mode)
    check_all_or_nothing(command)
  })
}

test "whatever fails, an import or an export makes a whole file or none" with scenarios {
  (command, source) = each(conversions)
  mode = each(0o644, 0o600)
  with_grids(() => {
    set_mode("./{source}", mode)
    check_all_or_nothing(command.replace("_", source))
  })
}

test "an import or an export takes its turn with another command" with scenarios {
  (command, source) = each(conversions)
  other = each("second new", "talk join ANN:1", "second import short --speaker A --skip style")
  with_grids(() => check_concurrent(command.replace("_", source), other))
}
