// Turns a command's options into an edit, with a measured time in place of each edge that's named.
import ./arguments { MeasuredOrNone, TypedLabels }
import ./command_line { Adding, Moving, Splitting }
import ./edits { Edit }
import ./interviews { Interview }
import ./moving { Edge }
import ./splitting { Cut }

pub fn add(given: Adding, label: Str, interview: Interview) -> Edit {
  claim if succeeds {
    result is :add(start, end, _)
      and given.start.stands_for(start, interview)
      and given.end.stands_for(end, interview)
  }

  :add(given.start.millis_in(interview), given.end.millis_in(interview), label)
}

// An edit takes any text, since only a label that's typed has to be free of control characters.
pub fn divide(parts: TypedLabels) -> Edit { :divide(parts.map(label => Text(label))) }

pub fn split(given: Splitting, interview: Interview) -> Edit {
  :split(cut(given, interview), given.tail)
}

fn cut(given: Splitting, interview: Interview) -> Cut {
  claim if succeeds and given.at is some(wanted) {
    result is :at(time) and wanted.stands_for(time, interview)
  }

  if given.at is some(time) { return :at(time.millis_in(interview)) }
  if given.before is some(number) { :before_part(number) } else { :unmeasured }
}

pub fn move(given: Moving, interview: Interview) -> Edit {
  claim if succeeds and given.by is none {
    result is :move_edges(start, end, _)
      and is_as_given(start, given.start, interview)
      and is_as_given(end, given.end, interview)
  }

  if given.by is some(offset) { return :shift(offset.units, given.alone) }
  :move_edges(edge(given.start, interview), edge(given.end, interview), given.alone)
}

fn edge(given: MeasuredOrNone?, interview: Interview) -> Edge {
  wanted = given else return :stays
  if wanted.time is some(time) { :goes_to(time.millis_in(interview)) } else { :loses_its_time }
}

spec fn is_as_given(moved: Edge, given: MeasuredOrNone?, interview: Interview) -> Bool {
  match moved {
    :stays => given is none
    :goes_to(time) => given?.time is some(wanted) and wanted.stands_for(time, interview)
    :loses_its_time => given is some(wanted) and wanted.time is none
  }
}
