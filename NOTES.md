# Notes

## Open questions about the spec
None.

## Rules that must always hold
1. A sound stays inside its word, a word stays inside its utterance, and a translation stays with its utterance.
2. Two annotations on one tier never overlap, and each ends after it starts. No edit squeezes one to nothing, even at 0 or the latest time.
3. An estimated time is never saved as a measured one. So an import never passes over an imported speaker's unmeasured point without refusing or saying so.
4. Nobody's label is discarded. An edit that would discard one is refused, with the label named, unless `--was` spells it out, however its accents were typed. A split never changes a label's characters, apart from the spaces at the cut.
5. An edit that's refused or interrupted leaves the file as it was, and two edits at once don't undo each other. An import or an export that fails or is interrupted leaves no partial file.
6. What's saved reads back the same, and importing what was exported gives exactly the same interview. A damaged file is refused rather than edited.
7. Nobody who can't read an interview's file or a TextGrid can read a file that `--out` or `import` makes from it, even while it's being written.
8. An import keeps every label of every tier that wasn't skipped, with its speaker, tier and measured times, or else writes nothing.
9. An edit that names an edge uses exactly the time that the edge had before the edit, to the millisecond. Naming another speaker's edge never changes that speaker's annotations.
10. A refused `add` only says that it would overlap an annotation when it must.

## Other rules

### Edits
- Children needn't fill their parent. What they leave is a pause.
- A parent's label isn't compared with its children's, or changed when theirs are.
- An utterance has at most one translation, which can't be split, joined or moved by itself.
- Annotations that come to touch share one boundary from then on, until `move --alone` parts them. A boundary that no annotation uses any more leaves the table, even if it was measured.
- A move is refused rather than squeeze out or clip another annotation, even one with no label.
- A split is refused if it would cut through a labeled word or sound. It cuts an unlabeled one in two.
- A join takes in the pause between the two. It puts a space between utterances' labels and between translations, but none between words' or sounds'.
- An annotation that a file already has squeezed against 0 or the latest time doesn't stop other edits. It can be labeled, joined, moved or removed, but not split, divided or translated.

### Unmeasured boundaries
- Estimates spread unmeasured boundaries evenly between the speaker's nearest measured ones, rounding down. So an annotation may be shown with no length, if there's less than a millisecond for each.
- An estimate never decides an edit. If the time for `add` or `split --at` could be on either side of an unmeasured boundary, and it matters which, the edit is refused. A side doesn't count if it's outside the parent or the annotation that's split, or if the new annotation couldn't fit there for a reason other than 0 or the latest time.
- An unmeasured boundary that an edit catches between two equal measured times becomes one boundary with them.
- A time that's shifted by `--by` counts as measured. An annotation with no measured time can't be shifted.
- `move --by --alone` parts only measured edges. An unmeasured one stays shared with its neighbor, since parting them would record a pause that nobody measured.

### What a refusal names
- A refusal names up to 50 labels, annotations, points or tiers, and counts the rest.
- A refused move names each label that it would squeeze out, at either edge, if it pushed along the times that it passed.
- An `add` that would only squeeze others against 0 or the latest time says that it would leave no room for them, and names each.
- An `add` that could overlap only one sibling, but might instead miss an unmeasured edge of its parent, names that sibling as one that it could overlap.
- Edges are looked up before the edit's own address, and `--start` before `--end`. If several of those are at fault, only the first is named.

### Labels and the command line
- A label that's typed has to be UTF-8 with no control characters. One that another program saved with them is kept, and shown with escapes such as `\x09`. Direction marks and Unicode's line separators are allowed, and only a refusal escapes them.
- `--was` and `--tail` need a control character itself, and not its escape. So a label that another program saved with a NUL can't be replaced.
- Giving a label again needs no `--was` if it has just the same characters. Retyping its accents does, since that replaces it.
- `--tail` has to start between two of the saved characters, so it can take an accent from its letter only if that was saved as a separate character.
- `find` matches whole labels. It lists by speaker and then in order, and succeeds even if it finds nothing.
- The first `--` is never a label, so `divide ANN:1 well -- yes` has two words. Before it, `-h` asks for help, and `-o` is a bad command line, as is anything that only starts like `-o` or `-h`, such as `-os`.
- A time that's typed with a `~`, or with more than three decimals, is a bad command line.
- A speaker's code has no combining marks. If it starts with a dash, their edge is joined to its option, as in `--start=-A:1.end`.

### Files
- A copy has mode 0600 if the original's POSIX access list keeps anyone from reading it, or if the permissions of the original or its folders can't be looked at.
- Ctrl-C, SIGTERM or SIGHUP during the save of an import, an export or an `--out` copy removes its hidden temporary file. SIGKILL or a power cut may leave that behind, as private as the finished file.

### TextGrids
- A grid is malformed if anything follows its last tier, or if it isn't valid in its encoding, even in a skipped tier. It needn't end with a line break, so one that's cut between the two halves of a doubled quote in its very last text can't be told from a whole one.
- Spacing and the numbers in brackets don't matter. The older spellings `ooTextFile short`, `time =` for a point and a heading with no colon are read too.
- Halves round toward the later time, so -0.0005 is 0.
- The times of pauses, of whole tiers and of the grid only have to be numbers. Intervals may be listed in any order. A text of only spaces is a label.
- Both annotations of an overlap are named. An annotation is named once, however many faults it has, and not for a fault of its parent.
- Ignored points are reported once the file is saved, by speaker and then as their tier lists them. An import that fails reports none, and one whose standard error can't be written still succeeds.
- A point with a wrong mark is refused even if it's at no boundary.
- An interval tier that has only pauses counts as imported, so its speaker's points are reported as ignored. If it's the tier of utterances, the speaker counts as having none.
- Runs of words go by the grid's times, even at an unmeasured boundary, and a translation may hang from such a run.
- A speaker is made only for a tier that isn't skipped, so `--speaker` does nothing if every tier has a code. A grid with no such tiers gives a file with no speakers.
