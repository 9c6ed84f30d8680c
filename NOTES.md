# Notes

## Open questions about the spec
None.

## Rules that must always hold
1. A sound stays inside its word, a word stays inside its utterance, and a translation stays with its utterance.
2. Two annotations on one tier never overlap, and each ends after it starts.
3. An estimated time is never saved as a measured one.
4. Nobody's label is discarded. An edit that would discard one is refused, with the label named.
5. An edit that's refused or interrupted leaves the file as it was, and two edits at once don't undo each other. An import or an export that fails or is interrupted leaves no partial file.
6. What's saved reads back the same, and a damaged file is refused rather than edited.
7. Nobody who can't read an interview's file or a TextGrid can read a file that `--out` or `import` makes from it, even while it's being written.
8. A label is only replaced when `--was` spells it out, however its accents were typed. A split never changes a label's characters, apart from the spaces at the cut.
9. Importing what was exported gives exactly the same interview, so no estimate comes back as a measurement.
10. An import keeps every label of every tier that wasn't skipped, with its speaker, tier and measured times, or else writes nothing.
11. An edit that names an edge, and succeeds, uses exactly the time that the edge had before the edit, to the millisecond.
12. Naming another speaker's edge never changes that speaker's annotations.
13. An import never passes over an imported speaker's unmeasured point without refusing or saying so.
14. No edit squeezes an annotation to nothing, even at 0 or the latest time.
15. A refused `add` only says that it would overlap an annotation when it must.

## Other rules
- Children needn't fill their parent. What they leave is a pause.
- Annotations that come to touch share one boundary from then on, until `move --alone` parts them.
- A move never changes the order of annotations, or an annotation's parent or speaker. It's refused rather than squeeze out or clip another annotation, even one with no label.
- A measured time that's shifted by `--by` still counts as measured. An annotation with no measured time can't be shifted.
- `move --by --alone` parts only measured edges. An unmeasured one stays shared with its neighbor, since parting them would record a pause that nobody measured.
- An estimate never decides an edit. If the time for `add` or `split --at` could be on either side of an unmeasured boundary, and it matters which, the edit is refused. A side doesn't count if it's outside the parent or the annotation that's split, or if the new annotation couldn't fit there. For `add`, it still counts if only 0 or the latest time rules it out.
- Naming any unmeasured edge is refused with 1 and the edge named, even if it's the speaker's own, or the very edge that's being moved. Typing an estimate such as `~1.300` exits with 2.
- Edges are looked up before the edit's own address, and `--start` before `--end`. If several of those are at fault, only the first is named.
- If a speaker's code starts with a dash, their edge is joined to its option, as in `--start=-A:1.end`.
- An unmeasured boundary that an edit catches between two equal measured times can only be at that time, so it becomes one boundary with them.
- Estimates spread unmeasured boundaries evenly between the speaker's nearest measured ones, rounding down. So an annotation may be shown with no length, if there's less than a millisecond for each.
- A split is refused if it would cut through a labeled word or sound. It cuts an unlabeled one in two.
- A join takes in the pause between the two. It puts a space between utterances' labels and between translations, but none between words' or sounds'.
- A boundary that no annotation uses any more leaves the table, even if it was measured.
- An utterance has at most one translation, which can't be split, joined or moved by itself.
- A parent's label isn't compared with its children's, or changed when theirs are.
- A refused move names each label that it would squeeze out, at either edge, if it pushed along the times that it passed.
- An annotation that a file already has squeezed against 0 or the latest time doesn't stop other edits. It can be labeled, joined, moved or removed, but not split, divided or translated, since that would make another with no length.
- An `add` that starts outside its parent is refused for that, even if it would overlap a sibling too. One that could overlap only one sibling, but might instead miss an unmeasured edge of its parent, names that sibling as one that it could overlap.
- An `add` that would only squeeze others against 0 or the latest time says that it would leave no room for them, and names each.
- A refusal names up to 50 labels, annotations, points or tiers, and counts the rest.
- A label that's typed has to be UTF-8 with no control characters. One that another program saved with them is kept, and shown with escapes such as `\x09`. Direction marks and Unicode's line separators are allowed, and only a refusal escapes them.
- `--tail` has to start between two of the saved characters, so it can take an accent from its letter only if that was saved as a separate character.
- Giving a label again needs no `--was` if it has just the same characters. Retyping its accents does, since that replaces it.
- Escapes such as `\x09` aren't read in `--was` or `--tail`, which need the character itself. So a label that another program saved with a NUL can't be replaced.
- `-h` and `--` are labels only after a `--`. So `divide ANN:1 well -- yes` has two words.
- Before `--`, the argument `-o` is a bad command line, and so is one that only starts like `-o` or `-h`, such as `-os`. The message says that a label with a dash first goes after `--`, and that a copy is named by `--out`.
- Only `divide` refuses the label `--out`, or one that starts with `--out=`. `add`, `label` and `translate` save it after a `--`.
- A copy has mode 0600 if the original's mode or its POSIX access list keeps anyone from reading it, or if a folder that someone can't enter is above the original but not above the copy. It also does if those permissions can't be looked at.
- `find` matches whole labels. Case matters, but not whether an accent was typed as a separate character. It lists by speaker and then in order, and succeeds even if it finds nothing.
- A speaker's code has no combining marks.
- The latest time that a file can hold is 4294967.295 seconds, or about 49 days.

### TextGrids
- A grid is malformed if anything follows its last tier, or if it isn't valid in its encoding, even in a skipped tier. It needn't end with a line break, so one that's cut between the two halves of a doubled quote in its very last text can't be told from a whole one.
- Spacing and the numbers in brackets don't matter. The older spellings `ooTextFile short`, `time =` for a point and a heading with no colon are read too.
- Halves round toward the later time, so -0.0005 is 0.
- The times of pauses, of whole tiers and of the grid only have to be numbers. Intervals may be listed in any order. A text of only spaces is a label.
- Both annotations of an overlap are named. An annotation is named once, however many faults it has, and not for a fault of its parent.
- Ignored points are reported once the file is saved, by speaker and then as their tier lists them. An import that fails reports none, and one whose standard error can't be written still succeeds.
- An interval tier counts as imported even if it has only pauses, and its speaker's points are then reported as ignored.
- A point with a wrong mark is refused even if it's at no boundary.
- A tier of utterances that has only pauses counts as no utterances. Runs of words go by the grid's times, even at an unmeasured boundary, and a translation may hang from such a run.
- A speaker is made only for a tier that isn't skipped, so `--speaker` does nothing if every tier has a code. A grid with no such tiers gives a file with no speakers.
- `--pause` has at most three decimals, like other times on the command line.
- Ctrl-C, SIGTERM or SIGHUP during the save of an import, an export or an `--out` copy removes its hidden temporary file. SIGKILL or a power cut may leave that behind, as private as the finished file, but never a partial file under the name that was asked for.
