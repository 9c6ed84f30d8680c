# Reviews

## 2027-01-09, after edges were added
One small bug, in a refusal's message. No panic, lost label, invalid file or slow case was found.

The examples start from this file:

    tiers talk.tier new ANN
    tiers talk.tier add ANN "the cat sat" --start 1 --end 2.8
    tiers talk.tier divide ANN:1 the cat sat

### Bugs
1. **A refused `add` names the wrong annotation when the siblings are unmeasured.**
   - Input: `tiers talk.tier add ANN:1 um --start 1 --end 1.001`.
   - Right answer: a refusal that names `ANN:1.1 "the"`. That word starts at the measured 1.000, so it's the one that the new word is known to overlap.
   - What it did: `refused: it would overlap ANN:1.3 "sat"`, which `show` lists from ~2.200 to 2.800. That sends the user to the wrong word. It's the same for a sound added at the start of a divided word. The exit code is 1 and the file is untouched, as they should be.

### For the owner to decide
These follow README.md or NOTES.md, but could hurt a user. Each exits with 0 and gives no warning.
1. **An import can save estimates as measured,** which SPEC.md says never happens. Export the file, and then do any of these. Each imports "cat" with a measured start, where it had ~1.600. Should they be refused, or at least reported?
   - Rename the four interval tiers from `ANN - …` to `ANNA - …`, and overlook `ANN - unmeasured`. Every estimate becomes measured, and the only sign is an extra speaker ANN with counts of 0.
   - Import with `--skip "ANN - unmeasured"`. Every estimate becomes measured.
   - Nudge a point by 2 ms and leave its boundary. The point is ignored, so that estimate becomes measured.
2. **`--skip` leaves out every tier of that name.** A grid with two tiers named `ANN - words` is refused, with the advice to rename one "or leave it out with --skip". Doing the second imports neither, so ANN has no words.
3. **A join and a split can hand a translation to the wrong utterance.** If only the second of two utterances is translated, `join` stretches its translation over both. Splitting them again leaves it on the first.

### What was tried, on the built program
- About 240,000 random edits of two speakers, mixing edges, `none`, `--alone` and `--by`, with times from a millisecond to a second apart. None crashed, no refusal wrote anything, each edge acted as its retyped time did, and each export that succeeded imported to the same bytes. An edit prints nothing for a line that differs only in its address, so a `join` of an unlabeled word whose times are both `?` can be silent.
- Odd labels (`@`, `{`, `-1`, `-ing`, `help`, spaces), odd numbers and malformed edges.
- Grids with huge exponents, halves of a millisecond, UTF-16, labels that look like a grid's own syntax, and one grid after another. A grid cut at every byte, and a tier file cut or damaged at every byte.
- Symbolic and hard links, pipes, `export` piped into `import`, a full output, odd file names, access lists, and copies out of a private folder by way of links and `..`. An edit in place leaves another hard link with the old contents.
- Forty edits at once through a file and its link, forty imports to one name, and signals during a save. A signal during an edit in place leaves a hidden temporary file, as private as the original, until the next edit.
- 900,000 sounds in one utterance, 300,000 unmeasured words, and 5,000 speakers. Each command took under a second.

Everything ran as root, so permissions were read from the files and not tried as another user. Praat itself wasn't at hand.

## 2027-01-09, a second look
This looked where the review above didn't. It found one small bug, at time 0. The bug above is still there.

The examples start from this file:

    tiers talk.tier new ANN
    tiers talk.tier add ANN "the cat sat" --start 1 --end 2.8

### Bugs
1. **A split or a move can squeeze a labeled annotation against the start of the recording, if its start is unmeasured.**
   - Input: `tiers talk.tier move ANN:1 --start none`, and then `tiers talk.tier split ANN:1 --at 0 --tail "cat sat"`.
   - Right answer: a refusal, as there is when the start is measured. No time is before 0, so the first half can't end after it starts, which breaks rule 2 in NOTES.md.
   - What it did: exited with 0 and saved `ANN:1 utterance ? 0.000 the`. `export` then refuses, and says to measure that start with `move --start`, but no time will do: even `--start 0` "would discard" it. The label is kept, and moving the end later mends it.
   - A move does the same, though NOTES.md says that it's "refused rather than squeeze out" another annotation. In place of the split, run `divide ANN:1 the cat sat` and `move ANN:1.2 --start 0`. That saves "the" from `?` to 0.000, where it should be refused with "the" named. `--by` can get there too.

### For the owner to decide
These follow README.md or NOTES.md, but could hurt a user.
1. **`divide` takes an `--out` that follows `--` as labels, and edits the original.** README.md says to put `--` before a label with a dash, but not that options have to come first. `divide ANN:1 the cat sat -- -s --out copy.tier` exits with 0, makes no copy, and gives talk.tier the words "--out" and "copy.tier". Also, a transcript's `--` for an interruption is dropped with no warning, as in `divide ANN:1 the -- cat sat`.
2. **Pauses that have a text can make a whole interview one utterance.** Take a grid with no utterances, whose word tier fills its silences with `sp`, as some aligners do. It imports as one utterance from 0 to 600 seconds, and no `--pause` can part it. A stray space in a 58-second pause likewise becomes an invisible word that joins two utterances. Both exit with 0, and only the counts hint at it.
3. **A refused move may name neither the moved annotation nor an overlap.** Run `divide ANN:1 the cat sat`, `move ANN:1.3 --end 2.5 --alone`, `move ANN:1 --end none` and `add ANN yes --start 3 --end 4`. Then `move ANN:2 --start 2.4` says `ANN:1.3 "sat" wouldn't be inside ANN:1 "the cat sat"`. It's right to refuse, and that's what would follow if ANN:1's end were pushed along. But the user's mistake is that ANN:2 would overlap "sat".
4. **An export forgets the recording's length.** A grid of 600 seconds whose last word ends at 61 comes back with `xmax = 61.000`.

### What was tried, on the built program
- 72,000 adds, moves and splits, on random files written straight from FORMAT.md with up to nine in ten boundaries unmeasured. Each saved file was checked by a separate reader, and the annotations that a refusal named were checked against the times. That showed the bug, and the third item above.
- 24,000 files that were damaged and then given a correct checksum, some with counts up to 2^70. Each was accepted just when FORMAT.md allows it, and none crashed.
- Every Unicode character but the controls, through a label, a refusal, `--was` in both normal forms, an export and a UTF-16 import. All were kept, apart from the private-use U+10FE80 to U+10FEFF, which are refused when typed. `--tail` was right on 4,000 mixes of accents, Hangul, Devanagari and Tibetan.
- `--`, `=` and dashes around options and commands, the extremes of `--by` and `--before`, and `--skip` with a comma, a dash or an empty name.
- Closed standard streams, a limit on file size, and `/dev/stdin` or a folder as the file. An edit in place kept another user's ownership and an extended attribute, and took nothing from its folder's default access list. Copies stayed private in that folder, and from a private folder by way of `/dev/stdin` or a name that isn't UTF-8.
- Moves and other edits that pass over 500,000 words, a grid with a million faults, and one with 20,000 speakers. Each took about a second or less.

Again everything ran as root, and Praat wasn't at hand.
