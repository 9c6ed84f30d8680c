# Reviews

## 2027-01-09, after edges were added
One small bug, in a refusal's message. No panic, lost label, invalid file or slow case was found.

The examples start from this file:

    tiers talk.tier new ANN
    tiers talk.tier add ANN "the cat sat" --start 1 --end 2.8
    tiers talk.tier divide ANN:1 the cat sat

### Bugs
1. **A refused `add` names the wrong annotation when the siblings are unmeasured.**
   - Input: `tiers talk.tier add ANN:1 um --start 1 --end 1.001`.
   - Right answer: a refusal that names `ANN:1.1 "the"`. That word starts at the measured 1.000, so it's the one that the new word is known to overlap.
   - What it did: `refused: it would overlap ANN:1.3 "sat"`, which `show` lists from ~2.200 to 2.800. That sends the user to the wrong word. It's the same for a sound added at the start of a divided word. The exit code is 1 and the file is untouched, as they should be.

### For the owner to decide
These follow README.md or NOTES.md, but could hurt a user. Each exits with 0 and gives no warning.
1. **An import can save estimates as measured,** which SPEC.md says never happens. Export the file, and then do any of these. Each imports "cat" with a measured start, where it had ~1.600. Should they be refused, or at least reported?
   - Rename the four interval tiers from `ANN - …` to `ANNA - …`, and overlook `ANN - unmeasured`. Every estimate becomes measured, and the only sign is an extra speaker ANN with counts of 0.
   - Import with `--skip "ANN - unmeasured"`. Every estimate becomes measured.
   - Nudge a point by 2 ms and leave its boundary. The point is ignored, so that estimate becomes measured.
2. **`--skip` leaves out every tier of that name.** A grid with two tiers named `ANN - words` is refused, with the advice to rename one "or leave it out with --skip". Doing the second imports neither, so ANN has no words.
3. **A join and a split can hand a translation to the wrong utterance.** If only the second of two utterances is translated, `join` stretches its translation over both. Splitting them again leaves it on the first.

### What was tried, on the built program
- About 240,000 random edits of two speakers, mixing edges, `none`, `--alone` and `--by`, with times from a millisecond to a second apart. None crashed, no refusal wrote anything, each edge acted as its retyped time did, and each export that succeeded imported to the same bytes. An edit prints nothing for a line that differs only in its address, so a `join` of an unlabeled word whose times are both `?` can be silent.
- Odd labels (`@`, `{`, `-1`, `-ing`, `help`, spaces), odd numbers and malformed edges.
- Grids with huge exponents, halves of a millisecond, UTF-16, labels that look like a grid's own syntax, and one grid after another. A grid cut at every byte, and a tier file cut or damaged at every byte.
- Symbolic and hard links, pipes, `export` piped into `import`, a full output, odd file names, access lists, and copies out of a private folder by way of links and `..`. An edit in place leaves another hard link with the old contents.
- Forty edits at once through a file and its link, forty imports to one name, and signals during a save. A signal during an edit in place leaves a hidden temporary file, as private as the original, until the next edit.
- 900,000 sounds in one utterance, 300,000 unmeasured words, and 5,000 speakers. Each command took under a second.

Everything ran as root, so permissions were read from the files and not tried as another user. Praat itself wasn't at hand.
