# Notes

## Open questions about the spec
- **What is the binary format?** The spec gives no layout and no sample, so this project invents one. Files from any other program can't be read.
- **Is the boundary table shared between speakers?** Here each speaker's four tiers share one table. People talk over each other, so one table for everyone would have to put one speaker's unmeasured boundary before or after another's, which nobody knows.
- **May a label ever be corrected?** Read strictly, correcting a typo discards a label. Here it's refused unless the command spells out the label that it replaces. There's no other way to lose one.

## Rules that must always hold
1. A sound stays inside its word, a word stays inside its utterance, and a translation stays with its utterance.
2. Two annotations on one tier never overlap, and each ends after it starts.
3. An estimated time is never saved as a measured one.
4. Nobody's label is discarded. An edit that would discard one is refused, with the label named.
5. An edit that's refused or interrupted leaves the file as it was, and two edits at once don't undo each other.
6. What's saved reads back the same, and a damaged file is refused rather than edited.
