# The file format

A *number* is an unsigned LEB128 varint: seven bits in each byte, lowest first, with the top bit set in all but the last byte. A *text* is a number that gives its size in bytes, and then that much UTF-8. A *list* is a number that gives a count, and then that many items.

| Part | Its bytes |
|-|-|
| File | `TIER`, the version byte 1, a list of tracks, and the CRC-32 (as in gzip) of all the bytes before it, in 4 bytes, highest first |
| Track | The speaker's code as a text, a list of boundaries, and four lists of annotations: utterances, words, sounds and translations |
| Boundary | The byte 0 if it has only an order. Or the byte 1, and its measured time in milliseconds, in 4 bytes, highest first |
| Annotation | Two numbers, which are the positions of its start and its end in the track's boundaries, from 0. Then its label as a text, which may be empty |

There's no place for an estimate. Estimates are worked out afresh whenever they're shown.

A file is refused unless all of these hold:

- No two tracks have the same code. A code isn't empty, and has only letters, digits, `_` and `-`.
- A track's boundaries are listed in the order that they're heard, so each measured time is later than those before it. Annotations that touch share one boundary.
- Each boundary is the start or the end of some annotation.
- Each annotation ends after it starts, and no later than the next one in its list starts.
- Each word lies within an utterance, and each sound within a word. That's its parent.
- Each translation has the same start and end as an utterance.
