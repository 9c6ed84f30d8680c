# tiers

A command that edits the annotations of an interview. Each speaker has four tiers: utterances contain words, words contain sounds, and a translation hangs from an utterance. The tiers share a table of boundaries, some with a measured time and some with only an order. When you split, join or move an annotation, the table and the other tiers follow, or else the edit is refused and the file stays as it was. [FORMAT.md](FORMAT.md) describes the file.

Build it with `stet release -o out/tiers`, and put `out` on your PATH.

## A first session

    $ tiers talk.tier new ANN INT
    $ tiers talk.tier add ANN "the cat sat" --start 1 --end 2.8
    ANN:1	utterance	1.000	2.800	the cat sat
    $ tiers talk.tier divide ANN:1 the cat sat
    ANN:1.1	word	1.000	~1.600	the
    ANN:1.2	word	~1.600	~2.200	cat
    ANN:1.3	word	~2.200	2.800	sat
    $ tiers talk.tier move ANN:1.2 --start 1.3 --end 1.9
    ANN:1.1	word	1.000	1.300	the
    ANN:1.2	word	1.300	1.900	cat
    ANN:1.3	word	1.900	2.800	sat
    $ tiers talk.tier divide ANN:1.2 k æ t
    ANN:1.2.1	sound	1.300	~1.500	k
    ANN:1.2.2	sound	~1.500	~1.700	æ
    ANN:1.2.3	sound	~1.700	1.900	t
    $ tiers talk.tier find æ
    ANN	cat	~1.500	~1.700	ANN:1.2.2
    $ tiers talk.tier move ANN:1 --end 1.9
    tiers: refused: it would discard ANN:1.3 "sat"

`ANN:1.2.3` is an *address*: the third sound of the second word of ANN's first utterance. `ANN:1.t` is that utterance's translation. Addresses count from the left, so an edit can change those after it.

Times are in seconds, to the millisecond. `~` marks an estimate, which is only for showing, and `?` a boundary with no measured time on one side to estimate from. An edit prints the annotations that it changed, with tabs between the columns.

## Commands

Each follows `tiers FILE`, and has its own `--help`.

| Command | What it does |
|-|-|
| `new [CODE...]` | Starts a file with these speakers. |
| `speaker CODE` | Adds a speaker. |
| `show [ADDRESS]` | Lists everything, or one speaker or annotation. |
| `find SOUND` | Lists a sound's occurrences: speaker, word, start, end and address. |
| `add PARENT LABEL --start T --end T` | Adds an utterance to a speaker, a word to an utterance or a sound to a word. |
| `divide PARENT LABEL...` | Fills an empty utterance with words, or word with sounds, that have only an order. |
| `translate UTTERANCE TEXT` | Gives an utterance its translation. |
| `label ADDRESS TEXT [--was OLD]` | Sets a label. To replace one, spell it out with `--was`. `""` clears it. |
| `remove ADDRESS` | Removes an annotation and all that depends on it, if none of them has a label. |
| `split ADDRESS [--at T \| --before N] [--tail TEXT]` | Splits at a time, at the start of the Nth word or sound, or with neither, at a new boundary that has only an order. The first half keeps the translation and the label, apart from the end of it that you give as `--tail`. |
| `join ADDRESS` | Joins an annotation to the next one in its parent, along with their labels and translations. |
| `move ADDRESS [--start T] [--end T] [--alone]` | Moves or measures a boundary, or with `none` for T, leaves it only its order. Whatever shares the boundary follows. With `--alone`, a neighbor or a parent stays where it is. |
| `move ADDRESS --by SECONDS [--alone]` | Shifts every measured time in an annotation. |

An edit replaces FILE, unless `-o NEW_FILE` names a file that doesn't exist yet. Put `--` before a label that starts with a dash.

It exits with 1 if an edit is refused or an address isn't found, 2 for a bad command line, and 3 if a file can't be read or written, or is damaged.

## What's proved

For every edit that succeeds, on any file that was accepted:

- **The tiers stay valid.** Each word is inside an utterance, each sound is inside a word, and each translation has the span of an utterance. Annotations on a tier don't overlap or have zero length, measured times agree with their order, and each boundary belongs to an annotation. A file that breaks one of those rules is never accepted.
- **No estimate is saved as a measurement.** Each time that's measured afterward was measured before, was given in the edit, or is a measured time plus the `--by` offset.
- **No label is discarded.** After a move, each tier has the same labels in the same order. After a split or a join, it reads the same from start to end, apart from spaces. After any other edit it still has all its labels, apart from the one that `--was` spells out.
- **Other speakers' tiers don't change.**

It's also proved that every saved file is accepted again, and reads back exactly as it was saved.

## What's only tested

- That an edit does just what was asked, to the annotation that was named, and is refused only when it has to be. With measured times, random edits are compared with a plain model. With unmeasured boundaries there are worked examples, and random edits that mustn't break a rule or crash.
- That a refusal names the right labels, and what `show`, `find` and the estimates say.
- Reading the command line, and refusing a file whose checksum is wrong.
- That a crash, a power cut or a failing disk leaves the old file or the new one, and that edits made at the same time are all kept.
- Size. On a million sounds, an edit takes under a second and about 300 MB.
