# tiers

`tiers` is a command for sociolinguists who annotate recorded interviews. You use it to mark who said what and when, to correct those boundaries, and to list each place where a sound occurs. It can start from a Praat TextGrid, such as one that a forced aligner made, and it can write one for Praat.

Each speaker has four layers of annotations, called *tiers*. Utterances contain words, words contain sounds, and a translation hangs from an utterance. The tiers share their boundaries, some of which have a measured time, while others have only an order. When you split, join or move an annotation, the other tiers follow. If they can't, or if someone's label would be lost, the edit is refused and the file stays as it was. [FORMAT.md](FORMAT.md) describes the file.

Build it with `stet release -o out/tiers`, and put the folder `out` on your PATH. The examples on this page follow on from one another, so run them in order, starting in an empty folder.

## A first session

This starts a file for the speakers ANN and INT, and divides an utterance into words. It then measures one word, divides that into sounds and looks one of them up. The last edit is refused, since it would leave no room for "sat".

    $ tiers talk.tier new ANN INT
    $ tiers talk.tier add ANN "the cat sat" --start 1 --end 2.8
    ANN:1	utterance	1.000	2.800	the cat sat
    $ tiers talk.tier divide ANN:1 the cat sat
    ANN:1.1	word	1.000	~1.600	the
    ANN:1.2	word	~1.600	~2.200	cat
    ANN:1.3	word	~2.200	2.800	sat
    $ tiers talk.tier move ANN:1.2 --start 1.3 --end 1.9
    ANN:1.1	word	1.000	1.300	the
    ANN:1.2	word	1.300	1.900	cat
    ANN:1.3	word	1.900	2.800	sat
    $ tiers talk.tier divide ANN:1.2 k æ t
    ANN:1.2.1	sound	1.300	~1.500	k
    ANN:1.2.2	sound	~1.500	~1.700	æ
    ANN:1.2.3	sound	~1.700	1.900	t
    $ tiers talk.tier find æ
    ANN	cat	~1.500	~1.700	ANN:1.2.2
    $ tiers talk.tier move ANN:1 --end 1.9
    tiers: refused: it would discard ANN:1.3 "sat"

`ANN:1.2.3` is an *address*: the third sound of the second word of ANN's first utterance. `ANN:1.t` is that utterance's translation. Addresses count from the left, so an edit can change those after it.

Times are in seconds, to the millisecond. `~` marks an estimate, which is never saved as a measurement, and `?` marks a boundary with no measured time on one side to estimate from.

An edit prints the annotations from the first whose line it changed to the last, with tabs between the columns. It doesn't count a line as changed if only its address changed, so use `show` to see the new addresses.

## Commands

Each command follows `tiers FILE`, and has its own `--help`.

| Command | What it does |
|-|-|
| `new [CODE...]` | Starts a file with these speakers. |
| `import GRID [--speaker CODE] [--skip NAME]... [--pause SECONDS]` | Starts a file from a [Praat TextGrid](#praat-textgrids), and lists each speaker's code and counts of utterances, words, sounds and translations. |
| `export [--out GRID]` | Prints the interview as a TextGrid, or writes that to a new file. |
| `speaker CODE` | Adds a speaker. |
| `show [ADDRESS]` | Lists everything, or one speaker or annotation. |
| `find SOUND` | Lists a sound's occurrences: speaker, word, start, end and address. |
| `add PARENT LABEL --start T --end T` | Adds an utterance to a speaker, a word to an utterance or a sound to a word. |
| `divide PARENT LABEL...` | Fills an empty utterance with words, or word with sounds, that have only an order. |
| `translate UTTERANCE TEXT` | Gives an utterance its translation. |
| `label ADDRESS TEXT [--was OLD]` | Sets a label. To replace one, spell it out with `--was`. `""` clears it. |
| `remove ADDRESS` | Removes an annotation and all that depends on it, if none of them has a label. |
| `split ADDRESS [--at T \| --before N] [--tail TEXT]` | Splits at a time, at the start of the Nth word or sound, or with neither, at a new boundary that has only an order. The first half keeps the translation and the label, apart from the end of it that you give as `--tail`. |
| `join ADDRESS` | Joins an annotation to the next one in its parent, along with their labels and translations. |
| `move ADDRESS [--start T] [--end T] [--alone]` | Moves or measures a boundary, or with `none` for T, leaves it only its order. Whatever shares the boundary follows. With `--alone`, a neighbor or a parent stays where it is. |
| `move ADDRESS --by SECONDS [--alone]` | Shifts every measured time in an annotation. |

A join and a split don't always undo each other. After both, the whole translation is on the first half, even if it was the second's.

### Times and edges

T is a time in seconds, or an *edge*: an annotation's address followed by `.start` or `.end`, such as `INT:2.end`, `ANN:3.2.1.start` or `ANN:3.t.end`. This adds a question and an answer, and then starts the answer just as the question ends:

    $ tiers talk.tier add INT "how many" --start 3 --end 4.2
    INT:1	utterance	3.000	4.200	how many
    $ tiers talk.tier add ANN "two cats" --start 4.5 --end 5.4
    ANN:2	utterance	4.500	5.400	two cats
    $ tiers talk.tier move ANN:2 --start INT:1.end
    ANN:2	utterance	4.200	5.400	two cats

An edge may be any speaker's, or the edited annotation's own. It stands for the time that `show` lists for it before the edit, and the edit goes as if you'd typed that. It makes no link, so if the question's end moves later, the answer stays. An edge that's shown with `~` or `?` is refused by name, since an estimate is never saved as a measurement. Measure it first with `move`. `--by` and `--pause` take only numbers.

If an `add` is refused for an overlap, it names the first sibling that the measured times show it to overlap. If they single out none, it names the first and the last that it could overlap.

Times run from 0 to 4294967.295. An edit is refused if it would leave an annotation no length at either limit, such as from `?` to 0.000. A file that already has one still opens, and moving that edge mends it.

### Labels and copies

`--was` and `--tail` match as `find` does: it doesn't matter whether an accent is a separate character, but case does, and so does a missing or different accent. A split's halves keep the characters that were saved, and a new label is saved just as it's typed.

An edit replaces FILE, unless `--out NEW_FILE` names a file that doesn't exist yet. Put `--` before a label that starts with a dash. Options can't follow it, so `--out` goes before `--`:

    $ tiers talk.tier divide ANN:2 --out copy.tier -- two cat -s
    ANN:2.1	word	4.200	~4.600	two
    ANN:2.2	word	~4.600	~5.000	cat
    ANN:2.3	word	~5.000	5.400	-s

In `divide`, an `--out` or `--out=…` after `--` is a bad command line, and nothing is written.

An edit in place keeps the file's permissions. If everyone may read FILE, a copy has the permissions of any new file. Otherwise it has mode 0600 from the start, as it does when it leaves a private folder that FILE is in. A file that `import` or `export --out` makes is as private as a copy of its source would be. That can't protect a file on a disk that ignores modes, such as a FAT memory stick.

### Exit codes

The command exits with 1 if an edit, an import or an export is refused or an address isn't found, 2 for a bad command line, and 3 if a file can't be read or written, is damaged or malformed, or is to be made but already exists. It also exits with 3 if an edit or an import was saved but its lines couldn't be printed, and the message then says so.

## Praat TextGrids

To work on an interview in Praat, export it, correct the grid there, save it as a text file, and import it under a new name. If you change nothing, you get exactly the same interview.

    $ tiers talk.tier export --out talk.TextGrid
    $ tiers corrected.tier import talk.TextGrid
    ANN	2	3	3	0
    INT	1	0	0	0

The import lists how many utterances, words, sounds and translations each speaker has. A grid from an aligner is imported in the same way.

### Exporting

An export gives each speaker five tiers, such as `ANN - utterances`, `ANN - words`, `ANN - sounds`, `ANN - translations` and `ANN - unmeasured`. An unmeasured boundary goes at its estimate, with a point marked `~` on the last of those. **After you measure such a boundary in Praat, delete its point.** An import gives a boundary only an order if one of its speaker's points is at the same millisecond, and takes every other as measured. So to move one without measuring it, move its point too. **A boundary that has lost its point counts as measured,** whether the point was deleted or nudged, since the grid can't show that it wasn't.

An export ends at the last annotation, and not at the recording's end, which the file doesn't hold.

An export is refused, with the annotations' addresses, if a boundary has no estimate, two of a speaker's boundaries would get the same time, or a label is `<none>` or has control characters. So is an interview with no annotations.

### Importing

An import reads Praat's long and short text forms, with LF or CRLF, in UTF-8 or, after a byte order mark, UTF-16.

- A tier is named `CODE - KIND`, or just `KIND` for the `--speaker`. An interval tier's KIND is utterance, word, sound, phone or translation, with or without an s, and a point tier's is unmeasured. KIND's case doesn't matter. Any other tier is refused, as is a speaker's second of one kind, unless `--skip` gives its exact name. `--skip` leaves out every tier of that name, so to keep one of two that have the same name, rename the other first.
- A speaker's points go with their interval tiers. If a `CODE - unmeasured` tier has any points, it's refused when none of that speaker's interval tiers is imported, as after a change of code, and skipping it is refused when any of them is. To leave out a speaker, skip all of their tiers.
- Times are first rounded to the millisecond, halves up.
- An empty text is a pause, `<none>` is an annotation with no label, and any other text is kept exactly. So a pause that has a text, such as an aligner's `sp`, is imported as a word, and doesn't end an utterance.
- A point at none of its speaker's boundaries is ignored. The import succeeds, but standard error gives the tier and time of up to 50 such points, and counts the rest. A point with a mark other than `~` or nothing is refused.
- A speaker with words but no utterances gets an unlabeled one for each run of words. A gap of at least `--pause`, 0.3 seconds by default, starts the next.
- Nothing is clipped or dropped to fit. It refuses a word or sound that isn't inside one parent, a translation without an utterance's exact span, an overlap, an annotation with no length, a time that a file can't hold and a label with control characters. It gives the tier, start and label of up to 50, and counts the rest.

## What's proved

The compiler proves these for every file that's accepted, and for every edit or import that succeeds.

- **The tiers stay valid.** Each word is inside an utterance, each sound is inside a word, and each translation has the span of an utterance. Annotations on a tier don't overlap, each ends at a later boundary than it starts, measured times agree with their order, and each boundary belongs to an annotation. A file that breaks one of those rules is never accepted.
- **Each label stays with its annotation.** A new label goes on the annotation that it was given for. A split divides the label between its halves, and drops only spaces at the cut. A join has both labels in order. The only label that's ever lost is the one that `--was` spells out, however its accents were typed.
- **Each measured time stays with its annotation,** unless the edit changes that edge. A move gives the edges that it names just the times asked for, and `--by` shifts just the measured times from the annotation's start to its end. Whatever shares those boundaries follows, or with `--alone`, only the annotation's own dependents do.
- **No edit saves an estimate as a measurement.** The only new times are those that the edit gives or shifts, and a named edge gives exactly its measured time. An unmeasured edge that the edit doesn't move stays unmeasured, unless it's caught between a new time and an equal one that was already measured. Working out estimates never changes a measured time, or counts an estimate as one.
- **Nothing else comes or goes.** Each tier keeps its annotations in order, apart from those that the edit adds, removes, splits or joins. A split may also cut one unlabeled word and one unlabeled sound. A move changes no annotation's parent. Only the named speaker's tiers change, even if the edit names another's edges.
- **`remove` and `label` are refused when a label is at stake.** `remove` is refused just when a label would be lost, and finds each such label. `label` is refused, with the old label, whenever it would replace one that `--was` doesn't spell out, and never when `--was` does.
- **A refused `add` only says that it would overlap an annotation when it must,** whatever times the unmeasured boundaries really have, to the microsecond.
- **An interview's bytes are accepted again, and read back exactly the same.** No two speakers in it have the same code.
- **An import keeps every label** of every tier that wasn't skipped, with its speaker and tier. Each edge has the grid's time, unless its speaker has a point there, and then it has only an order. A speaker's points are never left out while their interval tiers are imported, or imported while those are left out.

Four more rules are checked on every call, so the command stops rather than break them. No edit squeezes an annotation against 0 or the latest time, if none was squeezed before. A split's second half gets what `--tail` spells. An imported interview's tiers are valid. Importing what was exported gives exactly the same interview.

## What's only tested

Everything else is only tested. The tests compare random edits and grids with slow, plain models, and run the command on examples and on a simulated disk that fails.

- **Reading the command line** is tested, including `--out`, labels that start with a dash, and finding the annotation that an address or an edge names. Commands that name edges are compared with the same commands with the times retyped from `show`.
- **Whether a command is refused** is tested, apart from what's proved above for `remove` and `label`. An edit, an import or an export is refused only when it has to be, and an edit always is when an estimate would have to decide. `--tail` finds the ending that it spells, however either has its accents. It's also only tested that the program doesn't crash.
- **What's printed** is tested. That covers the lines of `show`, `find` and each edit, the estimates' values and their `~`, and the wording of a refusal. A refusal names just the labels or annotations at fault, up to 50. For a split that's the outermost one that it would cut through, and for an `add` it's the first sibling that it must overlap, or else the first and last that it could.
- **Which unmeasured edges share a boundary** after an edit is tested. So where edges are unmeasured, it's only tested that each word and sound keeps the same parent through an edit other than a move.
- **Editing a file that already has a squeezed annotation** is tested to squeeze no other.
- **TextGrids' text** is tested, including its forms, encodings and layout, rounding its times and understanding its tiers' names.
- **The rest of an import** is tested. It adds nothing but the utterances for runs of words, and each point of an imported speaker is used, reported or refused. Annotations with unmeasured edges keep their order and their parents, and a repeated label is kept each time.
- **Saving** is tested. The edited interview is what's written, a refusal leaves the file alone, edits made at the same time are all kept, and a file whose checksum is wrong is refused. A crash, a power cut or a failing disk leaves the old file or the new one, and an import or an export makes a whole file or none.
- **Who can read a copy, an import or an export** is tested, even while it's being written, for the modes and POSIX access lists of the original and its folders. Other kinds of access list, such as those of macOS and NFS 4, aren't looked at.
- **Large interviews** are tested. On a million sounds, an edit takes under a second and up to about 400 MB, or 650 MB to refuse a move that passes over nearly all of them. An import or an export takes about 2 seconds and 800 MB, or twice that memory from UTF-16. An interview of 78,000 annotations goes either way in about 0.1 seconds.
