#!/usr/bin/env python3
"""Runs each command on a million sounds, far more than an interview has.

The file is written here from FORMAT.md alone, so this checks that page too.
"""
import os
import signal
import subprocess
import time
import zlib

UTTERANCES = 25_000  # Each has ten words of four sounds, and only its words' starts are measured.


def number(n):
    out = bytearray()
    while n >= 128:
        out.append(n & 127 | 128)
        n >>= 7
    return bytes(out) + bytes([n])


def text(s):
    return number(len(s.encode())) + s.encode()


def listed(items):
    return number(len(items)) + b"".join(items)


def boundary(millis):
    return b"\0" if millis is None else b"\1" + millis.to_bytes(4, "big")


def annotation(start, end, label):
    return number(start) + number(end) + text(label)


def interview(count=UTTERANCES):
    table, utterances, words, sounds, translations = [], [], [], [], []
    for u in range(count):
        first = len(table)
        utterances.append(annotation(first, first + 40, "cats and more cats"))
        translations.append(annotation(first, first + 40, "des chats"))
        for w in range(10):
            words.append(annotation(len(table), len(table) + 4, "cats"))
            for s, sound in enumerate("kæts"):
                sounds.append(annotation(len(table), len(table) + 1, sound))
                table.append(boundary(u * 5000 + w * 400 if s == 0 else None))
        table.append(boundary(u * 5000 + 4000))
    track = text("ANN") + b"".join(map(listed, [table, utterances, words, sounds, translations]))
    body = b"TIER\1" + listed([track])
    return body + zlib.crc32(body).to_bytes(4, "big")


def tiers(*arguments, code=0, piped="", warns=False):
    began = time.monotonic()
    command = [os.environ["PROGRAM"], "large.tier", *arguments]
    run = subprocess.run(command, input=piped.encode(), capture_output=True)
    print(f"{time.monotonic() - began:.2f} s: {' '.join(arguments[:6])[:80]}")
    assert run.returncode == code, (arguments[:6], run.returncode, run.stderr)
    return (run.stderr if code or warns else run.stdout).decode()


original = interview()
with open("large.tier", "wb") as file:
    file.write(original)

assert tiers("show").count("\n") == 1 + UTTERANCES * 52
found = tiers("find", "æ").splitlines()
assert len(found) == UTTERANCES * 10
assert found[-1] == "ANN\tcats\t~124998.700\t~124998.800\tANN:25000.10.2"

# A mistyped time passes over nearly everything, and the refusal still fits on a screen.
refusal = tiers("move", "ANN:1", "--end", "999999", code=1)
assert 'discard ANN:2 "cats and more cats"' in refusal and refusal.endswith(" 1299898 more\n")

# So does one that squeezes everything against time 0, or that overlaps every utterance.
tiers("move", "ANN:1", "--start", "none")
refusal = tiers("move", "ANN:25000", "--end", "0", code=1)
assert 'discard ANN:1 "cats and more cats"' in refusal and refusal.endswith(" 1299950 more\n")
tiers("move", "ANN:1", "--start", "0")
assert "would overlap ANN:2 " in tiers("add", "ANN", "", "--start", "4", "--end", "999999", code=1)

# Each edit is undone by another, so the file ends as it began.
tiers("split", "ANN:1", "--before", "5", "--tail", "more cats")
tiers("join", "ANN:1")
tiers("move", "ANN:2", "--by", "0.5", "--alone")
tiers("move", "ANN:2", "--by", "-0.5")
tiers("add", "ANN", "um", "--start", "4.2", "--end", "4.8")
tiers("translate", "ANN:2", "")
tiers("divide", "ANN:2", *[""] * 20_000)
refusal = tiers("add", "ANN:2", "", "--start", "4.3", "--end", "4.4", code=1)
assert refusal.endswith(" from ANN:2.1 (no label) to ANN:2.20000 (no label)\n")

# A label about as long as an argument can be, saved with separate accents and typed without.
tiers("label", "ANN:2", "e\u0301" * 40_000, "--was", "um")
tiers("split", "ANN:2", "--before", "2", "--tail", "\u00e9" * 39_999)
tiers("label", "ANN:3", "", "--was", "\u00e9" * 39_999)
tiers("join", "ANN:2")
tiers("label", "ANN:2", "", "--was", "\u00e9")
tiers("remove", "ANN:2")
with open("large.tier", "rb") as file:
    assert file.read() == original

# Edges are found as far into the interview as they can be.
added = tiers("add", "ANN", "", "--start", "ANN:24999.t.end", "--end", "ANN:25000.1.1.start")
assert added == "ANN:25000\tutterance\t124994.000\t124995.000\t\n"
tiers("move", "ANN:25000", "--start", "124994.5", "--alone")
tiers("move", "ANN:25000", "--start", "ANN:24999.10.4.end", "--end", "ANN:25001.start")
tiers("remove", "ANN:25000")
tiers("split", "ANN:25000", "--at", "ANN:25000.10.start")
tiers("join", "ANN:25000")
assert "ANN:25000.10.2.end" in tiers("split", "ANN:25000.10", "--at", "ANN:25000.10.2.end", code=1)
with open("large.tier", "rb") as file:
    assert file.read() == original

os.chmod("large.tier", 0o600)
tiers("join", "ANN:1", "--out", "copy.tier")
assert os.stat("copy.tier").st_mode & 0o777 == 0o600


# Its TextGrid takes 220 MB, so that goes through pipes. With no words, every sound is refused.
grid = tiers("export")
os.remove("large.tier")
refusal = tiers("import", "/dev/stdin", "--skip", "ANN - words", code=1, piped=grid)
assert refusal.count("\n") == 51 and refusal.endswith(" and 999950 more\n")

# With no sounds, every point is at no boundary.
warning = tiers("import", "/dev/stdin", "--skip", "ANN - sounds", piped=grid, warns=True)
assert warning.count("\n") == 51 and warning.endswith(" and 749950 more\n")
os.remove("large.tier")
assert tiers("import", "/dev/stdin", piped=grid) == "ANN\t25000\t250000\t1000000\t25000\n"
with open("large.tier", "rb") as file:
    assert file.read() == original

# A private interview of 78,000 annotations goes there and back, as Praat on Windows might save it.
original = interview(1500)
with open("large.tier", "wb") as file:
    file.write(original)
os.chmod("large.tier", 0o600)
assert tiers("export", "--out", "large.TextGrid") == ""
with open("large.TextGrid", encoding="utf-8") as file:
    grid = file.read()
with open("large.TextGrid", "w", encoding="utf-16", newline="\r\n") as file:
    file.write(grid)
os.remove("large.tier")
tiers("import", "large.TextGrid")
assert os.stat("large.tier").st_mode & 0o777 == 0o600
with open("large.tier", "rb") as file:
    assert file.read() == original

# A signal during the save leaves nothing, not even a hidden file. If it's late, the file is whole.
for arguments, whole in [
    (["large.tier", "export", "--out", "made/file"], grid.encode()),
    (["made/file", "import", "large.TextGrid"], original),
]:
    for sent in [signal.SIGINT, signal.SIGTERM, signal.SIGHUP]:
        os.mkdir("made")
        run = subprocess.Popen([os.environ["PROGRAM"], *arguments], stdout=subprocess.DEVNULL)
        while not os.listdir("made") and run.poll() is None:
            pass
        run.send_signal(sent)
        run.wait()
        if os.path.exists("made/file"):
            with open("made/file", "rb") as file:
                assert file.read() == whole
            os.remove("made/file")
        else:
            assert run.returncode == -sent
        assert os.listdir("made") == []
        os.rmdir("made")
