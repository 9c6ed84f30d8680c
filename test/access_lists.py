#!/usr/bin/env python3
"""Copies interviews whose access lists (ACLs) say more than their modes do, on a real disk."""
import errno
import os
import struct
import subprocess
import sys

NO_ID = 2**32 - 1
OWNER, USER, OWN_GROUP, GROUP, MASK, OTHER = 1, 2, 4, 8, 16, 32


def tiers(*arguments):
    subprocess.run([os.environ["PROGRAM"], *arguments], check=True, stdout=subprocess.DEVNULL)


def set_list(path, usual, tag, rights):
    """Gives everyone the `usual` rights, apart from one user or group."""
    entries = {OWNER: 7, OWN_GROUP: usual, MASK: 7, OTHER: usual, tag: rights}
    packed = [
        struct.pack("<HHI", tag, rights, os.getuid() if tag in (USER, GROUP) else NO_ID)
        for tag, rights in sorted(entries.items())
    ]
    try:
        os.setxattr(path, "system.posix_acl_access", struct.pack("<I", 2) + b"".join(packed))
    except OSError as error:
        if error.errno != errno.ENOTSUP:
            raise
        print("skipped: this disk has no access lists")
        sys.exit(0)


def mode_of_copy():
    tiers("folder/talk.tier", "speaker", "BO", "--out", "copy.tier")
    mode = os.stat("copy.tier").st_mode & 0o777
    os.remove("copy.tier")
    return mode


os.umask(0o022)
os.mkdir("folder")
tiers("folder/talk.tier", "new", "ANN")
for path, needed in [("folder/talk.tier", 4), ("folder", 1)]:
    for tag in [USER, OWN_GROUP, GROUP]:
        for rights in range(8):  # The last leaves it open again.
            set_list(path, needed, tag, rights)
            mode = mode_of_copy()
            assert mode == (0o644 if rights & needed else 0o600), (path, tag, rights, oct(mode))
