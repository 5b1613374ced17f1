#!/usr/bin/env python3
"""Checks that the costliest uploads known each get their reply within a minute, in the least memory.

It takes about three minutes, so the gate doesn't run it. After `stet build`, run
    PROGRAM=$PWD/tmp/main PORT=8099 slow/worst_uploads.py
"""
import gzip
import os
import pathlib
import sys
import tempfile

sys.path.insert(0, str(pathlib.Path(__file__).resolve().parents[1] / "test"))
from largest import MAX_FILE, NO_ROUNDS, kept, new_token, server, timed_upload

MAX_UNPACKED = 64 << 20
MAIL = b"From: a\nContent-Type: multipart/mixed; boundary=b\n\n"
DEEP_MAIL = b"From: a\n" + b"".join(b"Content-Type: multipart/x; boundary=%d\n\n--%d\n" % (n, n) for n in range(99))


def random_of(letters, size):
    return os.urandom(size).translate(bytes(letters[n % len(letters)] for n in range(256)))


def packed(start, unit):
    return gzip.compress(start + unit * ((MAX_UNPACKED - len(start)) // len(unit)), 1)


def padded(contents, letters):
    """Fills a file with what's slowest for the search of its own bytes."""
    return contents + random_of(letters, MAX_FILE - len(contents))


# Each has four spellings in Latin-1, and nearly matches random text of its letters.
NEAR_MISSES = [random_of(b"ae", 190).decode() + "šée\u0301" for _ in range(50)]

# Each has the letters of a run of ß at every offset, but not its spaces.
MISSPACED = ["s" * n + " " + "s" * (190 - 2 * n) for n in range(1, 51)]

UPLOADS = [
    ("near misses", lambda: padded(gzip.compress(random_of(b"ae", MAX_UNPACKED), 1), b"ae"), NEAR_MISSES),
    ("misplaced spaces", lambda: padded(packed(b"<a>", b"\xdf"), b"\xdfs"), MISSPACED),
    ("unknown references", lambda: padded(packed(b"<\xff", b"&nb"), b"ae"), NEAR_MISSES),
    ("unclosed tags", lambda: packed(b"<\xff", b"<a x=\"<a ' "), MISSPACED),
    ("a letter in each window", lambda: packed(b"", b"a" + b" " * 500_000), MISSPACED),
    ("rare characters", lambda: packed(b"\xff\xfe<\0", b"\xd8\xd8\xdc\xdc"), MISSPACED),
    ("many headers", lambda: packed(MAIL, b"--b\n" + b"a:\n" * 300_000 + b"\n"), MISSPACED),
    ("deep multiparts", lambda: packed(DEEP_MAIL + b"\n", b"--\n"), MISSPACED),
    ("empty streams", lambda: packed(b"%PDF-", b">>stream\nendstream"), MISSPACED),
    ("ZIP marks", lambda: packed(b"", b"PK\3\4"), MISSPACED),
    ("three full levels", lambda: gzip.compress(gzip.compress(gzip.compress(os.urandom(31 << 20), 0), 0), 0), []),
]

with tempfile.TemporaryDirectory() as folder:
    os.chdir(folder)
    with server({**NO_ROUNDS, "STET_MEMORY": "512M"}):
        token = new_token()
        for what, make, words in UPLOADS:
            contents = make()
            kept.connection = None  # The server may have closed it meanwhile.
            receipt = timed_upload(what, token, contents, words)
            assert (receipt["warnings"], receipt["inside"]) == ([], [])
