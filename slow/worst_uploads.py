#!/usr/bin/env python3
"""Checks that the costliest uploads known each get their reply within a minute, in the least memory.

It takes about five minutes, so the gate doesn't run it. After `stet build`, run
    PROGRAM=$PWD/tmp/main PORT=8099 slow/worst_uploads.py
"""
import gzip
import os
import pathlib
import struct
import sys
import tempfile
from concurrent.futures import ThreadPoolExecutor

sys.path.insert(0, str(pathlib.Path(__file__).resolve().parents[1] / "test"))
from harness import MAX_FILE, NO_ROUNDS, new_token, server, timed_upload

MAX_UNPACKED = 64 << 20
MAIL = b"From: a\nContent-Type: multipart/mixed; boundary=b\n\n"
DEEP_MAIL = b"From: a\n" + b"".join(b"Content-Type: multipart/x; boundary=%d\n\n--%d\n" % (n, n) for n in range(99))


def random_of(letters, size):
    return os.urandom(size).translate(bytes(letters[n % len(letters)] for n in range(256)))


def packed(start, unit):
    return gzip.compress(start + unit * ((MAX_UNPACKED - len(start)) // len(unit)), 1)


def padded(contents, letters):
    """Fills a file with what's slowest for the search of its own bytes."""
    return contents + random_of(letters, MAX_FILE - len(contents))


def html_mail(charset, start, unit):
    """Its HTML body is another such mail, so that the two bodies fill the 64 MiB."""
    headers = b"From: a\nContent-Type: text/html; charset=%s\n\n" % charset * 2 + start
    return headers + unit * ((MAX_FILE - len(headers)) // len(unit))


def overlapping_zip_headers():
    """Thousands of headers share each long extra field, which ends in a size that's too large."""
    header = lambda n: b"PK\3\4" + bytes(14) + b"\xff" * 4 + bytes(4) + struct.pack("<HH", n * 30, 65532)
    block = b"".join(header(n) for n in range(2099, -1, -1)) + bytes(65520) + b"\1\0\x08\0" + b"\xff" * 8
    return block * 240


# These have a file searched without its layout and accents too. MARKUP also has text that Word hides.
MARKUP = b"<a>\xff<w:rt></w:rt><w:noBreakHyphen/>\n>"
UTF16_MARKS = "\n>\n>".encode("utf-16-le")
LAYOUT = MARKUP + UTF16_MARKS + b"." + UTF16_MARKS


def with_layout(contents):
    return b"".join(LAYOUT + contents[at + len(LAYOUT) : at + 400_000] for at in range(0, len(contents), 400_000))


# Each has four spellings in Latin-1, and nearly matches random text of its letters.
NEAR_MISSES = [random_of(b"ae", 190).decode() + "šée\u0301" for _ in range(50)]

# Each has the letters of a run of ß at every offset, but not its spaces.
MISSPACED = ["s" * n + " " + "s" * (190 - 2 * n) for n in range(1, 51)]

UPLOADS = [
    ("near misses", lambda: padded(gzip.compress(random_of(b"ae", MAX_UNPACKED), 1), b"ae"), NEAR_MISSES),
    ("misplaced spaces", lambda: padded(packed(b"<a>", b"\xdf"), b"\xdfs"), MISSPACED),
    ("unknown references", lambda: padded(packed(b"<\xff", b"&nb"), b"ae"), NEAR_MISSES),
    ("unclosed tags", lambda: packed(b"<\xff", b"<a x=\"<a ' "), MISSPACED),
    ("a letter in each window", lambda: packed(b"", b"a" + b" " * 500_000), MISSPACED),
    ("rare characters", lambda: packed(b"\xff\xfe<\0", b"\xd8\xd8\xdc\xdc"), MISSPACED),
    ("many headers", lambda: packed(MAIL, b"--b\n" + b"a:\n" * 300_000 + b"\n"), MISSPACED),
    ("deep multiparts", lambda: packed(DEEP_MAIL + b"\n", b"--\n"), MISSPACED),
    ("empty streams", lambda: packed(b"%PDF-", b">>stream\nendstream"), MISSPACED),
    ("ZIP marks", lambda: packed(b"", b"PK\3\4"), MISSPACED),
    ("overlapping ZIP headers", lambda: gzip.compress(overlapping_zip_headers() * 2, 1) + overlapping_zip_headers(), MISSPACED),
    ("near misses with layout", lambda: with_layout(random_of(b"ae", MAX_FILE)), NEAR_MISSES),
    ("long references", lambda: padded(packed(MARKUP, b"&ccedxx"), b"ae"), NEAR_MISSES),
    ("marks within a line", lambda: packed(b"\xff\n>a", b">"), MISSPACED),
    ("HTML that triples", lambda: html_mail(b"tis-620", b"", b"\xa1"), MISSPACED),
    ("HTML with long references", lambda: html_mail(b"koi8-r", LAYOUT, b"&ccedxx"), MISSPACED),
    ("HTML with misplaced spaces", lambda: html_mail(b"iso-8859-2", b"", b"\xdf" * 5000 + LAYOUT), MISSPACED),
    ("HTML that stays shifted", lambda: html_mail(b"utf-7", b"+", b"BBAEPQQ9"), MISSPACED),
    ("three full levels", lambda: gzip.compress(gzip.compress(gzip.compress(os.urandom(31 << 20), 0), 0), 0), []),
]

with tempfile.TemporaryDirectory() as folder:
    os.chdir(folder)
    with server({**NO_ROUNDS, "STET_MEMORY": "512M"}):
        token = new_token()
        for what, make, words in UPLOADS:
            receipt = timed_upload(what, token, make(), words)
            assert (receipt["warnings"], receipt["inside"]) == ([], [])

        # These fit together only if their text is decoded a chunk at a time.
        contents = b"From: a\nContent-Type: text/html; charset=tis-620\n\n" + b"\xa1" * (MAX_FILE - 100)
        with ThreadPoolExecutor(3) as pool:
            list(pool.map(lambda n: timed_upload(f"HTML {n} of 3 at once", token, contents, ["Ann"]), [1, 2, 3]))
