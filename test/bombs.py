#!/usr/bin/env python3
"""Checks that files which unpack to a great deal stop neither other uploads nor the rounds."""
import gzip
import http.client
import io
import json
import time
import zipfile
import zlib
from concurrent.futures import ThreadPoolExecutor

from harness import (
    ADDRESS, FORM_TYPE, MAX_FILE, QUICK_ROUNDS, confirm, expect, form, new_token, server, timed_upload, upload,
    wait_for_batches,
)

LIMITED = [{"part": [], "reason": "limit"}]


def gzip_of_a(mebibytes):
    packer = zlib.compressobj(1, wbits=31)
    return b"".join(packer.compress(b"a" * (1 << 20)) for _ in range(mebibytes)) + packer.flush()


def release_batch(count):
    for _ in range(2):
        token = new_token()
        expect(200, confirm(token, expect(201, upload(token, gzip.compress(b"memo")))))
    began = time.monotonic()
    wait_for_batches(count)
    assert time.monotonic() - began < 5, "the round was late"


def leave_huge_replies_unread():
    archive = io.BytesIO()
    with zipfile.ZipFile(archive, "w") as writer:
        for n in range(999):
            writer.writestr(str(n), "\x01" * 200)
    words = ["\x01" * n for n in range(151, 201)]
    body = form(gzip.compress(archive.getvalue()), words)

    # Each reply has over 50 MB, so they don't all fit in the server's memory.
    replies = []
    for _ in range(12):
        connection = http.client.HTTPConnection(*ADDRESS, timeout=60)
        headers = {"content-type": FORM_TYPE, "authorization": f"Bearer {new_token()}"}
        connection.request("POST", "/submissions", body, headers)
        replies.append((connection, connection.getresponse()))
    assert [reply.status for _, reply in replies] == [201] * 12

    release_batch(3)
    parts = [["contents"]] + [["contents", str(n)] for n in range(999)]
    assert json.load(replies[0][1])["inside"] == [{"part": part, "words": words} for part in parts]
    for connection, _ in replies:
        connection.close()


def send_largest_html_mail():
    start = b"From: a\nContent-Type: text/html; charset=koi8-r\n\n"
    end = "<br>&gt; Анна<br>&gt; Смирнова".encode("koi8-r")
    mail = start + b"\x80" * (MAX_FILE - len(start) - len(end)) + end  # Each takes three bytes in UTF-8.
    receipt = timed_upload("HTML in KOI8-R", new_token(), mail, ["Анна Смирнова"])
    assert (receipt["inside"], receipt["unsearched"]) == ([{"part": ["part-1"], "words": ["Анна Смирнова"]}], [])


with server({**QUICK_ROUNDS, "MIN_SOURCES": "2", "STET_MEMORY": "512M"}):
    receipt = timed_upload("1 GiB", new_token(), gzip_of_a(1024), ["Ann Smith"])
    assert (receipt["warnings"], receipt["inside"], receipt["unsearched"]) == ([], [], LIMITED)
    release_batch(1)

    assert timed_upload("just 64 MiB", new_token(), gzip_of_a(64), ["Ann Smith"])["unsearched"] == []

    send_largest_html_mail()

    # Together, these unpack to more than the server's memory.
    bomb = gzip_of_a(65)
    with ThreadPoolExecutor(9) as pool:
        replies = [pool.submit(upload, new_token(), bomb) for _ in range(9)]
        time.sleep(1)
        release_batch(2)
        assert all(expect(201, reply.result())["unsearched"] == LIMITED for reply in replies)

    leave_huge_replies_unread()
