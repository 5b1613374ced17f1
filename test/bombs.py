#!/usr/bin/env python3
"""Checks that files which unpack to a great deal stop neither other uploads nor the rounds."""
import gzip
import time
import zlib
from concurrent.futures import ThreadPoolExecutor

from largest import QUICK_ROUNDS, confirm, expect, new_token, server, timed_upload, upload, wait_for_batches

LIMITED = [{"part": [], "reason": "limit"}]


def gzip_of_a(mebibytes):
    packer = zlib.compressobj(1, wbits=31)
    return b"".join(packer.compress(b"a" * (1 << 20)) for _ in range(mebibytes)) + packer.flush()


def release_batch(count):
    for _ in range(2):
        token = new_token()
        expect(200, confirm(token, expect(201, upload(token, gzip.compress(b"memo")))))
    began = time.monotonic()
    wait_for_batches(count)
    assert time.monotonic() - began < 5, "the round was late"


with server({**QUICK_ROUNDS, "MIN_SOURCES": "2", "STET_MEMORY": "512M"}):
    receipt = timed_upload("1 GiB", new_token(), gzip_of_a(1024), ["Ann Smith"])
    assert (receipt["warnings"], receipt["inside"], receipt["unsearched"]) == ([], [], LIMITED)
    release_batch(1)

    assert timed_upload("just 64 MiB", new_token(), gzip_of_a(64), ["Ann Smith"])["unsearched"] == []

    # Together, these unpack to more than the server's memory.
    bomb = gzip_of_a(65)
    with ThreadPoolExecutor(9) as pool:
        replies = [pool.submit(upload, new_token(), bomb) for _ in range(9)]
        time.sleep(1)
        release_batch(2)
        assert all(expect(201, reply.result())["unsearched"] == LIMITED for reply in replies)
