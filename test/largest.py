#!/usr/bin/env python3
"""Runs the largest upload and a flood through the built program."""
import os
import pathlib

from harness import (
    MAX_FILE, NO_ROUNDS, QUICK_ROUNDS, REPORTER, call, confirm, expect, headers_of, new_token, server, submit_memos,
    timed_upload, upload, wait_for_batches,
)


def send_largest_files():
    token = new_token()
    expect(413, upload(token, bytes(MAX_FILE + 1)))

    # Each of these words has many spellings, and nearly matches at every offset.
    near_misses = [f"{'a' * 90}éßi{n:02}{'a' * 103}" for n in range(50)]
    assert timed_upload("near misses", token, b"a" * MAX_FILE, near_misses)["warnings"] == []

    receipt = timed_upload("hits everywhere", token, b"a" * MAX_FILE, ["a" * n for n in range(151, 201)])
    assert [(w["offsets"], w["has_more"]) for w in receipt["warnings"]] == [(list(range(1000)), True)] * 50

    contents = os.urandom(MAX_FILE - 11) + b"ANNABEL 49."
    receipt = timed_upload("random bytes", token, contents, [f"Annabel {n}." for n in range(50)])
    assert receipt["warnings"] == [{"word": "Annabel 49.", "offsets": [MAX_FILE - 11], "has_more": False}]
    expect(200, confirm(token, receipt))
    return contents


with server(NO_ROUNDS):
    largest = send_largest_files()
    submit_memos(20_000)

with server(QUICK_ROUNDS):
    batches = wait_for_batches(2)
    assert sorted(batch["document_count"] for batch in batches) == [10_000, 10_001]
    [path] = [
        f"/batches/{batch['id']}/{document['name']}"
        for batch in batches
        for document in expect(200, call("GET", f"/batches/{batch['id']}", REPORTER))["documents"]
        if document["size"] == MAX_FILE
    ]
    first = call("GET", path, REPORTER)
    assert first.body == largest

    # A file's time on disk is when it arrived, so no header may depend on it, even through a hash.
    large_files = [f for f in pathlib.Path("data/blobs").iterdir() if f.stat().st_size >= MAX_FILE]
    assert len(large_files) == 3
    for file in large_files:
        os.utime(file, (1e9, 1e9))
    assert headers_of(call("GET", path, REPORTER)) == headers_of(first)
    assert first.getheader("last-modified") is None
