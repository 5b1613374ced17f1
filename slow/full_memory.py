#!/usr/bin/env python3
"""Fills the least memory that the server accepts, and checks that it releases and recovers.

It takes about seven minutes, so the gate doesn't run it. After `stet build`, run
    PROGRAM=$PWD/tmp/main PORT=8099 slow/full_memory.py
"""
import os
import pathlib
import sys
import tempfile
import time
from concurrent.futures import ThreadPoolExecutor

sys.path.insert(0, str(pathlib.Path(__file__).resolve().parents[1] / "test"))
from harness import call, confirm, expect, headers_of, new_token, server, submit_memos, upload, wait_for_batches

LEAST_MEMORY = "512M"
LARGEST_BATCH = 19_999


def flood(drafts_per_token):
    refusals = 0
    while refusals < 20:
        reply = call("POST", "/tokens")
        if reply.status == 201:
            token = expect(201, reply)["token"]
            for _ in range(drafts_per_token):
                if (reply := upload(token, b"x")).status != 201:
                    break
        if reply.status != 201:
            expect(507, reply)
            refusals += 1
            time.sleep(0.05)


def fill_and_recover(first_round, period):
    submit_memos(LARGEST_BATCH)
    with ThreadPoolExecutor(32) as pool:
        list(pool.map(flood, [0] * 4 + [100] * 28))

    assert time.time() < first_round, "this machine is too slow to fill it in one period"
    first = call("POST", "/tokens")
    for _ in range(7):
        expect(200, call("GET", "/terms"))
    second = call("POST", "/tokens")
    assert expect(507, first) == expect(507, second) and headers_of(first) == headers_of(second)

    print(f"full with {len(os.listdir('data/blobs'))} files, {first_round - time.time():.0f} s before the round")
    time.sleep(first_round - time.time())
    assert [batch["document_count"] for batch in wait_for_batches(1)] == [LARGEST_BATCH]

    time.sleep(first_round + period - time.time())
    deadline = time.monotonic() + 60
    while len(os.listdir("data/blobs")) > LARGEST_BATCH + 10:
        assert time.monotonic() < deadline, "the drafts weren't deleted"
        time.sleep(1)
    print(f"the drafts' files were gone {time.time() - first_round - period:.0f} s into the next")
    token = new_token()
    expect(200, confirm(token, expect(201, upload(token, os.urandom(32 << 20)))))


# Rounds are at multiples of the period, so this picks one whose next round is far off.
period = max(range(160, 200), key=lambda seconds: -time.time() % seconds)
first_round = (time.time() // period + 1) * period
with tempfile.TemporaryDirectory() as folder:
    os.chdir(folder)
    with server({"STET_MEMORY": LEAST_MEMORY, "RELEASE_EVERY": f"{period}s", "KEEP_UNUSED": f"{period}s"}):
        fill_and_recover(first_round, period)
