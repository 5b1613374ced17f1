#!/usr/bin/env python3
"""Fills the least memory that the server accepts, and checks that it releases and recovers.

It takes eight minutes or more, so the gate doesn't run it. After `stet build`, run
    PROGRAM=$PWD/tmp/main PORT=8099 slow/full_memory.py
"""
import os
import pathlib
import sys
import tempfile
import time
from concurrent.futures import ThreadPoolExecutor

sys.path.insert(0, str(pathlib.Path(__file__).resolve().parents[1] / "test"))
from harness import (
    MAX_FILE, call, confirm, expect, headers_of, new_token, server, submit_memos, upload, wait_for_batches,
)

LEAST_MEMORY = "512M"
LARGEST_BATCH = 19_999


def flood(drafts_per_token, deadline):
    refusals = 0
    while refusals < 20 and time.time() < deadline:
        reply = call("POST", "/tokens")
        if reply.status == 201:
            token = expect(201, reply)["token"]
            for _ in range(drafts_per_token):
                if (reply := upload(token, b"x")).status != 201:
                    break
        if reply.status != 201:
            expect(507, reply)
            refusals += 1
            time.sleep(0.05)


def fill(deadline):
    """Returns whether the server was full before the deadline."""
    for held in range(0, LARGEST_BATCH, 1_000):
        if time.time() < deadline:
            submit_memos(min(LARGEST_BATCH - held, 1_000))
    with ThreadPoolExecutor(32) as pool:
        list(pool.map(lambda drafts_per_token: flood(drafts_per_token, deadline), [0] * 4 + [100] * 28))

    first = call("POST", "/tokens")
    for _ in range(7):
        expect(200, call("GET", "/terms"))
    second = call("POST", "/tokens")
    if time.time() >= deadline:
        return False
    assert expect(507, first) == expect(507, second) and headers_of(first) == headers_of(second)
    return True


def sleep_until(moment):
    time.sleep(max(moment - time.time(), 0))


def count_files():
    return len(os.listdir("data/blobs"))


def wait_for_deletions():
    """How long they take depends on the disk, so this only fails if they stop."""
    fewest, last_progress = count_files(), time.monotonic()
    while fewest > LARGEST_BATCH + 10:
        assert time.monotonic() - last_progress < 60, f"the deletions stopped with {fewest} files left"
        time.sleep(1)
        if (count := count_files()) < fewest:
            fewest, last_progress = count, time.monotonic()


def expect_recovery(first_round, period):
    print(f"full with {count_files()} files, {first_round - time.time():.0f} s before the round", flush=True)
    sleep_until(first_round)

    # The next round expires the flood, so the batch has to be out before that.
    batches = wait_for_batches(1, seconds=period - 10)
    assert [batch["document_count"] for batch in batches] == [LARGEST_BATCH]

    sleep_until(first_round + period)
    wait_for_deletions()
    print(f"the drafts' files were gone {time.time() - first_round - period:.0f} s into the next")
    token = new_token()
    expect(200, confirm(token, expect(201, upload(token, os.urandom(MAX_FILE)))))


def run_with_period_near(seconds):
    """Returns False if that's too little time for this machine to fill the server before its first round."""
    # Rounds are at multiples of the period, so this picks one whose next round is far off.
    now = time.time()
    period = max(range(seconds, seconds * 5 // 4), key=lambda each: -now % each)
    first_round = (now // period + 1) * period
    settings = {"STET_MEMORY": LEAST_MEMORY, "RELEASE_EVERY": f"{period}s", "KEEP_UNUSED": f"{period}s"}
    with tempfile.TemporaryDirectory() as folder:
        os.chdir(folder)
        with server(settings):
            if not fill(deadline=first_round):
                return False
            expect_recovery(first_round, period)
    return True


seconds = 160
while not run_with_period_near(seconds):
    print(f"{seconds} s was too short a period to fill it in, so this starts again with twice that", flush=True)
    seconds *= 2
