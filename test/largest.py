#!/usr/bin/env python3
"""Runs the largest upload and a flood through the built program."""
import http.client
import json
import os
import pathlib
import subprocess
import threading
import time
from concurrent.futures import ThreadPoolExecutor
from contextlib import contextmanager

REPORTER = "rita-0123456789abcdef0123"
MAX_FILE = 32 << 20
FORM_TYPE = "multipart/form-data; boundary=boundary"
NO_ROUNDS = {"RELEASE_EVERY": "36500d", "LONG_WAIT": "36500d", "KEEP_UNUSED": "36500d"}
QUICK_ROUNDS = {"RELEASE_EVERY": "1s"}

# Each thread keeps its connection, since one for each call would use up the machine's ports.
kept = threading.local()


def environment(settings):
    return {**os.environ, "REPORTER_TOKENS": f"rita:{REPORTER}", **settings}


@contextmanager
def server(settings):
    with subprocess.Popen([os.environ["PROGRAM"]], env=environment(settings), stdout=subprocess.PIPE) as process:
        try:
            assert process.stdout.readline().startswith(b"ready")
            yield
        finally:
            kept.connection = None
            process.terminate()


def call(method, path, token=None, body=None, content_type="application/json"):
    if not getattr(kept, "connection", None):
        kept.connection = http.client.HTTPConnection("127.0.0.1", int(os.environ["PORT"]), timeout=150)
    headers = {"content-type": content_type, **({"authorization": f"Bearer {token}"} if token else {})}
    kept.connection.request(method, path, body, headers)
    response = kept.connection.getresponse()
    response.body = response.read()
    return response


def expect(status, response):
    assert response.status == status, (response.status, response.body[:300])
    return json.loads(response.body)


def new_token():
    return expect(201, call("POST", "/tokens"))["token"]


def form(contents, words):
    start = b"--boundary\r\ncontent-disposition: form-data; name="
    parts = [start + b'"word"\r\n\r\n' + word.encode() for word in words]
    parts += [start + b'"file"; filename="secret.txt"\r\n\r\n' + contents, b"--boundary--\r\n"]
    return b"\r\n".join(parts)


def upload(token, contents, words=()):
    return call("POST", "/submissions", token, form(contents, words), FORM_TYPE)


def confirm(token, receipt):
    path = f"/submissions/{receipt['submission']['id']}/confirm"
    return call("POST", path, token, b'{"accepts_warnings":true}')


def timed_upload(what, token, contents, words):
    began = time.monotonic()
    receipt = expect(201, upload(token, contents, words))
    print(f"{what}: {time.monotonic() - began:.1f} s", flush=True)
    assert time.monotonic() - began < 60, "an upload has to get its reply within a minute"
    return receipt


def send_largest_files():
    token = new_token()
    expect(413, upload(token, bytes(MAX_FILE + 1)))

    # Each of these words has many spellings, and nearly matches at every offset.
    near_misses = [f"{'a' * 90}éßi{n:02}{'a' * 103}" for n in range(50)]
    assert timed_upload("near misses", token, b"a" * MAX_FILE, near_misses)["warnings"] == []

    receipt = timed_upload("hits everywhere", token, b"a" * MAX_FILE, ["a" * n for n in range(151, 201)])
    assert [(w["offsets"], w["has_more"]) for w in receipt["warnings"]] == [(list(range(1000)), True)] * 50

    contents = os.urandom(MAX_FILE - 11) + b"ANNABEL 49."
    receipt = timed_upload("random bytes", token, contents, [f"Annabel {n}." for n in range(50)])
    assert receipt["warnings"] == [{"word": "Annabel 49.", "offsets": [MAX_FILE - 11], "has_more": False}]
    expect(200, confirm(token, receipt))
    return contents


def submit_10_000():
    tokens = [new_token() for _ in range(100)]

    def submit(n):
        token = tokens[n % 100]
        expect(200, confirm(token, expect(201, upload(token, b"memo %d" % n))))

    with ThreadPoolExecutor(32) as pool:
        list(pool.map(submit, range(10_000)))


def wait_for_batches(count):
    deadline = time.monotonic() + 30
    while len(batches := expect(200, call("GET", "/batches", REPORTER))["batches"]) < count:
        assert time.monotonic() < deadline, "the batches weren't released"
        time.sleep(0.1)
    return batches


def headers_of(response):
    return [header for header in response.getheaders() if header[0] != "date"]


def main():
    for unsafe in [
        {"MIN_SOURCES": "1"},
        {"MIN_SOURCES": "101"},
        {"RELEASE_EVERY": "0s"},
        {"LONG_WAIT": "1h"},
        {"KEEP_UNUSED": "1h"},
        {"STET_MEMORY": "511M"},
    ]:
        assert subprocess.run([os.environ["PROGRAM"]], env=environment(unsafe), timeout=30).returncode == 2

    with server(NO_ROUNDS):
        largest = send_largest_files()
        submit_10_000()
        submit_10_000()

    with server(QUICK_ROUNDS):
        batches = wait_for_batches(2)
        assert sorted(batch["document_count"] for batch in batches) == [10_000, 10_001]
        [path] = [
            f"/batches/{batch['id']}/{document['name']}"
            for batch in batches
            for document in expect(200, call("GET", f"/batches/{batch['id']}", REPORTER))["documents"]
            if document["size"] == MAX_FILE
        ]
        first = call("GET", path, REPORTER)
        assert first.body == largest

        # A file's time on disk is when it arrived, so no header may depend on it, even through a hash.
        large_files = [f for f in pathlib.Path("data/blobs").iterdir() if f.stat().st_size >= MAX_FILE]
        assert len(large_files) == 3
        for file in large_files:
            os.utime(file, (1e9, 1e9))
        assert headers_of(call("GET", path, REPORTER)) == headers_of(first)
        assert first.getheader("last-modified") is None


if __name__ == "__main__":
    main()
