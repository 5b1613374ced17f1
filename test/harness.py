"""How the scripts here and in slow/ start the built program and call it. With no #! line, it isn't run as a test."""
import http.client
import json
import math
import os
import subprocess
import threading
import time
from concurrent.futures import ThreadPoolExecutor
from contextlib import contextmanager

PROGRAM = os.environ["PROGRAM"]
ADDRESS = ("127.0.0.1", int(os.environ["PORT"]))
REPORTER = "rita-0123456789abcdef0123"
MAX_FILE = 32 << 20
FORM_TYPE = "multipart/form-data; boundary=boundary"
NO_ROUNDS = {"RELEASE_EVERY": "36500d", "LONG_WAIT": "36500d", "KEEP_UNUSED": "36500d"}
QUICK_ROUNDS = {"RELEASE_EVERY": "1s"}

# Each thread keeps its connection, since one for each call would use up the machine's ports.
kept = threading.local()

# The server closes a connection that's idle for long, so one isn't used again after a wait.
MAX_IDLE_SECONDS = 10


def environment(settings):
    return {**os.environ, "REPORTER_TOKENS": f"rita:{REPORTER}", **settings}


@contextmanager
def server(settings, log=None):
    with subprocess.Popen([PROGRAM], env=environment(settings), stdout=subprocess.PIPE, stderr=log) as process:
        try:
            assert process.stdout.readline().startswith(b"ready")
            yield
        finally:
            kept.connection = None
            process.terminate()


def call(method, path, token=None, body=None, content_type="application/json"):
    if not getattr(kept, "connection", None) or time.monotonic() - kept.last_used > MAX_IDLE_SECONDS:
        kept.connection = http.client.HTTPConnection(*ADDRESS, timeout=150)
    kept.last_used = time.monotonic()
    headers = {"content-type": content_type, **({"authorization": f"Bearer {token}"} if token else {})}
    kept.connection.request(method, path, body, headers)
    response = kept.connection.getresponse()
    response.body = response.read()
    return response


def expect(status, response):
    assert response.status == status, (response.status, response.body[:300])
    return json.loads(response.body)


def new_token():
    return expect(201, call("POST", "/tokens"))["token"]


def form(contents, words):
    start = b"--boundary\r\ncontent-disposition: form-data; name="
    parts = [start + b'"word"\r\n\r\n' + word.encode() for word in words]
    parts += [start + b'"file"; filename="secret.txt"\r\n\r\n' + contents, b"--boundary--\r\n"]
    return b"\r\n".join(parts)


def upload(token, contents, words=()):
    return call("POST", "/submissions", token, form(contents, words), FORM_TYPE)


def confirm(token, receipt):
    path = f"/submissions/{receipt['submission']['id']}/confirm"
    return call("POST", path, token, b'{"accepts_warnings":true}')


def timed_upload(what, token, contents, words):
    began = time.monotonic()
    receipt = expect(201, upload(token, contents, words))
    print(f"{what}: {time.monotonic() - began:.1f} s", flush=True)
    assert time.monotonic() - began < 60, "an upload has to get its reply within a minute"
    return receipt


def submit_memos(count):
    """Has the server hold this many small files, under as few tokens as it allows."""
    tokens = [new_token() for _ in range(math.ceil(count / 100))]

    def submit(n):
        token = tokens[n % len(tokens)]
        expect(200, confirm(token, expect(201, upload(token, b"memo %d" % n))))

    with ThreadPoolExecutor(32) as pool:
        list(pool.map(submit, range(count)))


def wait_for_batches(count, seconds=30):
    deadline = time.monotonic() + seconds
    while len(batches := expect(200, call("GET", "/batches", REPORTER))["batches"]) < count:
        assert time.monotonic() < deadline, "the batches weren't released"
        time.sleep(0.1)
    return batches


def headers_of(response):
    return [header for header in response.getheaders() if header[0] != "date"]
