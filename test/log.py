#!/usr/bin/env python3
"""Checks that the log doesn't say when anyone called. A scene can't, as its log shows no times."""
import os
import re
import socket
import subprocess
import time

REPORTER = "rita-0123456789abcdef0123"


def send(head, body="", waits=True):
    with socket.create_connection(("127.0.0.1", int(os.environ["PORT"])), timeout=30) as connection:
        connection.sendall(f"{head}\r\nhost: 127.0.0.1\r\nconnection: close\r\n\r\n{body}".encode())
        if waits:
            return connection.makefile().read()
        time.sleep(0.5)


environment = {**os.environ, "REPORTER_TOKENS": f"rita:{REPORTER}"}
with subprocess.Popen(
    [os.environ["PROGRAM"]], env=environment, stdout=subprocess.PIPE, stderr=subprocess.PIPE, text=True
) as server:
    try:
        assert server.stdout.readline().startswith("ready")
        token = re.search(r'"token":"(\w+)"', send("POST /tokens HTTP/1.1\r\ncontent-length: 0"))[1]
        signed_in = f"HTTP/1.1\r\nauthorization: Bearer {token}"

        # An upload that's cut off, a reporters' route, and a request that can't be read.
        form = "content-type: multipart/form-data; boundary=b\r\ncontent-length: 1000000"
        send(f"POST /submissions {signed_in}\r\n{form}", "--b", waits=False)
        send(f"GET /batches {signed_in}")
        send(f"GET /source {signed_in}\r\nno colon")
        time.sleep(2)
    finally:
        server.terminate()
    log = server.communicate(timeout=60)[1]

assert "POST /submissions" in log, f"the upload wasn't logged, so this tests nothing:\n{log}"
assert not re.search(r"\d\d:\d\d", log), log
assert token not in log, log
