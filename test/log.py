#!/usr/bin/env python3
"""Checks that the log doesn't say when anyone called. A scene can't, as its log shows no times."""
import pathlib
import re
import socket
import time

from harness import ADDRESS, new_token, server


def send(head, body="", waits=True):
    with socket.create_connection(ADDRESS, timeout=30) as connection:
        connection.sendall(f"{head}\r\nhost: 127.0.0.1\r\nconnection: close\r\n\r\n{body}".encode())
        if waits:
            connection.makefile().read()
        else:
            time.sleep(0.5)


with open("server.log", "w") as log_file, server({}, log_file):
    token = new_token()
    signed_in = f"HTTP/1.1\r\nauthorization: Bearer {token}"

    # An upload that's cut off, a reporters' route, and a request that can't be read.
    form = "content-type: multipart/form-data; boundary=b\r\ncontent-length: 1000000"
    send(f"POST /submissions {signed_in}\r\n{form}", "--b", waits=False)
    send(f"GET /batches {signed_in}")
    send(f"GET /source {signed_in}\r\nno colon")
    time.sleep(2)

log = pathlib.Path("server.log").read_text()
assert "POST /submissions" in log, f"the upload wasn't logged, so this tests nothing:\n{log}"
assert not re.search(r"\d\d:\d\d", log), log
assert token not in log, log
