#!/usr/bin/env python3
"""Checks the names that the built program offers for the largest files whose kind takes work to tell."""
import io
import struct
import zipfile

from harness import (
    MAX_FILE, NO_ROUNDS, QUICK_ROUNDS, REPORTER, call, confirm, expect, new_token, server, timed_upload,
    wait_for_batches,
)


def workbook_with_longest_directory():
    archive = io.BytesIO()
    with zipfile.ZipFile(archive, "w") as writer:
        for name in ["xl/workbook.xml", "[Content_Types].xml"]:
            writer.writestr(name, "<a/>")
    whole = archive.getvalue()
    [start] = struct.unpack("<I", whole[-6:-2])
    nameless = b"PK\1\2" + bytes(42)
    return whole[:start] + nameless * ((MAX_FILE - len(whole)) // len(nameless)) + whole[start:]


FILES = {
    ".xlsx": workbook_with_longest_directory(),
    ".txt": b"a:b\n" * (MAX_FILE // 4),
    "": b"a" * (MAX_FILE - 1) + b"\0",
}

with server({**NO_ROUNDS, "MIN_SOURCES": "2", "STET_MEMORY": "512M"}):
    for extension, contents in FILES.items():
        token = new_token()
        expect(200, confirm(token, timed_upload(extension or "no kind", token, contents, [])))

with server({**QUICK_ROUNDS, "MIN_SOURCES": "2"}):
    [batch] = wait_for_batches(1)
    documents = expect(200, call("GET", f"/batches/{batch['id']}", REPORTER))["documents"]
    assert len(documents) == len(FILES)
    for document in documents:
        download = call("GET", f"/batches/{batch['id']}/{document['name']}", REPORTER)
        assert download.body == FILES[document["save_as"].removeprefix(document["name"])]
        assert download.headers.get_filename() == document["save_as"]
