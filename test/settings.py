#!/usr/bin/env python3
"""Checks that the built program refuses unsafe settings by name, before it makes any data."""
import os
import subprocess

from harness import PROGRAM, environment

for settings, refused in [
    ({"MIN_SOURCES": "1"}, "MIN_SOURCES"),
    ({"MIN_SOURCES": "101"}, "MIN_SOURCES"),
    ({"RELEASE_EVERY": "0s"}, "RELEASE_EVERY"),
    ({"LONG_WAIT": "1h"}, "LONG_WAIT"),
    ({"KEEP_UNUSED": "1h"}, "KEEP_UNUSED"),
    ({"STET_MEMORY": "511M"}, "STET_MEMORY"),
    # Here it's a default that's too short.
    ({"RELEASE_EVERY": "31d"}, "LONG_WAIT"),
    ({"RELEASE_EVERY": "31d", "LONG_WAIT": "31d"}, "KEEP_UNUSED"),
]:
    result = subprocess.run([PROGRAM], env=environment(settings), stderr=subprocess.PIPE, text=True, timeout=30)
    assert result.returncode == 2 and refused in result.stderr, (settings, result)
    assert not os.path.exists("data"), settings
