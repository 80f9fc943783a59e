#!/usr/bin/env python3
"""Checks how the watcher exits if it's given a wrong option, or a file for its folder."""
import os
import subprocess

from harness import log, output, start_afresh, watching

start_afresh({"src/a.c": "f();"})
assert subprocess.run([os.environ["PROGRAM"], "src", "--bild"], capture_output=True).returncode == 2

with watching("echo built", "echo started", folder="src/a.c") as watcher:
    assert watcher.wait(10) == 1
    assert log() == 'retune: "src/a.c": it isn\'t a folder\n' and output() == [], log()
