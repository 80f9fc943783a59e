#!/usr/bin/env python3
"""Watches a 1 GB asset, which has to be compared to its last byte without being held in memory."""
import re
from pathlib import Path

from harness import builds, output, wait_for, watching


def save_last_byte(byte):
    with open("src/art.pak", "r+b") as file:
        file.seek(2**30 - 1)  # What's skipped takes no room on the disk.
        file.write(byte)


Path("src").mkdir()
Path("src/a.c").write_text('TUNE_INT("a", 1)')
Path("src/art.pak").touch()
save_last_byte(b"x")

with watching("true", "cat") as watcher:
    wait_for(lambda: "a 1" in output(), 60)
    save_last_byte(b"y")
    wait_for(lambda: output().count("a 1") == 2, 60)

    save_last_byte(b"y")
    Path("src/a.c").write_text('TUNE_INT("a", 2)')
    wait_for(lambda: "a 2" in output(), 60)
    assert builds() == 2

    peak = int(re.search(r"VmHWM:\s*(\d+) kB", Path(f"/proc/{watcher.pid}/status").read_text())[1])
    assert peak < 100_000, f"the peak was {peak} kB"
