#!/usr/bin/env python3
"""Runs a build that writes in the watched folder, and then takes the advice that it gets."""
import time
from pathlib import Path

from harness import builds, log, wait_for, wait_for_line, watching

BUILD = "date +%N > src/log; sleep 1"
Path("src").mkdir()
Path("src/a.c").write_text("int a;")

with watching(BUILD, "echo started"):
    wait_for(lambda: builds() >= 5)
    fifth_start = time.monotonic()
    wait_for(lambda: builds() >= 6)
    assert time.monotonic() - fifth_start >= 5, log()
    before, advice, _ = log().partition("--ignore /log")
    assert advice and before.count("building\n") == before.count("the build was") == 5, log()

with watching(BUILD, "echo started", "--ignore", "/log"):
    wait_for_line("started")
    assert builds() == 1
