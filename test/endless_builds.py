#!/usr/bin/env python3
"""Runs a build that writes in the watched folder, and then takes the advice that it gets."""
from pathlib import Path

from harness import builds, log, wait_for, wait_for_line, watching

BUILD = "date +%s.%N >> starts; date +%N > src/log; sleep 1"
Path("src").mkdir()
Path("src/a.c").write_text("int a;")

with watching(BUILD, "echo started"):
    wait_for(lambda: log().count("the build was") >= 6)
    starts = [float(line) for line in Path("starts").read_text().split()]
    assert starts[5] - starts[4] >= 5, log()
    before, advice, _ = log().partition("--ignore /log")
    assert advice and before.count("building\n") == before.count("the build was") == 5, log()

with watching(BUILD, "echo started", "--ignore", "/log"):
    wait_for_line("started")
    assert builds() == 1
