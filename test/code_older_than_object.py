#!/usr/bin/env python3
"""Checks that a build which goes by file times, as make does, never skips new code."""
import os
from pathlib import Path

from harness import wait_for_line, watching

Path("src").mkdir()
Path("backup").write_text("restored\n")
Path("src/game.c").write_text("first\n")
Path("src/other.c").write_text("other\n")
other_time = os.stat("src/other.c").st_mtime_ns

# The first time, a save comes between the compiler's read and its write.
build = """
if test ! -e game -o src/game.c -nt game; then
  code=$(cat src/game.c)
  test -e game || echo second > src/game.c
  echo $code > game
fi
"""
with watching(build, "cat game; exec cat > /dev/null"):
    wait_for_line("second")
    os.rename("backup", "src/game.c")
    wait_for_line("restored")
    assert os.stat("src/other.c").st_mtime_ns == other_time
