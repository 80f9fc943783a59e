#!/usr/bin/env python3
"""Makes saves meet the compiler's read. The build does the saving itself, to get the timing right."""
import os
import tempfile
from pathlib import Path

from harness import builds, log, output, wait_for, watching

CODE = 'TUNE_INT("jump", 4)'
TOP = Path.cwd()


def run(first_read):
    """Runs a build that goes by file times, and that does `first_read` the first time."""
    os.chdir(tempfile.mkdtemp(dir=TOP))
    Path("src").mkdir()
    Path("src/game.c").write_text(CODE + "\n")
    Path("original").write_text(CODE + "\n")
    build = f"""
    if test ! -e object -o src/game.c -nt object; then
      trap '' TERM
      if test -e object; then read code < src/game.c; else {first_read}; fi
      echo "$code" > object
    fi
    test -n "$(cat object)" && cp object game
    """
    with watching(build, "cat game; read value; echo $value"):
        wait_for(lambda: "the game finished" in log())
    return output()


# An edit is read and undone. With no pause, it's usually gone before the watcher can read it.
for pause in ["true", "sleep 0.03"] * 3:
    edit = f"echo edited > src/game.c; read code < src/game.c; {pause}"
    assert run(f"{edit}; echo '{CODE}' > src/game.c") == [CODE, "jump 4"], log()
    assert builds() == 2

rename = "echo edited > edited; mv edited src/game.c; read code < src/game.c; mv original src/game.c"
assert run(rename) == [CODE, "jump 4"], log()
assert builds() == 2
