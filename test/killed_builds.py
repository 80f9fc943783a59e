#!/usr/bin/env python3
"""Checks what follows when a real build is killed, by the system or by the watcher."""
import time
from pathlib import Path

from harness import log, output, wait_for, wait_for_line, watching

Path("src").mkdir()
Path("src/game.c").write_text("first")

# A build that's killed, as when memory runs out, has failed.
with watching("kill -KILL $$", "echo started"):
    wait_for(lambda: "the build was killed by signal 9" in log())
    time.sleep(0.3)
    assert output() == [] and "starting the game" not in log()

# A compiler that ignores SIGTERM is gone before the next build starts.
build = """
if test ! -e pid; then
  sh -c 'trap "" TERM; echo $$ > pid; echo compiling; exec sleep 60' &
  wait
elif test -e /proc/$(cat pid); then echo overlapped
else echo alone
fi
"""
with watching(build, "true"):
    wait_for_line("compiling")
    Path("src/game.c").write_text("second")
    wait_for(lambda: "the game finished" in log())
    assert output() == ["compiling", "alone"], output()
