#!/usr/bin/env python3
"""Tunes a real C program, with a real compiler, saving in the ways that editors do."""
import os
import signal
import time
from pathlib import Path

from harness import COMPILE, builds, output, wait_for, wait_for_line, watching

GAME = r"""
#include <stdio.h>
#include <unistd.h>
#include "tune.h"
int main(void) {
  for (float shown = 0;; usleep(5000)) {
    tune_poll();
    float jump = TUNE_FLOAT("jump", JUMP);
    if (jump != shown) printf("VERSION %g\n", shown = jump);
    fflush(stdout);
  }
}
"""
source = Path("src/game.c")


def text(version, jump):
    return GAME.replace("VERSION", version).replace("JUMP", jump)


def save_by_rename(contents):
    Path("src/sedAbC123").write_text(contents)
    os.rename("src/sedAbC123", source)


def save_with_backup(contents):
    source.rename("src/game.c~")
    source.write_text(contents)
    os.remove("src/game.c~")


def save_slowly(contents):
    with source.open("w") as file:
        file.write(contents[:40])
        file.flush()
        time.sleep(0.5)
        file.write(contents[40:])


source.parent.mkdir()
source.write_text(text("one", "4.5f"))

# The build goes on for as long as the file `hold` exists.
build = f"{COMPILE} src/game.c -o game && touch compiled && while test -e hold; do sleep 0.05; done"
with watching(build, "echo $$ > pid; exec ./game") as watcher:
    wait_for_line("one 4.5")
    for n, save in enumerate([source.write_text, save_by_rename, save_with_backup, save_slowly], 1):
        save("// a comment\n" * n + text("one", f"-{n}"))
        wait_for_line(f"one -{n}")
    source.write_text(text("one", "4.5f"))
    wait_for_line("one 4.5")
    assert builds() == 1

    # This tuning comes too late for the compiler, so the new game only has it if it's replayed.
    Path("hold").touch()
    os.remove("compiled")
    source.write_text(text("two", "6"))
    wait_for(Path("compiled").exists)
    source.write_text(text("two", "7"))
    os.remove("hold")
    wait_for_line("two 7")
    assert builds() == 2
    assert output() == ["one 4.5", "one -1", "one -2", "one -3", "one -4", "one 4.5", "two 7"]

assert watcher.returncode == -signal.SIGTERM
assert not Path("/proc", Path("pid").read_text().strip()).exists()
