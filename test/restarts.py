#!/usr/bin/env python3
"""Restarts a real C++ game for a number that it only reads at startup."""
import subprocess
from pathlib import Path

from harness import PROJECT, builds, output, wait_for, watching

GAME = r"""
#include <stdio.h>
#include <unistd.h>
#include "tune.h"
static const float g = TUNE_FLOAT("gravity", GRAVITY);
int main() {
  printf("%g\n", g);
  fflush(stdout);
  pause();
}
"""


def save(gravity):
    Path("src/game.cpp").write_text(GAME.replace("GRAVITY", gravity))


Path("src").mkdir()
save("9.8")
build = f"c++ -pthread -I'{PROJECT}/client' '{PROJECT}/client/tune.c' src/game.cpp -o game"
with watching(build, "exec ./game", "--hold", stdin=subprocess.PIPE) as watcher:
    printed = ["9.8"]
    wait_for(lambda: output() == printed)
    for gravity in map(str, range(20, 30)):
        save(gravity)
        watcher.stdin.write(b"restart\n")
        watcher.stdin.flush()
        printed.append(gravity)
        wait_for(lambda: len(output()) >= len(printed))
        assert output() == printed, output()
    assert builds() == 1
