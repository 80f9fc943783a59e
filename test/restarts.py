#!/usr/bin/env python3
"""Restarts a real C++ game for a number that it only reads at startup, on request and by its name."""
import subprocess
from pathlib import Path

from harness import PROJECT, builds, log, output, wait_for, watching

GAME = r"""
#include <stdio.h>
#include <unistd.h>
#include "tune.h"
static const float g = TUNE_FLOAT("NAME", GRAVITY);
int main() {
  printf("%g\n", g);
  fflush(stdout);
  pause();
}
"""


def save(gravity, name="gravity"):
    Path("src/game.cpp").write_text(GAME.replace("NAME", name).replace("GRAVITY", gravity))


Path("src").mkdir()
save("9.8")
build = f"c++ -pthread -I'{PROJECT}/client' '{PROJECT}/client/tune.c' src/game.cpp -o game"
with watching(build, "exec ./game", "--hold", stdin=subprocess.PIPE) as watcher:
    printed = ["9.8"]
    wait_for(lambda: output() == printed)
    for gravity in map(str, range(20, 30)):
        save(gravity)
        watcher.stdin.write(b"restart\n")
        watcher.stdin.flush()
        printed.append(gravity)
        wait_for(lambda: len(output()) >= len(printed))
        assert output() == printed, output()
    assert builds() == 1

save("9.8", "startup.gravity")
with watching(build, "exec ./game"):
    wait_for(lambda: output() == ["9.8"])
    save("20", "startup.gravity")
    wait_for(lambda: output() == ["9.8", "20"])
    assert builds() == 1 and log().count("restarting for startup.gravity\n") == 1
