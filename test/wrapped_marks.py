#!/usr/bin/env python3
"""Checks with a real compiler that a value doesn't reach a mark that a macro stands for."""
from pathlib import Path

from harness import COMPILE, builds, log, wait_for_line, watching

GAME = r"""
#include <stdio.h>
#include "tune.h"
#define KNOB(n, v) TUNE_INT(n, v)
int main(void) {
  printf("%d %d %d\n", TUNE_INT("speed", SPEED), KNOB("speed", 2), TUNE_INT("hp", HP));
}
"""


def save(speed, hp):
    Path("src/game.c").write_text(GAME.replace("SPEED", speed).replace("HP", hp))


Path("src").mkdir()
save("1", "5")
with watching(f"{COMPILE} src/game.c -o game", "./game"):
    wait_for_line("1 2 5")
    assert "warning: game.c: speed isn't tunable" in log(), log()
    save("1", "6")
    wait_for_line("1 2 6")
    assert builds() == 1
    save("7", "6")
    wait_for_line("7 2 6")
    assert builds() == 2
