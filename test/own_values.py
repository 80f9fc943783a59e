#!/usr/bin/env python3
"""Checks with a real compiler that a value doesn't reach another mark that has the same name."""
from pathlib import Path

from harness import COMPILE, log, output, wait_for, watching

Path("src").mkdir()
Path("src/wolves.inc").write_text('TUNE_INT("bite", 4)\n')
Path("src/game.c").write_text(r"""
#include <stdio.h>
#include "tune.h"
#define SPEED "speed"
int main(void) {
  printf("%d %d\n", TUNE_INT("speed", 1), TUNE_INT(SPEED, 2));
  printf("%d %d\n", TUNE_INT("bite", 3),
#include "wolves.inc"
  );
}
""")

with watching(f"{COMPILE} src/game.c -o game", "./game"):
    wait_for(lambda: "the game finished" in log())
    assert output() == ["1 2", "3 4"], output()
    assert "game.c: TUNE_INT(SPEED" in log() and 'wolves.inc: "bite"' in log(), log()
