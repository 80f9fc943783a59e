#!/usr/bin/env python3
"""Checks with a real C game that a link doesn't leave it with old code."""
import os
from pathlib import Path

from harness import COMPILE, builds, log, output, shell, start_afresh, wait_for, wait_for_line, watching

GAME = r"""
#include <stdio.h>
#include "tune.h"
#include "engine/boss.h"
int main(void) { printf("%d\n", HP); }
"""
BUILD = f"{COMPILE} src/a.c -o game"

start_afresh({"src/a.c": GAME, "engine/boss.h": '#define HP TUNE_INT("hp", 5)\n'})
os.symlink("../engine", "src/.hidden")

for target in ["../engine", ".hidden"]:
    os.symlink(target, "src/engine")
    with watching(BUILD, "./game") as watcher:
        assert watcher.wait(10) == 1
        assert "--ignore /engine" in log() and "both ends" in log(), log()
        assert builds() == 0 and not Path("game").exists()
    os.remove("src/engine")

os.symlink("../engine", "src/engine")
with watching(BUILD, "./game", "--ignore", "/engine"):
    wait_for_line("5")

with watching(BUILD, "./game", "--ignore=/game", "--ignore=/log", "--ignore=/output", folder="."):
    wait_for(lambda: "the game finished" in log())
    Path("engine/boss.h").write_text('#define HP TUNE_INT("hp", 6)\n')
    wait_for_line("6")
    assert "sent hp = 6" in log() and builds() == 1, log()

# Make goes by the time of a link's target.
start_afresh({
    "Makefile": "game: src/a.c src/level.h\n\tcc src/a.c -o game\n",
    "src/a.c": '#include <stdio.h>\n#include "level.h"\nint main(void) { printf("%d\\n", LEVEL); }\n',
    "src/easy.h": "#define LEVEL 1\n",
    "src/hard.h": "#define LEVEL 2\n",
})
os.symlink("easy.h", "src/level.h")
with watching("make -s", "./game"):
    wait_for_line("1")
    shell("ln -sfn hard.h src/level.h")
    wait_for(lambda: len(output()) == 2)
    assert output() == ["1", "2"] and builds() == 2, output()
