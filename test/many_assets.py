#!/usr/bin/env python3
"""Adds more assets than Linux can queue events for, under a real make."""
import os
import time
from pathlib import Path

from harness import builds, log, output, shell, start_afresh, wait_for, watching

ASSETS = 20_000  # Linux queues 16,384 events, unless it's told otherwise.
MAKEFILE = """
all: f0.o f1.o f2.o f3.o f4.o f5.o f6.o f7.o
%.o: src/%.c ; echo $* >> compiled; sleep 0.5; while test -e hold; do sleep 0.05; done; touch $@
"""


def set_up(assets):
    start_afresh({
        "Makefile": MAKEFILE,
        **{f"src/f{n}.c": f"int f{n};" for n in range(8)},
        **{f"{assets}/{n}.png": str(n) for n in range(ASSETS)},
    })
    shell("make -s -j8; : > compiled")
    return watching("make -s", "echo started; exec cat > /dev/null")


def compiled():
    return Path("compiled").read_text().split()


def wait_for_game(count):
    wait_for(lambda: len(output()) >= count, 60)
    time.sleep(0.5)
    assert len(output()) == count and "--ignore" not in log(), log()


with set_up("assets"):
    wait_for_game(1)
    os.rename("assets", "src/assets")
    wait_for_game(2)
    assert builds() == 2 and compiled() == [], log()

with set_up("src/assets"):
    wait_for_game(1)
    Path("hold").touch()
    Path("src/f3.c").write_text("int changed;")
    wait_for(compiled)
    shell("chmod -R g+w src; rm hold")
    wait_for_game(2)
    assert builds() <= 3, log()
