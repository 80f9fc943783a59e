#!/usr/bin/env python3
"""Changes more assets than Linux can queue events for, under a real make."""
import os
import signal
import time
from pathlib import Path

from harness import builds, log, output, shell, start_afresh, wait_for, watching

ASSETS = 20_000  # Linux queues 16,384 events, unless it's told otherwise.
MAKEFILE = """
all: f0.o f1.o f2.o f3.o f4.o f5.o f6.o f7.o
%.o: src/%.c ; echo $* >> compiled; sleep 0.5; while test -e hold; do sleep 0.05; done; touch $@
f1.o: src/ai/b.h
f2.o: src/ui/c.h
"""


def set_up(assets):
    start_afresh({
        "Makefile": MAKEFILE,
        "src/ai/b.h": "", "src/ui/c.h": "", "spare/b.h": "other",
        **{f"src/f{n}.c": f"int f{n};" for n in range(8)},
        **{f"{assets}/{n}.png": str(n) for n in range(ASSETS)},
    })
    shell("make -s -j8; : > compiled")
    return watching("make -s", "echo started; exec cat > /dev/null")


def compiled():
    return Path("compiled").read_text().split()


def wait_for_game(count):
    wait_for(lambda: len(output()) >= count, 60)
    time.sleep(0.5)
    assert len(output()) == count and "--ignore" not in log(), log()


with set_up("assets"):
    wait_for_game(1)
    os.rename("assets", "src/assets")
    wait_for_game(2)
    assert builds() == 2 and compiled() == [], log()

with set_up("src/assets"):
    wait_for_game(1)
    Path("hold").touch()
    Path("src/f3.c").write_text("int changed;")
    wait_for(compiled)
    shell("chmod -R g+w src; rm hold")
    wait_for_game(2)
    assert builds() <= 3, log()

# Events really are lost here, as the watcher is paused. So are those of edits that the build may
# have read, and that were undone with their dates. Only these are compiled again.
with set_up("src/assets") as watcher:
    wait_for_game(1)
    shell("cp -p src/f0.c .; sleep 2.1; touch hold; echo 'int changed;' > src/f3.c")
    wait_for(compiled)
    watcher.send_signal(signal.SIGSTOP)
    shell("chmod -R g+w src/assets; echo edited > src/f0.c; cp -p f0.c src")
    shell("mv src/ai ai; mv spare src/ai; mv src/ai spare; mv ai src/ai")
    watcher.send_signal(signal.SIGCONT)
    wait_for(lambda: builds() == 3)
    os.remove("hold")
    wait_for_game(2)
    assert builds() == 3 and compiled() == ["f3", "f0", "f1", "f3"], (log(), compiled())
