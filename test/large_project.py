#!/usr/bin/env python3
"""Watches a million lines in 5,000 files, with more values than the pipe can hold at once."""
import os
import shutil
import subprocess
import time
from pathlib import Path

from harness import builds, log, output, wait_for, watching


def save(number, speed):
    filler = "x[i] += velocity->y * 0.5f; // gravity\n" * 190
    marks = "".join(f'f(TUNE_INT("enemy{number}.{n}", {speed}));\n' for n in range(10))
    Path(f"src/all/{number % 100}").mkdir(parents=True, exist_ok=True)
    Path(f"src/all/{number % 100}/{number}.cpp").write_text(filler + marks)


for number in range(5000):
    save(number, 1)

# As many values again wait for a held game.
with watching("true", "cat", "--hold", stdin=subprocess.PIPE) as watcher:
    wait_for(lambda: "sent 50000 values" in log())
    Path("src/new.c").write_text("".join(f'f(TUNE_INT("new{n}", 1));\n' for n in range(50000)))
    wait_for(lambda: "ready: type restart" in log())
    watcher.stdin.write(b"status\nrestart\n")
    watcher.stdin.close()
    wait_for(lambda: "sent 100000 values" in log())
    assert [line for line in log().splitlines() if line.startswith(("waiting", "status"))] == [
        "waiting: 50000 values",
        "status: game old, build ready",
        *(f"waiting: {name} = 1 in new.c" for name in sorted(f"new{n}" for n in range(50000))),
    ]
    assert builds() == 2
os.remove("src/new.c")


def save_startup_numbers(value):
    marks = (f'f(TUNE_INT("startup.{n}", {value}));\n' for n in reversed(range(50000)))
    Path("src/startup.c").write_text("".join(marks))


# One save changes as many startup numbers.
save_startup_numbers(1)
with watching("true", "cat"):
    wait_for(lambda: "sent 100000 values" in log())
    save_startup_numbers(2)
    wait_for(lambda: sum(line.endswith(" 2") for line in output()) == 50000)
    assert [line for line in log().splitlines() if line.startswith("restarting")] == [
        "restarting for startup.0"
    ]
    assert log().count("starting the game") == 2 and builds() == 1
os.remove("src/startup.c")

# The game doesn't read its pipe until `resume` exists, as if it were at a breakpoint.
with watching("true", "until test -e resume; do sleep 0.05; done; exec cat") as watcher:
    wait_for(lambda: "sent 50000 values" in log())
    for speed in [2, 3, 4]:
        save(7, speed)
        time.sleep(0.3)
    Path("resume").touch()
    wait_for(lambda: "enemy7.9 4" in output())
    received = dict(line.split() for line in output() if line)
    assert received == {
        f"enemy{number}.{n}": "4" if number == 7 else "1" for number in range(5000) for n in range(10)
    }
    assert builds() == 1

    os.rename("src/all", "src/moved")
    wait_for(lambda: log().count("sent 50000 values") == 2)
    assert builds() == 2

    shutil.rmtree("src")
    assert watcher.wait(30) == 1
