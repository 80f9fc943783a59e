#!/usr/bin/env python3
"""Gives --hold each kind of standard input, and checks that none keeps it from watching."""
import os
import pty
import subprocess
import time
from pathlib import Path

from harness import log, output, wait_for, watching

STATUS = "status: game current, build ready\n"


def save(number, function="f"):
    Path("src/a.c").write_text(f'{function}(TUNE_INT("a", {number}));')


def cpu_seconds(process):
    fields = Path(f"/proc/{process.pid}/stat").read_text().rsplit(")")[1].split()
    return (int(fields[11]) + int(fields[12])) / os.sysconf("SC_CLK_TCK")


def check_still_watching(watcher):
    save(2)
    wait_for(lambda: "a 2" in output())
    save(2, "h")
    wait_for(lambda: "ready: type restart" in log())
    before = cpu_seconds(watcher)
    time.sleep(1)
    assert cpu_seconds(watcher) - before < 0.1
    assert output() == ["a 1", "", "a 2", ""], output()


def holding(stdin):
    save(1)
    return watching("cat", "cat", "--hold", stdin=stdin)  # The build would echo what it got.


Path("src").mkdir()

with holding(subprocess.PIPE) as watcher:
    wait_for(lambda: "a 1" in output())
    watcher.stdin.write(b"  status  \n\n" + b"x" * 10_000_000 + b"\nstatus")
    watcher.stdin.close()
    wait_for(lambda: log().endswith(STATUS + "commands: restart, cancel, status\n" + STATUS))
    check_still_watching(watcher)

keyboard, terminal = pty.openpty()
with holding(terminal) as watcher:
    wait_for(lambda: "a 1" in output())
    os.write(keyboard, b"status\n")
    wait_for(lambda: STATUS in log())
    os.close(keyboard)
    check_still_watching(watcher)

Path("commands").write_text("status\n" * 50_000)
with holding(open("commands")) as watcher:
    wait_for(lambda: "a 1" in output() and log().count("status: ") == 50_000)
    check_still_watching(watcher)

with holding(subprocess.DEVNULL) as watcher:
    wait_for(lambda: "a 1" in output())
    check_still_watching(watcher)

for line in ["", "oops"]:
    flood = subprocess.Popen(["timeout", "30", "yes", line], stdout=subprocess.PIPE)
    with flood, holding(flood.stdout):
        wait_for(lambda: "a 1" in output(), 10)
        save(2)
        wait_for(lambda: "a 2" in output(), 10)
        Path("src/new").write_text('f(TUNE_INT("a", 3));')
        os.rename("src/new", "src/a.c")
        wait_for(lambda: "a 3" in output(), 10)

# Without --hold, what's typed is left for whoever reads next.
with open("commands") as commands, watching("cat", "cat", stdin=commands):
    wait_for(lambda: "a 3" in output())
    assert os.lseek(commands.fileno(), 0, os.SEEK_CUR) == 0
