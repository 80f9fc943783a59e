#!/usr/bin/env python3
"""Takes the watched folder away, and checks that the watcher doesn't run on without it."""
import contextlib
import os
import signal
import subprocess
import time
from pathlib import Path

from harness import builds, log, output, shell, start_afresh, wait_for, watching

B = 'g(TUNE_INT("b", 1));'


@contextlib.contextmanager
def playing(folder, cwd=None):
    with watching("true", "echo $$; exec cat", folder=folder, cwd=cwd) as watcher:
        wait_for(lambda: "b 1" in output())
        yield watcher


def check_exit(watcher):
    assert watcher.wait(10) == 1, log()
    assert "is gone, or leads to another folder" in log().splitlines()[-1], log()
    assert not any(Path("/proc", line).exists() for line in output() if line.isdigit())


start_afresh({"p/src/a.c": "f();", "p/src/b.c": B})
with playing("p/src") as watcher:
    shell("mv p old; cp -r old p")
    check_exit(watcher)

start_afresh({"v1/a.c": "f();", "v1/b.c": B})
shell("cp -r v1 v2; ln -s v1 src")
with playing("src") as watcher:
    shell("ln -sfn v2 src")
    check_exit(watcher)

start_afresh({"src/a.c": "f();", "src/b.c": B})
with playing("src") as watcher, subprocess.Popen("sh", cwd="src", stdin=subprocess.PIPE):
    shell("rm src/*; sleep 1; rmdir src; mkdir src")
    check_exit(watcher)

# Linux drops the news of the removal here, and may give the old inode to one of the new folders.
start_afresh({"src/b.c": B, **{f"src/{n}": "" for n in range(20_000)}})
with playing("src") as watcher:
    watcher.send_signal(signal.SIGSTOP)
    inode = os.stat("src").st_ino
    shell("rm -r src; mkdir $(seq 100)")
    os.rename(max(Path().glob("[0-9]*"), key=lambda new: new.stat().st_ino == inode), "src")
    watcher.send_signal(signal.SIGCONT)
    check_exit(watcher)

# The watcher may be in the folder itself, where . still leads to it once it has been removed.
start_afresh({"src/b.c": B})
with playing(".", cwd="src") as watcher:
    shell("rm src/*; sleep 1; rmdir src; mkdir src")
    check_exit(watcher)

# If the folder that the watcher was started in is renamed, src still leads to the same one.
start_afresh({"src/a.c": "f();", "src/b.c": B})
with playing("src") as watcher:
    os.rename(Path.cwd(), f"{Path.cwd()}-renamed")
    time.sleep(2.5)
    Path("src/b.c").write_text(B.replace("1", "2"))
    wait_for(lambda: "b 2" in output())
    assert builds() == 1

    shell("mkdir src/ai; echo 'h();' > src/ai/c.c; touch -d yesterday src/ai/c.c")
    wait_for(lambda: output().count("b 2") == 2)
    assert watcher.poll() is None and "warning" not in log(), log()
