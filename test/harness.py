"""Runs the built watcher, $PROGRAM, on ./src for the scripts in this folder."""
import contextlib
import os
import subprocess
import tempfile
import time
from pathlib import Path

PROJECT = Path(__file__).resolve().parent.parent
COMPILE = f"cc -Wall -Wextra -Werror -pthread -I'{PROJECT}/client' '{PROJECT}/client/tune.c'"
TOP = Path.cwd()


def start_afresh(files):
    """Moves to a new folder that has these files, each given as text or bytes.

    The whole of it can be watched, unlike the script's first folder, where a compiler's temporary
    files may go.
    """
    os.chdir(tempfile.mkdtemp(dir=TOP))
    for name, contents in files.items():
        Path(name).parent.mkdir(parents=True, exist_ok=True)
        Path(name).write_bytes(contents.encode() if isinstance(contents, str) else contents)


def shell(line):
    subprocess.run(line, shell=True, check=True)


def log():
    return Path("log").read_text()


def output():
    return Path("output").read_text().splitlines()


def builds():
    return log().count("building\n")


def wait_for(condition, seconds=30):
    deadline = time.monotonic() + seconds
    while not condition():
        assert time.monotonic() < deadline, f"timed out\n{log()[-2000:]}\n{output()[-10:]}"
        time.sleep(0.01)


def wait_for_line(line):
    wait_for(lambda: output()[-1:] == [line])


@contextlib.contextmanager
def watching(build, game, *options, folder="src", stdin=None, cwd=None):
    with open("output", "w") as out, open("log", "w") as errors:
        command = [os.environ["PROGRAM"], folder, "--build", build, "--game", game, *options]
        watcher = subprocess.Popen(command, cwd=cwd, stdin=stdin, stdout=out, stderr=errors)
    try:
        yield watcher
    finally:
        watcher.terminate()
        watcher.wait(20)
