#!/usr/bin/env python3
"""Tests the game's end of the pipe by itself, as C and as C++, with this script as the watcher."""
import os
import subprocess
import time
from pathlib import Path

from harness import COMPILE

# For each byte of its standard input, this polls if it's a p, and then prints its numbers.
Path("game.c").write_text(r"""
#include <stdio.h>
#include "tune.h"
int main(void) {
  for (int key; (key = getchar()) != EOF; fflush(stdout)) {
    if (key == 'p') tune_poll();
    printf("%d %d %g\n", TUNE_INT("life", 1), TUNE_INT("life.max", 2), TUNE_FLOAT("jump", 3.5));
  }
}
""")

# Each batch gives a and b one value, and later batches give larger ones.
Path("threads.c").write_text(r"""
#include <assert.h>
#include <pthread.h>
#include "tune.h"
static void *play(void *unused) {
  for (int a = 0; a < 2000; tune_poll()) {
    int latest = tune_int("a", -1);
    assert(latest >= a && tune_int("b", -1) >= latest);
    a = latest;
  }
  return unused;
}
int main(void) {
  pthread_t threads[4];
  for (int n = 0; n < 4; n++) pthread_create(&threads[n], 0, play, 0);
  for (int n = 0; n < 4; n++) pthread_join(threads[n], 0);
}
""")


def build(arguments):
    subprocess.run(f"{COMPILE} {arguments} -o game", shell=True, check=True)


def start():
    """Returns the game and the pipe to it. A game that hangs is killed, and so gives no answer."""
    theirs, ours = os.pipe()
    game = subprocess.Popen(
        ["timeout", "30", "./game"],
        env={**os.environ, "RETUNE_FD": str(theirs)},
        pass_fds=[theirs],
        stdin=subprocess.PIPE,
        stdout=subprocess.PIPE,
        bufsize=0,
    )
    os.close(theirs)
    return game, open(ours, "wb", buffering=0)


def answer(game):
    return game.stdout.readline().decode().strip()


def ask(game, key=b"p"):
    game.stdin.write(key)
    return answer(game)


def finish(game):
    game.stdin.close()
    assert game.wait() == 0


for language in ["c", "c++"]:
    build(f"-x {language} game.c")
    assert subprocess.check_output("./game", input=b"p", timeout=30) == b"1 2 3.5\n"

    # The first number that's read waits for the first batch, even with no poll.
    game, pipe = start()
    game.stdin.write(b".")
    time.sleep(0.2)
    pipe.write(b"life 7\njump -0.25\n\n")
    assert answer(game) == "7 2 -0.25"

    # Later batches wait for a poll, and the last value wins. 16777217 doesn't fit a float.
    pipe.write(b"life 8\n\nlife -2147483648\nlife.max 16777217\nother 5\n\n")
    assert ask(game, b".") == "7 2 -0.25"
    assert ask(game) == "-2147483648 16777217 -0.25"

    # A batch takes effect whole, wherever it's cut.
    for cut in range(1, len(b"life 10\njump 10\n\n")):
        batch = f"life {10 + cut}\njump {10 + cut}\n\n".encode()
        pipe.write(batch[:cut])
        game.stdin.write(b"p")
        time.sleep(0.01)
        pipe.write(batch[cut:])
        assert answer(game) == f"{10 + cut} 16777217 {10 + cut}"

    # If the watcher goes, the game keeps its values, and drops a batch that isn't complete.
    pipe.write(b"life 1\njump 1\n\n")
    assert ask(game) == "1 16777217 1"
    pipe.write(b"life 9\n")
    pipe.close()
    assert ask(game) == ask(game) == "1 16777217 1"
    finish(game)

    # With nothing to tune, the first batch is empty.
    game, pipe = start()
    pipe.write(b"\n")
    assert ask(game) == "1 2 3.5"
    finish(game)

build("-DTUNE_DISABLED game.c")
game, pipe = start()
pipe.write(b"life 7\njump 7\n\n")
assert ask(game) == "1 2 3.5"
finish(game)

build("threads.c")
game, pipe = start()
for n in range(1, 2001):
    pipe.write(f"a {n}\nnew{n} 0\nb {n}\n\n".encode())
finish(game)
