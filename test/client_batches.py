#!/usr/bin/env python3
"""Tests the game's end of the pipe by itself, as C and as C++, with this script as the watcher."""
import subprocess
import time
from pathlib import Path

from client_harness import running
from harness import COMPILE, shell

# For each byte of its standard input, this polls if it's a p, and then prints its numbers.
Path("game.c").write_text(r"""
#include <stdio.h>
#include "tune.h"
int main(void) {
  for (int key; (key = getchar()) != EOF; fflush(stdout)) {
    if (key == 'p') tune_poll();
    printf("%d %d %g\n", TUNE_INT("life", 1), TUNE_INT("life.max", 2), TUNE_FLOAT("jump", 3.5));
  }
}
""")

# Each batch gives a and b one value, and later batches give larger ones.
Path("threads.c").write_text(r"""
#include <assert.h>
#include <pthread.h>
#include "tune.h"
static void *play(void *unused) {
  for (int a = 0; a < 2000; tune_poll()) {
    int latest = tune_int("a", -1);
    assert(latest >= a && tune_int("b", -1) >= latest);
    a = latest;
  }
  return unused;
}
int main(void) {
  pthread_t threads[4];
  for (int n = 0; n < 4; n++) pthread_create(&threads[n], 0, play, 0);
  for (int n = 0; n < 4; n++) pthread_join(threads[n], 0);
}
""")


def build(arguments):
    shell(f"{COMPILE} {arguments} -o game")


for language in ["c", "c++"]:
    build(f"-x {language} game.c")
    assert subprocess.check_output("./game", input=b"p", timeout=30) == b"1 2 3.5\n"

    with running(pipe_is_stdin=False) as game:
        # The first number that's read waits for the first batch, even with no poll.
        game.press(".")
        time.sleep(0.2)
        game.send("life 7\njump -0.25\n\n")
        assert game.answer() == "7 2 -0.25"

        # Later batches wait for a poll, and the last value wins. 16777217 doesn't fit a float.
        game.send("life 8\n\nlife -2147483648\nlife.max 16777217\nother 5\n\n")
        assert game.ask(".") == "7 2 -0.25"
        assert game.ask("p") == "-2147483648 16777217 -0.25"

        # A batch takes effect whole, wherever it's cut.
        for cut in range(1, len("life 10\njump 10\n\n")):
            batch = f"life {10 + cut}\njump {10 + cut}\n\n"
            game.send(batch[:cut])
            game.press("p")
            time.sleep(0.01)
            game.send(batch[cut:])
            assert game.answer() == f"{10 + cut} 16777217 {10 + cut}"

        # If the watcher goes, the game keeps its values, and drops a batch that isn't complete.
        game.send("life 1\njump 1\n\n")
        assert game.ask("p") == "1 16777217 1"
        game.send("life 9\n")
        game.pipe.close()
        assert game.ask("p") == game.ask("p") == "1 16777217 1"
        game.finish()

    # With nothing to tune, the first batch is empty.
    with running(pipe_is_stdin=False) as game:
        game.send("\n")
        assert game.ask("p") == "1 2 3.5"
        game.finish()

build("-DTUNE_DISABLED game.c")
with running(pipe_is_stdin=False) as game:
    game.send("life 7\njump 7\n\n")
    assert game.ask("p") == "1 2 3.5"
    game.finish()

build("threads.c")
with running(pipe_is_stdin=False) as game:
    for n in range(1, 2001):
        game.send(f"a {n}\nnew{n} 0\nb {n}\n\n")
    game.finish()
