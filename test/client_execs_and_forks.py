#!/usr/bin/env python3
"""Draws runs of saves, helpers and programs that take the game's place, with this script as the watcher."""
import random
import time
from pathlib import Path

from client_harness import running
from harness import COMPILE, shell

# This does what each byte in the pipe `keys` says, and answers with a line.
Path("game.c").write_text(r"""
#define _GNU_SOURCE
#include <fcntl.h>
#include <pthread.h>
#include <spawn.h>
#include <stdio.h>
#include <stdlib.h>
#include <unistd.h>
#include "tune.h"
static void show(void) { dprintf(1, "%d %d %g\n", TUNE_INT("a", 0), TUNE_INT("b", 0), TUNE_FLOAT("c", 0)); }
static void help(void) {
  dprintf(1, "helper %d\n", TUNE_INT("h", 7));
  for (;; usleep(1000)) tune_poll();
}
static void *keep_polling(void *unused) {
  for (;;) tune_poll();
  return unused;
}
int main(int count, char **arguments, char **first_environment) {
  char role = count > 1 ? arguments[1][0] : 'g', *again[] = {"./game", "again", 0}, *nothing[] = {0};
  if (role == 'h') help();
  if (role == 'o') return show(), 0;
  if (role == 'a') dprintf(1, "again\n");
  pthread_t thread;
  pid_t child;
  int input[2];
  for (char key, keys = open("keys", O_RDWR | O_CLOEXEC); read(keys, &key, 1) == 1;) switch (key) {
    case 'p': tune_poll(); show(); break;
    case 'm': show(); break;
    case 't': pthread_create(&thread, 0, keep_polling, 0); dprintf(1, "thread\n"); break;

    case 'E': execv(again[0], again); abort();
    case 'F': execve(again[0], again, first_environment); abort();
    case 'N': execve(again[0], again, nothing); abort();
    case 'S': execl("/bin/sh", "sh", "-c", "exec ./game again", (char *)0); abort();

    case '1': if (fork() == 0) help(); break;
    case '2': if (fork() == 0) execl("./game", "./game", "help", (char *)0); break;
    case '3': if (system("./game help &")) abort(); break;
    case '4': if (!popen("./game help", "w")) abort(); break;
    case '5': /* It gets an input of its own, and no other descriptor. */
      if (pipe(input)) abort();
      if (fork() != 0) break;
      dup2(input[0], 0);
      for (int fd = 3; fd < 1024; fd++) close(fd);
      execl("./game", "./game", "help", (char *)0); abort();
    case 'c': /* It has no client, and reads its input as ffmpeg does. */
      posix_spawn(&child, "/bin/sh", 0, 0, (char *[]){"sh", "-c", "echo cat; exec cat > /dev/null", 0}, environ);
  }
}
""")
shell(f"{COMPILE} game.c -o game")
EXECS, HELPERS = "EFNS", "12345"


def play(game, draw):
    values, history = {"a": 0, "b": 0, "c": 0}, []

    def press(key, expected=None):
        history.append(key)
        expected = expected or " ".join(map(str, values.values()))
        assert (line := game.ask(key)) == expected, f"after {history}: {line}, and not {expected}"

    def save():
        batch = {name: draw.randrange(1, 1000) for name in draw.sample("abc", draw.randrange(3))}
        values.update(batch)
        history.append(batch)
        game.send("".join(f"{name} {value}\n" for name, value in batch.items()) + "\n")
        time.sleep(0.005)  # for a helper to take it, if one can

    save()
    for key in draw.choices(EXECS + "c", k=draw.randrange(3)):
        press(key, "cat" if key == "c" else "again")
    press("m")
    for key in draw.choices(EXECS + HELPERS + "ctppp", k=12):
        if draw.randrange(2):
            save()
        if key in EXECS:
            press(key, "again")
            press("m")
        else:
            press(key, "helper 7" if key in HELPERS else {"c": "cat", "t": "thread"}.get(key))
    press("p")


for seed in range(60):
    with running() as game:
        play(game, random.Random(seed))

# Of several that start together, one is the game and waits. The rest don't, even once it has gone.
for _ in range(40):
    with running("exec 3<&0; for n in 1 2 3 4; do ./game once <&3 & done; wait; ./game once") as game:
        assert [game.answer() for _ in range(3)] == ["0 0 0"] * 3
        game.send("a 1\n\n")
        assert [game.answer() for _ in range(2)] == ["1 0 0", "0 0 0"]

# The game's place can be taken in the middle of a batch, and with more values than a pipe holds.
with running() as game:
    assert game.ask("t") == "thread"
    game.send("a 1\n" + "".join(f"enemy.{n} 1\n" for n in range(100_000)) + "b 1")
    assert game.ask("Em") == "again"
    game.send("2\n\n")
    assert game.answer() == "1 12 0"
