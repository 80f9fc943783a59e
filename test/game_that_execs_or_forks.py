#!/usr/bin/env python3
"""Tunes a real C game that runs itself again, and one that starts a helper with marks."""
import contextlib
from pathlib import Path

from harness import COMPILE, builds, log, output, start_afresh, wait_for, wait_for_line, watching

HEADERS = """
#include <stdio.h>
#include <unistd.h>
#include "tune.h"
"""

RESTARTING = HEADERS + r"""
int main(int count, char **arguments) {
  for (int shown_a = 0, shown_b = 0;; usleep(10000)) {
    tune_poll();
    int a = TUNE_INT("a", 1), b = TUNE_INT("b", 1);
    if (a == 5 && count == 1) execl(arguments[0], arguments[0], "again", (char *)0);
    if (a != shown_a || b != shown_b) printf("a %d b %d\n", shown_a = a, shown_b = b);
    fflush(stdout);
  }
}
"""

HELPED = HEADERS + r"""
static void help(void) {
  printf("helper %d\n", TUNE_INT("h", 7));
  fflush(stdout);
  for (;; usleep(1000)) tune_poll();
}
int main(int count, char **arguments) {
  if (count > 1) help();
  tune_poll();
  if (fork() == 0) {
    if (EXECS) execl(arguments[0], arguments[0], "help", (char *)0);
    help();
  }
  for (int shown = 1;; usleep(10000)) {
    tune_poll();
    int a = TUNE_INT("a", 1);
    if (a != shown) printf("a %d\n", shown = a);
    fflush(stdout);
  }
}
"""


@contextlib.contextmanager
def playing(text):
    start_afresh({"src/game.c": text})
    with watching(f"{COMPILE} src/game.c -o game", "./game"):
        wait_for(lambda: "starting the game" in log())
        yield
        assert builds() == log().count("starting the game") == 1, log()


def tune(name, old, new):
    source = Path("src/game.c")
    source.write_text(source.read_text().replace(f'"{name}", {old})', f'"{name}", {new})'))


with playing(RESTARTING):
    wait_for_line("a 1 b 1")
    tune("a", 1, 5)
    wait_for_line("a 5 b 1")
    tune("b", 1, 2)
    wait_for_line("a 5 b 2")
    assert len(output()) == 3, output()

for execs in ["1", "0"]:
    with playing(HELPED.replace("EXECS", execs)):
        wait_for_line("helper 7")
        for a in range(2, 7):
            tune("a", a - 1, a)
            wait_for_line(f"a {a}")
