#!/usr/bin/env python3
"""Copies a colleague's files in twice, with their dates, under a real make."""
from pathlib import Path

from harness import log, output, shell, start_afresh, wait_for, watching

MAKEFILE = """
game: a.o b.o ; cc a.o b.o -o game
a.o: src/a.c ; touch compiling; sleep 1; cc -c src/a.c
b.o: src/b.c ; cc -c src/b.c
"""
MAIN = '#include <stdio.h>\nint main(void) { puts("WORD"); }\n'


def set_up(their_a):
    start_afresh({
        "Makefile": MAKEFILE,
        "src/a.c": "int a = 1;",
        "src/b.c": MAIN.replace("WORD", "old"),
        "theirs/a.c": their_a,
        "theirs/b.c": MAIN.replace("WORD", "NEW"),
    })
    shell("touch -d yesterday theirs/b.c")
    return watching("make -s", "./game")


def check_second_game():
    wait_for(lambda: len(output()) == 2)
    assert output() == ["old", "NEW"], f"{output()}\n{log()}"


with set_up("int a = ;"):
    wait_for(lambda: "the game finished" in log())
    shell("cp -p theirs/* src/")
    wait_for(lambda: "the build failed" in log())
    Path("theirs/a.c").write_text("int a = 2;")
    shell("cp -p theirs/* src/")
    check_second_game()

with set_up("int a = 2;"):
    wait_for(lambda: "the game finished" in log())
    shell("rm compiling; cp -p theirs/* src/")
    wait_for(Path("compiling").exists)
    shell("cp -p theirs/b.c src/")
    check_second_game()
