#!/usr/bin/env python3
"""Checks that a number that came down the pipe has the same bits as when it's compiled."""
import random
from pathlib import Path

from harness import COMPILE, log, output, wait_for, watching

rng = random.Random(1)
marks = [("FLOAT", n) for n in ["-0.0", "-0", "1e-40", "7.038531e-26", "7.038531e-26f", "0x1ef"]]
for _ in range(300):
    sign = rng.choice(["", "-", "+"])
    whole = rng.getrandbits(rng.randint(1, 31))
    marks.append(("INT", sign + rng.choice(["{}", "{:#x}", "0{:o}", "{:#b}", "{}L"]).format(whole)))
    marks.append(("FLOAT", f"{sign}{rng.getrandbits(rng.randint(1, 62))}"))
    marks.append(("FLOAT", f"{sign}{rng.random():.20f}e{rng.randint(-30, 30)}{rng.choice(['', 'f'])}"))

marks += [("INT", n) for n in ["2147483647", "-2147483648", "16777217"]]

# A mark falls back on its compiled number. So the game also asks by name with a fallback that no
# mark has, and can then only be right if the value came down the pipe.
Path("src").mkdir()
Path("src/game.c").write_text(
    r"""
#include <math.h>
#include <stdio.h>
#include <string.h>
#include "tune.h"
#define CHECK(type, tuned, number) \
  { type a = tuned, b = (type)(number); if (memcmp(&a, &b, sizeof a)) puts(#number); }
#define SENT_INT(name) tune_int(name, -2147483647)
#define SENT_FLOAT(name) tune_float(name, NAN)
int main(void) {
"""
    + "".join(
        f'CHECK({kind.lower()}, TUNE_{kind}("n{index}", {number}), {number})\n'
        f'CHECK({kind.lower()}, SENT_{kind}("n{index}"), {number})\n'
        for index, (kind, number) in enumerate(marks)
    )
    + 'printf("%g\\n", tune_float("n5", 0));\n}\n'
)

with watching(f"{COMPILE} src/game.c -o game", "./game"):
    wait_for(lambda: "the game finished" in log())
    assert f"sent {len(marks)} values" in log(), log()
    assert output() == ["495"], output()
