#!/usr/bin/env python3
"""Misspells numbers, and checks that they're tunable just when a real compiler accepts them."""
import itertools
import re
import subprocess
from pathlib import Path

from harness import output, wait_for, watching


def in_any_case(literal):
    return map("".join, itertools.product(*({c, c.upper()} for c in literal)))


def with_separators(literal):
    for count in range(3):
        for places in itertools.combinations_with_replacement(range(1, len(literal) + 1), count):
            yield "".join(c + "'" * places.count(at) for at, c in enumerate(literal, 1))


numbers = "0 120 017 0x1e 0xbf1 0b10 12u 12ll 1ull 0xfllu 12.34 .55f 10. 08.5 12e10 1.e-10f".split()
literals = sorted({b for n in numbers for a in in_any_case(n) for b in with_separators(a)})

# A quote that isn't closed swallows the rest of its line, so each number has a line to itself.
Path("all.c").write_text("".join(f"float f{n}(void) {{ return\n{x}\n; }}\n" for n, x in enumerate(literals)))
command = ["cc", "-std=c2x", "-fsyntax-only", "-fno-diagnostics-show-caret", "all.c"]
errors = subprocess.run(command, capture_output=True, text=True).stderr
refused = {literals[(int(line) - 1) // 3] for line in re.findall(r"all\.c:(\d+):\d+: error", errors)}
assert "12'U" in refused and "1'20" not in refused, errors[:2000]

Path("src").mkdir()
Path("src/game.c").write_text("".join(f'TUNE_FLOAT("{n}", {x})\n' for n, x in enumerate(literals)))
with watching("true", "cat"):
    wait_for(lambda: output()[-1:] == [""])
    sent = {literals[int(line.split()[0])] for line in output() if line}

wrong = [x for x in literals if (x in sent) == (x in refused)]
assert not wrong, f"{len(wrong)} of {len(literals)} are misjudged, such as {wrong[0]} and {wrong[-1]}"
