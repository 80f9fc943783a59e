#!/usr/bin/env python3
"""Checks with a real compiler that a value doesn't reach another mark that has the same name."""
import itertools
from pathlib import Path

from harness import COMPILE, log, output, wait_for, watching

# Ways to write the name "x@", where @ is the case's number, and kinds of file to write it in.
spellings = ['"x@"', "NAME_@", '"x" "@"', '"" "x@"', '("x@")', r'"\170@"', 'u8"x@"', "QUOTE(x@)"]
extensions = ["h", "inc", "def", "tcc", "txx", "cu", "cuh", "m", "mm", "INC"]
cases = list(itertools.product(["INT", "FLOAT"], spellings, extensions))

Path("src").mkdir()
body = ""
for n, (kind, spelling, extension) in enumerate(cases):
    other = f'#define NAME_@ "x@"\nsecond = TUNE_{kind}({spelling}, 2);\n'
    Path(f"src/{n}.{extension}").write_text(other.replace("@", str(n)))
    body += f'#include "{n}.{extension}"\n'
    body += f'first = TUNE_{kind}("x{n}", 1); printf("%g %g\\n", first, second);\n'

Path("src/game.c").write_text(f"""
#include <stdio.h>
#include "tune.h"
#define QUOTE(name) #name
int main(void) {{
  double first, second;
{body}
}}
""")

with watching(f"{COMPILE} src/game.c -o game", "./game"):
    wait_for(lambda: "the game finished" in log())
    wrong = [case for case, line in zip(cases, output(), strict=True) if line != "1 2"]
    assert not wrong, f"{len(wrong)} of {len(cases)} got another mark's value, such as {wrong[0]}"
    for n, (_, _, extension) in enumerate(cases):
        assert f"warning: {n}.{extension}: " in log(), cases[n]
