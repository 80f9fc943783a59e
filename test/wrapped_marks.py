#!/usr/bin/env python3
"""Checks with a real compiler that a value doesn't reach a mark that a macro stands for."""
import itertools
from pathlib import Path

from harness import COMPILE, builds, log, output, start_afresh, wait_for, wait_for_line, watching

GAME = r"""
#include <stdio.h>
#include "tune.h"
#define KNOB(n, v) TUNE_INT(n, v)
int main(void) {
  printf("%d %d %d\n", TUNE_INT("speed", SPEED), KNOB("speed", 2), TUNE_INT("hp", HP));
}
"""


def save(speed, hp):
    Path("src/game.c").write_text(GAME.replace("SPEED", speed).replace("HP", hp))


Path("src").mkdir()
save("1", "5")
with watching(f"{COMPILE} src/game.c -o game", "./game"):
    wait_for_line("1 2 5")
    assert "warning: game.c: speed isn't tunable" in log(), log()
    save("1", "6")
    wait_for_line("1 2 6")
    assert builds() == 1
    save("7", "6")
    wait_for_line("7 2 6")
    assert builds() == 2

# One such macro protects a whole project, so each gets a project of its own.
macros = [
    ("h", "#define KNOB(n, v) TUNE_INT(n, v)"),
    ("h", "#define KNOB TUNE_INT"),
    ("inc", "#define KNOB(...) TUNE_FLOAT(__VA_ARGS__)"),
    ("h", '%: /* */ define KNOB(n, v) \\\n (0 * TUNE_INT("zero", 0) + TUNE_FLOAT(n, v))'),
    ("h", "#define CALL(mark, n, v) mark(n, v)\n#define KNOB(n, v) CALL(TUNE_INT, n, v)"),
]

# Ways to hand it the name "x@", where @ is the case's number, and kinds of file to do that in.
uses = [
    'second = KNOB("x@", 2);',
    'second = KNOB(/* */ "x\\\n@", 1 + 1);',
    '#define NAME_@ "x@"\nsecond = KNOB(NAME_@, 2);',
    '#define ROW_@(column) column("x@", 2)\nsecond = ROW_@(KNOB);',
]
cases = list(itertools.product(uses, ["h", "def"]))

for macro_extension, macro in macros:
    start_afresh({f"src/knob.{macro_extension}": macro + "\n"})
    body = f'#include "knob.{macro_extension}"\nint first, second;\n'
    for n, (use, extension) in enumerate(cases):
        Path(f"src/{n}.{extension}").write_text(use.replace("@", str(n)) + "\n")
        body += f'#include "{n}.{extension}"\n'
        body += f'first = TUNE_INT("x{n}", 1); printf("%d %d\\n", first, second);\n'
    Path("src/game.c").write_text(f'#include <stdio.h>\n#include "tune.h"\nint main(void) {{\n{body}}}\n')

    with watching(f"{COMPILE} src/game.c -o game", "./game"):
        wait_for(lambda: "the game finished" in log())
        wrong = [case for case, line in zip(cases, output(), strict=True) if line != "1 2"]
        assert not wrong, f"with {macro}, {len(wrong)} of {len(cases)} got another mark's value"
