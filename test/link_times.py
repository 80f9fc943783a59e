#!/usr/bin/env python3
"""Points links elsewhere in each way, and checks which files a build then sees as new."""
import os
from pathlib import Path

from harness import log, start_afresh, wait_for, watching

OLD = 1_000_000_000
FILES = ["src/easy/a.h", "src/hard/a.h", "src/hard/ai/b.h", "src/hard/.c.h", "src/boss.h", "src/d.h", "out/a.h"]
HARD = {"src/hard/a.h", "src/hard/ai/b.h", "src/boss.h"}

# The links that there are at first, the one that's changed, and the watched files behind it.
cases = [
    ({"level.h": "easy/a.h"}, ("level.h", "hard/a.h"), {"src/hard/a.h"}),
    ({}, ("level.h", "$PWD/src/hard/a.h"), {"src/hard/a.h"}),
    ({"level": "easy"}, ("level", "hard"), HARD),
    ({"level.h": "easy/a.h", "next": "hard/a.h"}, ("level.h", "next"), {"src/hard/a.h"}),
    ({"level.h": "now/a.h", "now": "easy"}, ("now", "hard"), HARD),
    ({"level.h": ".now/a.h", ".now": "easy"}, (".now", "hard"), {"src/hard/a.h"}),
    ({"level.h": "easy/a.h"}, ("level.h", "hard/.c.h"), set()),
    ({"level.h": "easy/a.h"}, ("level.h", "../out/a.h"), set()),
    ({"level": ".now", ".now": "easy"}, (".now", "../out"), set()),
]

for n, (links, (link, target), behind) in enumerate(cases):
    start_afresh({file: file for file in FILES})
    target = target.replace("$PWD", os.getcwd())
    for file in FILES:
        os.utime(file, (OLD, OLD))
    for at, to in {"hard/boss.h": "../boss.h", "hard/ai/up": "..", **links}.items():
        os.symlink(to, f"src/{at}")

    with watching(f"find {' '.join(FILES)} -newermt 2020-01-01 > new", "true"):
        wait_for(lambda: "the game finished" in log())
        assert Path("new").read_text() == ""
        if n % 2 and link in links:
            os.remove(f"src/{link}")
            os.symlink(target, f"src/{link}")
        else:
            os.symlink(target, "link")
            os.rename("link", f"src/{link}")

        wait_for(lambda: log().count("the game finished") == 2)
        assert set(Path("new").read_text().split()) == behind, (links, link, Path("new").read_text())
        assert ("leads outside" in log()) == target.startswith("../out"), log()
        assert all(Path(file).read_text() == file for file in FILES)
