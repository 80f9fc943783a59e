#!/usr/bin/env python3
"""Draws tangles of links, and checks which ones retune refuses against where Linux takes them."""
import errno
import os
import random
import re
from pathlib import Path

from harness import builds, log, start_afresh, wait_for, watching

rng = random.Random(1)
FOLDERS = ["src", "src/ai", "src/.cache", "src2", "lib"]
LINKS = ["src/a", "src/b", "src/ai/c", "src/.d", "src/.cache/e", "lib/f"]
WATCHED = LINKS[:3]


def draw_target(link):
    top = Path.cwd()
    path = rng.choice(LINKS * 2 + FOLDERS + ["src/x.h", "src/missing", "lib/missing", "."])
    target = rng.choice([os.path.relpath(path, Path(link).parent), f"{top}/{path}", f"{top}/alias/{path}"])
    return target + rng.choice(["", "", "", "/..", "/ai", "/./../src//x.h"])


def leads_outside(link):
    try:
        os.stat(link)
    except OSError as error:
        if error.errno == errno.ELOOP:  # A loop leads nowhere.
            return False
    return not Path(os.path.realpath(link)).is_relative_to(Path.cwd() / "src")


outcomes = set()
for _ in range(60):
    start_afresh({"src/x.h": ""})
    for folder in FOLDERS:
        Path(folder).mkdir(exist_ok=True)
    os.symlink(".", "alias")
    os.symlink("src", "sources")
    targets = {link: draw_target(link) for link in LINKS}
    for link, target in targets.items():
        os.symlink(target, link)

    expected = {link.removeprefix("src") for link in WATCHED if leads_outside(link)}
    with watching("true", "true", folder=rng.choice(["src", "sources", "./lib/../src/"])) as watcher:
        wait_for(lambda: watcher.poll() is not None or builds() > 0)
        assert set(re.findall(r"--ignore (\S+)", log())) == expected, (expected, targets, log())
        assert watcher.poll() == (1 if expected else None) and builds() == (0 if expected else 1)
    outcomes.add(len(expected))

assert outcomes == {0, 1, 2, 3}
