#!/usr/bin/env python3
"""Makes saves meet the compiler's read. The build does the saving itself, to get the timing right."""
import time

from harness import builds, log, output, start_afresh, wait_for, watching

CODE = 'TUNE_INT("jump", 4)'


def run(first_read):
    """Runs a build that goes by file times, and that does `first_read` the first time."""
    start_afresh({"src/game.c": CODE + "\n"})
    build = f"""
    if test ! -e object -o src/game.c -nt object; then
      trap '' TERM
      if test -e object; then read code < src/game.c; else {first_read}; fi
      echo "$code" > object
    fi
    test -n "$(cat object)" && cp object game
    """
    with watching(build, "cat game; read value; echo $value"):
        wait_for(lambda: "the game finished" in log())
    return output()


# An edit is read and undone. With no pause, it's usually gone before the watcher can read it.
for pause in ["true", "sleep 0.03"] * 3:
    edit = f"echo edited > src/game.c; read code < src/game.c; {pause}"
    assert run(f"{edit}; echo '{CODE}' > src/game.c") == [CODE, "jump 4"], log()
    assert builds() == 2

rename = (
    f"echo edited > src/.a; echo '{CODE}' > src/.b;"
    "mv src/.a src/game.c; read code < src/game.c; mv src/.b src/game.c"
)
assert run(rename) == [CODE, "jump 4"], log()
assert builds() == 2

# Only the number is saved, but the file is empty or missing when it's read. The object is then
# empty and newer than its source, so the second build would skip it, were its time not mended.
TUNED = CODE.replace("4", "5")
for save in [
    f"{{ read code < src/game.c; echo '{TUNED}'; }} > src/game.c",
    f"mv src/game.c backup; read code < src/game.c; echo '{TUNED}' > src/game.c",
]:
    assert run(save) == [TUNED, "jump 5"], log()
    assert builds() == 2 and "trying again" in log(), log()

# A build that's broken, and that rewrites a watched file with what it had, is given up on.
with watching("cat src/game.c > same; cat same > src/game.c; false", "true"):
    wait_for(lambda: log().count("the build failed") == 4)
    time.sleep(0.5)
    assert builds() == 4, log()
