# retune
Change a game's numbers in its C or C++ source while it runs. On Linux, retune builds the game,
starts it, and compares each file that you save with the version that the game was built from.

| You change | retune |
|-|-|
| a marked number, or undo that | sends the value to the game, in about a tenth of a second |
| comments or spacing | does nothing |
| anything else | rebuilds, restarts the game, and replays the tuning that you did meanwhile |

## Try it
    stet build -o tmp/retune
    tmp/retune demo --build 'cc demo/jump.c client/tune.c -o tmp/jump' --game tmp/jump

Change `4.5` in demo/jump.c and save, and the jump is drawn again. Change the `'o'`, and it's
rebuilt. Ctrl-C stops everything.

## Use it in your game
Compile client/tune.c with your game, include client/tune.h, and call `tune_poll()` between frames.
Then give each tunable number a name that no other mark has:

    velocity.y = TUNE_FLOAT("player.jump", 4.5);
    lives = TUNE_INT("player.lives", 3);

A mark gives its latest value each time that it's evaluated, so put it where the number is used, and
not in a global's initializer. Ship with `-DTUNE_DISABLED`, which makes the marks constants.

    retune FOLDER --build COMMAND --game COMMAND [--ignore PATTERN]...

Both commands run in `sh`, in the current folder, and the game's has to stay in the foreground.
Everything below FOLDER is watched, apart from hidden files and editors' backups. **Ignore whatever
the build or the game writes there,** or it counts as new code and the build starts over. Patterns
are as in .gitignore: `--ignore '*.o' --ignore /build/`. Links aren't followed.

The pipe is the game's standard input, and `RETUNE_FD=0` tells the game so. Each save is a line of
`NAME VALUE` for each changed number, and then an empty line. A new game is first sent every value,
or just the empty line if there are none. To watch that, pass `--game cat`.

## What's proved
These hold of the decisions in src/session.stet and src/snapshots.stet, given what was read from the
files:
- A game that has the current code isn't rebuilt or restarted. One that lacks it is, unless the build
  of that very code has failed.
- A game is only started after a successful build of the current code. A build doesn't count if a
  change of code was seen while it ran, even one that was undone.
- A value is only sent under its own mark's name, and only if its file still has the game's code.
  No mark in another file, or with another value, has that name.
- From such a file, every setting is sent whose value isn't the last that this game was sent. That
  covers undoing, and tuning during a build.
- A mark that isn't a setting counts as code.

The compiler also checks that retune itself never writes to a file. It only sets files' metadata.

## What's only tested
Splitting files into tokens, and so telling comments, numbers and code apart; the numbers' values,
against a real compiler's; that every mark with a name of its own is a setting; and all the work
with files, processes and the pipe, including client/. The scripts in test/ tune a real C program,
and watch a million lines. NOTES.md has the finer rules.
