# Notes

## Open questions about the spec
- **Which language are the sources in?** Taken to be C or C++. Any other file in the watched folder
  is compared byte for byte, so a new comment in a Makefile or a shader does cause a rebuild.
- **How is a number marked?** By name, as in `TUNE_FLOAT("player.jump", 4.5)`. Unlike a line number,
  a name doesn't move when a comment is added.
- **Who starts the game?** The watcher does, since it has to know what the game was built from. So
  a successful rebuild restarts the game without asking.
- **What about spacing that a program can see?** `__LINE__` and a macro's `#argument` depend on
  spacing. The spec says that spacing never causes a rebuild, so they lag until the next one.

## Rules that must always hold
1. Changing comments or spacing never causes a rebuild, and never sends a value.
2. Changing only tunable numbers sends their new values, with no rebuild.
3. A value only ever goes to the setting that it was written for.
4. Any other change causes a rebuild, and a game is never started from a build that failed or whose
   code changed while it ran.
5. Tuning that's done during a build reaches the new game.
6. Undoing an edit sends the original value back.
7. The watcher never changes what's in a source file.
