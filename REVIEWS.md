# Reviews

## 2027-01-08, of 4e7a647
I ran the built program with real files, make, cc and the client. I tried saves by vim, sed, perl,
mmap and `cp -p`; moved, swapped and linked folders; lost events; slow, deaf and paused games; failing
builds; `--hold`; 60,000 files, 5,000 links and a 20 GB asset; and the gaps that README.md and
NOTES.md name. I also compared the last game with the files after 80 random runs of saves and
commands. Three differed, which led to bug 1. With no old dates on the saves, all 80 agreed.

Below, retune watches src/, and a.c and b.c are TICKET.md's unless it says otherwise.

### Bugs, worst first
1. **Copying files in twice, with their dates, starts a game with old code.**
   - Input: `--build make`, with a rule each for a.o and b.o, in that order. src/b.c prints `old`.
     theirs/b.c prints `NEW`, and is dated yesterday. theirs/a.c has a syntax error. Run
     `cp -p theirs/* src/`, and let the build fail. Mend theirs/a.c, and run the same `cp -p` again.
   - Right: the new game prints `NEW`. Changed code is always built (NOTES.md, rule 4), and retune
     promises to keep make from skipping a file with new code.
   - Seen: `the build finished` and `starting the game`, and it prints `old`, with no warning. With
     `--hold`, after `restart`, `status` says `game current, build ready`. No failure is needed: it also
     happens if b.c is copied again while a.c is compiling. With just one copy, the game prints `NEW`.
2. **Edits go unseen once the folder's path leads to another folder.**
   - Input: watch p/src, run `mv p old; cp -r old p`, as for a fresh checkout, and then change a number
     and the code in p/src/b.c. Or watch a link src to v1, point it at v2, and change src/b.c's code.
   - Right: the value is sent and the code is rebuilt (rules 4 and 5), or retune exits with 1, as it
     does when src itself is moved. README.md's limits don't have this case.
   - Seen: retune runs on and logs nothing (I waited 12 s in the first case). The game stays as it was.
3. **An edit through a hard link's other name goes unseen.**
   - Input: `ln lib/a.c src/a.c`, start retune, and change a number and the code in lib/a.c, in place.
   - Right: a rebuild, or a warning at the start, as for a symbolic link. src/a.c has changed, rule 7
     counts such a file as inside the folder, and README.md's limits don't have this case.
   - Seen: nothing is logged, sent or built, and the game keeps the old code and number.
4. **A game whose pipe is full is killed without a chance to save.**
   - Input: a C game saves its progress on SIGTERM, reads `startup.w`, and then doesn't poll, as if
     paused. In one save, change 3,000 marks such as `enemy.number123.speed`. Then change `startup.w`.
   - Right: "SIGTERM, and 3 s later SIGKILL" (NOTES.md, which also allows for a full pipe).
   - Seen: the game is gone at once, and its handler never runs. With 2,000 marks, it does run. The
     same happens to a game that hasn't yet read a first batch of 4,000 values.
5. **A startup restart waits for a needless build, with no game running.**
   - Input: the game ignores SIGTERM. Save 640 as 800. While the game is stopping, change b.c's g to
     k, and 0.7 s later change it back.
   - Right: the new game starts with no build, since none has started since the game's own, which was
     of the current code (TICKET.md, README.md and NOTES.md all say so).
   - Seen: `the game was stopped`, and then `building`. The new game only starts after that.
6. **A comment causes a rebuild if its line has a lone apostrophe.**
   - Input: in `#pragma region Player's moves // old`, change `old` to `new`. Or change the comment in
     `it's off // one`, under `#if 0`.
   - Right: nothing happens (SPEC.md, and rule 1, whose exceptions don't have this). g++ warns of
     the apostrophe, but accepts both versions and makes the same object file from each.
   - Seen: `code changed in b.c`, a build and a restart.

### For the owner to decide
README.md or NOTES.md names each of these, and I saw each happen.
- A build that reads a file in the middle of a save, and succeeds, gives a game without that file's
  code and no warning. A startup restart then uses the same build again.
- A mark that isn't found takes the value of another with its name. `K(a, 10)`, where K makes the name
  by `#n`, gave 1, with a warning that only calls it untunable. With `TUNE_##t`, `ALL(TUNE_INT)` or a
  mark in a .tbl file, there's no warning.
- An edit that's made and undone by two renames while retune is paused ends up in the game.
- Edits behind a link to an ignored file aren't seen, nor is repointing a link on the way that's
  outside. The only warning is the one that harmless links get too.
- Under `--hold`, a startup number logs `sent`, and `status` says `game current`. So the designer is
  misled just as TICKET.md describes.
- If a number is saved by rename during a build that then fails, and the game has that file's code,
  the build isn't tried again, even if the number was the fault. Saved in place, it is.
- Touching a 20 GB asset held up tuning for 25 s. A 50 MB array in a .inc or a .h took 1.2 GB.

These aren't named anywhere.
- README.md's `static const int width = TUNE_INT("startup.width", 640);` only compiles as C++. At the
  top of a C file, it's refused: "initializer element is not constant".
- A backup named b.c.bak isn't among the editors' backups that are ignored, so tuning with
  `sed -i.bak` rebuilds.
- If one file has 10,000 tunable marks and 10,000 whose names are shared, tuning any file takes 1.2 s.
  With 25,000 of each, it takes 8 s.
- If broken code is saved while a game is stopping for a startup number, no game runs until it's mended.
