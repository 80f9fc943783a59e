# Reviews
Bugs 1 and 2 of the first review, and 2 to 5 of the second, have since been fixed. The rest are open.

## 2027-01-08, of 4e7a647
I ran the built program with real files, make, cc and the client. I tried saves by vim, sed, perl,
mmap and `cp -p`; moved, swapped and linked folders; lost events; slow, deaf and paused games; failing
builds; `--hold`; 60,000 files, 5,000 links and a 20 GB asset; and the gaps that README.md and
NOTES.md name. I also compared the last game with the files after 80 random runs of saves and
commands. Three differed, which led to bug 1. With no old dates on the saves, all 80 agreed.

Below, retune watches src/, and a.c and b.c are TICKET.md's unless it says otherwise.

### Bugs, worst first
1. **Copying files in twice, with their dates, starts a game with old code.**
   - Input: `--build make`, with a rule each for a.o and b.o, in that order. src/b.c prints `old`.
     theirs/b.c prints `NEW`, and is dated yesterday. theirs/a.c has a syntax error. Run
     `cp -p theirs/* src/`, and let the build fail. Mend theirs/a.c, and run the same `cp -p` again.
   - Right: the new game prints `NEW`. Changed code is always built (NOTES.md, rule 4), and retune
     promises to keep make from skipping a file with new code.
   - Seen: `the build finished` and `starting the game`, and it prints `old`, with no warning. With
     `--hold`, after `restart`, `status` says `game current, build ready`. No failure is needed: it also
     happens if b.c is copied again while a.c is compiling. With just one copy, the game prints `NEW`.
2. **Edits go unseen once the folder's path leads to another folder.**
   - Input: watch p/src, run `mv p old; cp -r old p`, as for a fresh checkout, and then change a number
     and the code in p/src/b.c. Or watch a link src to v1, point it at v2, and change src/b.c's code.
   - Right: the value is sent and the code is rebuilt (rules 4 and 5), or retune exits with 1, as it
     does when src itself is moved. README.md's limits don't have this case.
   - Seen: retune runs on and logs nothing (I waited 12 s in the first case). The game stays as it was.
3. **An edit through a hard link's other name goes unseen.**
   - Input: `ln lib/a.c src/a.c`, start retune, and change a number and the code in lib/a.c, in place.
   - Right: a rebuild, or a warning at the start, as for a symbolic link. src/a.c has changed, rule 7
     counts such a file as inside the folder, and README.md's limits don't have this case.
   - Seen: nothing is logged, sent or built, and the game keeps the old code and number.
4. **A game whose pipe is full is killed without a chance to save.**
   - Input: a C game saves its progress on SIGTERM, reads `startup.w`, and then doesn't poll, as if
     paused. In one save, change 3,000 marks such as `enemy.number123.speed`. Then change `startup.w`.
   - Right: "SIGTERM, and 3 s later SIGKILL" (NOTES.md, which also allows for a full pipe).
   - Seen: the game is gone at once, and its handler never runs. With 2,000 marks, it does run. The
     same happens to a game that hasn't yet read a first batch of 4,000 values.
5. **A startup restart waits for a needless build, with no game running.**
   - Input: the game ignores SIGTERM. Save 640 as 800. While the game is stopping, change b.c's g to
     k, and 0.7 s later change it back.
   - Right: the new game starts with no build, since none has started since the game's own, which was
     of the current code (TICKET.md, README.md and NOTES.md all say so).
   - Seen: `the game was stopped`, and then `building`. The new game only starts after that.
6. **A comment causes a rebuild if its line has a lone apostrophe.**
   - Input: in `#pragma region Player's moves // old`, change `old` to `new`. Or change the comment in
     `it's off // one`, under `#if 0`.
   - Right: nothing happens (SPEC.md, and rule 1, whose exceptions don't have this). g++ warns of
     the apostrophe, but accepts both versions and makes the same object file from each.
   - Seen: `code changed in b.c`, a build and a restart.

### For the owner to decide
README.md or NOTES.md names each of these, and I saw each happen.
- A build that reads a file in the middle of a save, and succeeds, gives a game without that file's
  code and no warning. A startup restart then uses the same build again.
- A mark that isn't found takes the value of another with its name. `K(a, 10)`, where K makes the name
  by `#n`, gave 1, with a warning that only calls it untunable. With `TUNE_##t`, `ALL(TUNE_INT)` or a
  mark in a .tbl file, there's no warning.
- An edit that's made and undone by two renames while retune is paused ends up in the game.
- Edits behind a link to an ignored file aren't seen, nor is repointing a link on the way that's
  outside. The only warning is the one that harmless links get too.
- Under `--hold`, a startup number logs `sent`, and `status` says `game current`. So the designer is
  misled just as TICKET.md describes.
- If a number is saved by rename during a build that then fails, and the game has that file's code,
  the build isn't tried again, even if the number was the fault. Saved in place, it is.
- Touching a 20 GB asset held up tuning for 25 s. A 50 MB array in a .inc or a .h took 1.2 GB.

These aren't named anywhere.
- README.md's `static const int width = TUNE_INT("startup.width", 640);` only compiles as C++. At the
  top of a C file, it's refused: "initializer element is not constant".
- A backup named b.c.bak isn't among the editors' backups that are ignored, so tuning with
  `sed -i.bak` rebuilds.
- If one file has 10,000 tunable marks and 10,000 whose names are shared, tuning any file takes 1.2 s.
  With 25,000 of each, it takes 8 s.
- If broken code is saved while a game is stopping for a startup number, no game runs until it's mended.

## 2027-01-08, again, of 35f8335
The code is as it was, so I looked where the review above didn't. I tried large folders arriving, files
that come and go during a build, other encodings, odd file names and 40 odd literals; games that use
the terminal, run behind a shell or start another copy of the client; job control; running out of
watches; and 150 restarts, for leaks. I also compared the last game with the files after 300 random
runs that moved, swapped and copied folders during builds. One differed, which led to bug 1.

### Bugs, worst first
1. **A source that's moved in and out again during a build stays in the game.**
   - Input: `--build 'sleep 1.5; cc src/*.c -o game; sleep 3'`. cheat.c, outside src/, has a constructor
     that prints `CHEAT`. As the build starts, open the asset src/level.dat for writing, as a slow
     export would. 0.5 s later run `mv cheat.c src`, and 2 s after that `mv src/cheat.c .`. Then write
     the asset's old contents, and close it.
   - Right: the build starts over. NOTES.md says so of "a C or C++ file that's added and removed
     again", and rule 4 rules out a game from a build whose code changed while it ran. README.md's limit
     on two renames doesn't apply, since retune had 2 s to wake.
   - Seen: the game prints `CHEAT`, with no warning. With `--hold`, `status` says `game current, build
     ready`. The same happens if comments are being saved in place of the export, or in a quiet folder
     if the file stays for 30 ms. With `rm` for the second `mv`, all three start the build over.
2. **In a Shift-JIS file, a change of code can be taken for a comment.**
   - Input: save this as CP932, and build with `cc -Wall -Werror -finput-charset=cp932`. Change 5 to 9.

         int lives = 3;
         // 無敵機能
         lives = 5;
         printf("lives %d\n", lives);

   - Right: a rebuild, since any other change always requires one (SPEC.md). Neither README.md nor
     NOTES.md limits the encoding. By hand, the same command gives a game that prints `lives 9`.
   - Seen: nothing is logged or built, and the game that printed `lives 5` runs on. The second byte of
     能 is that of a backslash. In an ASCII file, under `-std=c11`, changing the comment `// why??/` to
     `// why??` is missed too, though it brings the next line back into the program.
3. **With 20,000 files, retune spoils its own builds, and make compiles everything again.**
   - Input: `--build make`, with eight C files that take 0.5 s each, all up to date. While the game runs,
     move a folder of 20,000 small assets into src/, with one `mv`. Do nothing more.
   - Right: one build, in which make has nothing to do. That's so with 15,000 assets, and takes 1 s.
   - Seen: five builds in a row are spoiled, each with `code may have changed in f0.c`, which nobody
     edited. The warning then advises `--ignore /f0.c`, which would hide that source's edits. The sixth
     build compiles all eight files, and the game starts after 16 s. For a real game that's a full
     rebuild. If the assets are there already, one `chmod -R g+w src` during a build does the same.
4. **A game that runs itself again, or starts a helper with marks, hangs and then loses values.**
   - Input: a C game with the client prints the marks `a` and `b`, both 1. Tune `a` to 5. The game polls,
     and then calls `execl` on its own file, as a "restart" in its menu might. Later, tune `b` to 2.
   - Right: it goes on at once, and ends up with `a` 5 and `b` 2 (rule 5). README.md only asks that the
     game stay in the foreground, which it does.
   - Seen: it hangs at its first mark until `b` is saved, 6 s later, and then prints `a 1 b 2`. A helper
     that's started by `fork` and `execl` hangs in the same way. It then took one save's value, which
     retune logged as `sent` and the game never got.
5. **The folder's removal goes unnoticed if a process is in it.**
   - Input: leave a process in src/, as a shell or an editor might be. Run
     `rm src/*; sleep 1; rmdir src; mkdir src`, and save a new src/b.c.
   - Right: retune exits with 1 (NOTES.md), as it does after a quick `rm -r`, or it builds the new file.
   - Seen: it builds the empty folder, and then runs on and logs nothing (I waited 12 s). That process
     can be the game, or retune itself when FOLDER is `.`. This is close to bug 2 of the review above.

### For the owner to decide
I saw each of these happen, and neither README.md nor NOTES.md warns of it.
- A game that uses the terminal can't run. One that starts curses, or reads /dev/tty, is ended at once
  with `the game was stopped, since it tried to use the terminal`.
- If the only change is a removed file, and its build fails because a Makefile outside FOLDER still
  lists it, then mending the Makefile leaves no "file with the new code" to save. Saving comments,
  numbers and a startup number tried no build. The last logged `sent`, and restarted nothing.
- When the system runs out of watches for a new folder, retune exits, and so stops the game. It says
  `"src": too many files are open`, which points at the wrong limit. I injected that error by strace.
- A file whose path is 6,000 bytes long is read when it arrives, but tuning it then does nothing.
