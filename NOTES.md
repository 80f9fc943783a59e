# Notes

## Rules that must always hold
1. Changing comments or spacing in a C or C++ file never causes a rebuild, and never sends a value.
   So `__LINE__` and a macro's `#argument` lag until the next build. The exceptions:
   - Any other file is compared byte for byte, so a comment in a Makefile or a shader does rebuild.
     So is a doubtful one, as README.md defines it.
   - Any save of a file whose code the game lacks gets a failed build tried again.
   - A build starts over if a save during it can't be checked, or gives new code an old date.
2. Changing only tunable numbers sends their new values, with no rebuild, and undoing that sends the
   original ones back. Numbers are only tunable in C or C++, and rule 1's exceptions apply here too.
   A startup number may go to a new game instead, which needs a build if one has started since the
   game's own.
3. A value never reaches a number that it wasn't written for, within README.md's limits.
4. Any other change causes a rebuild, so once the saves stop, changed code is always built. Whatever
   is typed, a game only starts from a successful build of the current code, and never from one whose
   code changed while it ran. The exceptions:
   - Spacing that only `__LINE__` or `#argument` can see doesn't count as a change.
   - A build that succeeds is trusted, even if it may have read a half-saved file. The watcher can't
     see when the compiler reads, and distrusting such builds would make tuning start them over.
   - The edits that README.md says aren't seen.
5. A new game has the code that's in the folder, whatever dates the files were given while the
   watcher was running. It warns if it isn't allowed to set a file's time.
6. A new game is first sent every tuned value, and once the saves stop, the game has them all,
   including those from during a build. A held game gets every value that's tuned in a file whose code
   it has, and no other.
7. The game gets its values whatever other programs it starts, and so does a program with the client
   that it runs in its own place. No other process waits, within README.md's limits.
8. One save causes one restart at most. A game that has the current code is never restarted by
   comments, by spacing or by tuning numbers other than startup ones.
9. With `--hold`, the watcher never stops a game while it's watching, except once for each restart
   that was asked for and not canceled. Nothing that's typed reaches the game or the build.
10. The watcher never changes what's in a file, or the time of a file outside its folder. A file with
    a hard link in the folder is inside it.
11. Nothing that the watcher itself does ever spoils a build, however many files' times it sets. A log
    that you redirect into the folder has to be ignored, like anything else that's written there.

## Other rules

### Marks and code
- A tunable number is one literal, with an optional sign, that fits its mark's `int` or `float`.
  Hexadecimal floats, long doubles and negated unsigned numbers aren't tunable. Nor is a literal that
  no compiler accepts, such as `9'U`, whose `'` isn't between two digits.
- A mark's name is one plain string, and not a macro, of ASCII letters, digits and `_ . / : -`.
- A mark that breaks either rule, or shares its name with another (even under `#if 0`), gets a
  warning, and editing its number causes a rebuild. The other mark needn't be tunable.
- While any `#define` uses a marker without a plain name, as `#define KNOB(n, v) TUNE_INT(n, v)` and
  `#define KNOB TUNE_INT` do, a name is also shared if the same string stands anywhere else. Both
  are looked for in the files that are searched for marks, and not in comments. `KNOB("speed", 2)`
  itself is code.
- Spacing that changes the tokens is code: `a + ++b` and `a++ + b`, `> >` and `>>`, the end of a `#`
  line, and a space before a macro's parameters. The tokens are C++'s even in a C file, so that
  includes `"%"PRIu64` and `"%" PRIu64`.
- A file is C or C++ by its extension. They're listed in src/sources.stet, as are some that may be,
  such as .inc and .cu. Those are compared byte for byte, and their marks count as untunable.
  Both kinds are searched for marks. Memory doesn't grow with the size of any other file.
- A doubtful file gets one warning, at the start or when it becomes doubtful, and none for its marks.
  Their names still count as shared, if they're found with or without `??/` as a backslash, and with
  the file read byte by byte, as Shift-JIS or as GBK. Either kind of quote can make a file doubtful.
- Adding, removing or renaming a file is a change of code, and so is a file's becoming unreadable.

### Saves
- A save counts once its file is closed and the folder has been quiet for 100 ms. An edit that's
  undone within that time does nothing, unless a build is running. A new link or pipe has nothing to
  close, so it counts like a file that's renamed into place.
- However busy the folder is, a finished save counts within 10 s, and typically 6. A file that's
  open, missing or has other code may be in the middle of a save, so it's left as it was until it
  has been so for 5 s. If that's true of one file after another for 10 s, there's a warning.

### Builds
- A change of code stops a running build, even if it's undone at once, and so does a C or C++ file
  that's added and removed again. Another build starts, unless the code is back to the game's and no
  restart has been asked for or is needed for a startup number.
- A save during a build can't be checked if the next replaces it before it's read, typically within a
  millisecond, or if the system loses events. The build then starts over once, since a needless build
  does less harm than a wrong game.
- A failed build is tried again when the code changes, when `restart` is typed, or when a file whose
  code the game lacks is saved, even unchanged, since a compiler can refuse spacing, a comment or a
  number. With no game running, that's any file. If the game has the current code and still needs a
  restart for a startup number, a change of any startup number tries again too. No other save does,
  or tuning would rebuild for as long as the code is broken. It's tried again at once if a file whose
  code the game lacks was saved while it ran, or if any file was half written or missing at some
  moment, as in any save that isn't a rename. With no change of code or a number, that happens three
  times in a row at most. All this is only while a new game is wanted, so comments alone don't try a
  failed `restart` again if the game is current or has quit.
- A build is spoiled if a change stops it or voids its result, which includes a failure that's tried
  again at once. Any other end resets the count. The pause after five in a row holds for `restart`
  too, and its warning offers `--ignore` for a file that spoiled the last, unless a loss of events
  did. Tuning goes on meanwhile, and the watcher never gives up.

### File times
- When a build is needed, a file that has new code, or that the last build may have misread, gets the
  current time unless it's newer than that build's end. So do the watched files that a link leads to,
  if it's new or was pointed elsewhere, even by way of a hidden link. An editor may then say that a
  file changed on disk. Until a build succeeds, such a file gets the current time again whenever it's
  given a date that old, and a running build starts over, even if only a number or a comment changed.
- After a loss of events, a build may have misread just the files that the system says have changed
  since about its start, those in folders that have, and those behind links. A change of mode counts,
  so a `chmod -R` that loses events gets all that it reached compiled again.

### The game
- A startup number is a tunable one whose name begins with exactly `startup.`. Just before a game is
  stopped for such numbers, `restarting for NAME` gives the first of them, sorted by bytes. A game that
  lacks the current code is replaced for its code, with no such line. While the restart waits for a
  build, the game is tuned as usual, and it stays if its startup numbers are back by the build's end.
- Saves made while a game is stopping go to the next one, and add no restart.
- A game that has quit starts again at the next change of a number or of code, or on `restart`. If it
  lacked the current code, or was to be restarted for a startup number, its replacement starts as soon
  as the code is built.
- A number is waiting if a game is running, lacks the code of its file, and wasn't last sent that
  value, so a new mark waits too. It's logged once when it begins to wait or its value changes.
- More than ten `sent` or `waiting` lines at once become a count of just those lines, except in the
  answer to `status`. The `waiting` lines are sorted by name.
- If the game stops reading and its pipe fills, it gets the latest values when it reads again.
- If the first process to read a mark ends, no other becomes the game until the watcher starts one.
  A fork keeps the values that it had, and a program that's started anew has its compiled ones.
- A build or a game is stopped by SIGTERM, and 3 s later by SIGKILL, along with all that it started.

### Holding
- `ready: type restart` is logged once for each successful build that leaves a game with other code
  running, unless a restart has been asked for and isn't canceled in time.
- Commands act in order. One takes a tenth of a second or two, or in a busy folder about as long as a
  save. Without `--hold`, no input is read.
- Tabs and a carriage return count as spaces around a command. When the input ends, a last
  unfinished line counts, and holding goes on. So it does if the input can't be read, with a warning.
- `status` calls a build that's being stopped `running`, until it has ended.
- `restart` needs a build unless the last one succeeded and no code has changed since, even code that
  was undone. The request stands until a game starts, it's canceled, or a build fails and isn't tried
  again at once. Once the old game has been told to stop, it can't be canceled, even if the new one
  then has to wait for another build.
- `cancel` leaves a running build alone, and a game that had quit stays closed.
- No game is started or stopped while a `restart` or `cancel` that has been read is waiting its turn.
  So a `cancel` right behind a `restart` keeps the game, if it's read before that's told to stop.

### Links and the folder
- A link leads outside the folder if it finally does, even if its target is missing. One that appears
  after the start gets a warning with the same message. Any other link, even a loop, gets a warning
  that it isn't followed: its target is watched under its own name.
- The watcher exits within 10 s once FOLDER, as it was typed, leads to another folder or to none. It
  looks every second, and before it acts. It runs on if FOLDER leads to the same folder by another way.
- It exits with 1 if at the start FOLDER is missing, isn't a folder or has a link to the outside, and
  with 2 for a wrong option.
