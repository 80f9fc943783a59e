# Notes

## Open questions about the spec
- Should files that were copied in with old dates while retune wasn't running be made new when it
  starts? It can't tell them from files that have been built, so that could compile the whole game at
  each fresh start. For now they're left alone, and make may skip them.
- Should tuning survive a game that closes all its descriptors before it runs itself again? Values
  can't wait on standard input, where any helper could take them, so that would need a second way to
  reach the watcher. For now such a program goes on at once, but untuned.

## Rules that must always hold
1. Changing comments or spacing in a C or C++ file never causes a rebuild, and never sends a value.
   So `__LINE__` and a macro's `#argument` lag until the next build. The exceptions:
   - Any other file is compared byte for byte, so a comment in a Makefile or a shader does rebuild.
     So is a doubtful one, as README.md defines it.
   - Any save of a file whose code the game lacks gets a failed build tried again.
   - A build starts over if a save during it can't be checked, or gives new code an old date.
2. Changing only tunable numbers sends their new values, with no rebuild. Numbers are only tunable
   in C or C++, and rule 1's exceptions apply here too. A startup number may restart the game in
   place of being sent, and that needs a build if one has started since the game's own.
3. A value never reaches a number that it wasn't written for, within README.md's limits.
4. Any other change causes a rebuild, so once the saves stop, changed code is always built. A game is
   never started from a build that failed or whose code changed while it ran. The exceptions:
   - Spacing that only `__LINE__` or `#argument` can see doesn't count as a change.
   - A build that succeeds is trusted, even if it may have read a half-saved file.
   - The edits that README.md says aren't seen.
5. Once the saves stop, the game has every tuned value, including those from during a build. A held
   game gets every value that's tuned in a file whose code it has, and no other.
6. Undoing an edit sends the original value back, though for a startup number it may be to a new game.
7. The watcher never changes what's in a file, or the time of a file outside its folder. A file with
   a hard link in the folder is inside it.
8. With `--hold`, the watcher never stops a game while it's watching, except once for each restart
   that was asked for and not canceled.
9. Whatever is typed, a game only starts from a successful build of the current code, and is first
   sent every tuned value. Nothing that's typed reaches the game or the build.
10. A game that has the current code is never restarted by tuning numbers other than startup ones, or
    by comments or spacing.
11. One save causes one restart at most, and the new game is first sent every tuned value.
12. A new game has the code that's in the folder, whatever dates the files were given while the
    watcher was running. It warns if it isn't allowed to set a file's time.
13. Nothing that the watcher itself does ever spoils a build, however many files' times it sets. A log
    that you redirect into the folder has to be ignored, like anything else that's written there.
14. The game gets every tuned value, whatever other programs it starts, and so does a program with the
    client that it runs in its own place. No other process waits, within README.md's limits.

## Other rules
- A number is marked by name, as in `TUNE_FLOAT("player.jump", 4.5)`.
- A tunable number is one literal, with an optional sign, that fits its mark's `int` or `float`.
  Hexadecimal floats, long doubles and negated unsigned numbers aren't tunable. Nor is a literal that
  no compiler accepts, such as `9'U`, whose `'` isn't between two digits.
- A mark's name is one plain string, and not a macro, of ASCII letters, digits and `_ . / : -`.
- A mark that breaks either rule, or shares its name with another (even under `#if 0`), gets a
  warning, and editing its number causes a rebuild. The other mark needn't be tunable.
- While any `#define` uses a marker without a plain name, as `#define KNOB(n, v) TUNE_INT(n, v)` and
  `#define KNOB TUNE_INT` do, a name is also shared if the same string stands anywhere else. Both
  are looked for in the files that are searched for marks, and not in comments. `KNOB("speed", 2)`
  itself is code.
- Spacing that changes the tokens is code: `a + ++b` and `a++ + b`, `> >` and `>>`, the end of a `#`
  line, and a space before a macro's parameters. The tokens are C++'s even in a C file, so that
  includes `"%"PRIu64` and `"%" PRIu64`.
- A file is C or C++ by its extension. They're listed in src/sources.stet, as are some that may be,
  such as .inc and .cu. Those are compared byte for byte, and their marks count as untunable.
  Both kinds are searched for marks. Memory doesn't grow with the size of any other file.
- A doubtful file gets one warning, at the start or when it becomes doubtful, and none for its marks.
  Their names still count as shared, if they're found with or without `??/` as a backslash, and with
  the file read byte by byte, as Shift-JIS or as GBK. Either kind of quote can make a file doubtful.
- Adding, removing or renaming a file is a change of code, and so is a file's becoming unreadable.
- An unignored link that finally leads outside the folder stops the watcher from starting, even if
  its target is missing. One that appears later gets the same message as a warning. Any other link,
  even a loop, gets a warning that it isn't followed: its target is watched under its own name.
- A save counts once its file is closed and the folder has been quiet for 100 ms. An edit that's
  undone within that time does nothing, unless a build is running. A new link or pipe has nothing to
  close, so it counts like a file that's renamed into place.
- However busy the folder is, a finished save counts within 10 s, and typically 6. A file that's
  open, missing or has other code may be in the middle of a save, so it's left as it was until it
  has been so for 5 s. If that's true of one file after another for 10 s, there's a warning.
- During a build, every save is checked. Other code in it stops the build, even if it's undone at
  once, and so does a C or C++ file that's added and removed again.
- A save can't be checked if the next replaces it before it's read, typically within a millisecond,
  or if the system loses events. The build then starts over, since a needless build does less harm
  than a wrong game.
- A loss of events starts a build over once. Only the files that the system says have changed since
  about its start then get new times, with those in folders that have, and behind links. A change of
  mode counts, so a `chmod -R` that loses events gets all that it reached compiled again.
- Most editors empty a file and then write it, and the watcher can't see when the compiler reads. If
  it reads just then and the build succeeds, the game lacks that code until the next build.
  Distrusting such builds would make tuning start them over. Saving by rename rules it out.
- The watcher always builds once when it starts. It also starts the game, so that it knows what that
  was built from. Without `--hold`, a successful rebuild restarts the game without asking.
- During a build, and after a failed one, the old game keeps running. Files whose code it still has
  can be tuned as usual.
- A startup number is a tunable one whose name begins with exactly `startup.`. Without `--hold`, a game
  that has the current code is restarted if one differs from the value that it was first sent. Just
  before it's stopped, `restarting for NAME` gives the first such name, sorted by bytes.
- With `--hold`, a startup number is sent like any other, with no build, no restart and no further
  line in the log, until `restart` is typed.
- A startup restart needs no build if the last one to start was of the current code, and succeeded.
  Otherwise the game runs on and is tuned until one does. If the values are back by then, it stays.
  If the game quits meanwhile, another still starts, as it would for new code.
- A game that lacks the current code is only replaced for its code, with no `restarting` line. Saves
  made while a game is stopping go to the next one, and add no restart.
- A change of code stops a running build. Another starts, unless the code is back to the game's and
  no restart has been asked for or is needed for a startup number.
- A failed build is tried again when the code changes, or when a file whose code the game lacks is
  saved, even unchanged. With no game running, that's any file. That's because a compiler can refuse
  spacing, a comment or a number. Saves of other files don't, or tuning would rebuild for as long as
  the code is broken. If the fault was in one of those, mend it, and save the file with the new code.
- It's tried again at once if such a file was saved while it ran, or if any file was half written or
  missing at some moment, as in any save that isn't a rename. With no change of code or a number,
  that happens three times in a row at most.
- Once the failure of a build for a startup number stands, the next change of any startup number tries
  again, if a restart is still needed.
- A build's own writes can't be told from saves. Once changes have spoiled five builds in a row, each
  further one waits 5 s, with a warning that offers `--ignore` for a file that spoiled the last,
  unless a loss of events did. Tuning goes on meanwhile, and the watcher never gives up.
- A build is spoiled if a change stops it or voids its result, which includes a failure that's tried
  again at once. Any other end resets the count, even a failure.
- A game that has quit starts again at the next change of a number or of code, or on `restart`. If it
  lacked the current code, as a held game does, or was to be restarted for a startup number, its
  replacement starts as soon as the code is built.
- A number is waiting if a game is running, lacks the code of its file, and wasn't last sent that
  value, so a new mark waits too. It's logged once when it begins to wait or its value changes, with
  or without `--hold`. The lines are sorted by name, and more than ten at once become a count of
  just those lines, and not of all that wait.
- With `--hold`, a build that succeeds leaves a game with other code running, and logs
  `ready: type restart` once, unless a restart has been asked for and isn't canceled in time.
- Commands act in order, each after the saves that finished before it. So one takes a tenth of a
  second or two, or in a busy folder about as long as a save. Without `--hold`, no input is read.
- `status` calls a build that's being stopped `running`, until it has ended.
- `restart` needs a build unless the last one succeeded and no code has changed since, even code that
  was undone. It tries a failed build again, and waits out the pause after spoiled ones.
- A request stands until a game starts, it's canceled, or a build fails and isn't tried again at
  once. Asking again meanwhile adds nothing. Once the old game has been told to stop, it can't be
  canceled, even if the new one then has to wait for another build.
- `cancel` leaves a running build alone, and a game that had quit stays closed. If a restart's build
  fails while the game is current or has quit, and the request has ended, a save of comments alone
  doesn't try it again. Another `restart` does.
- No game is started or stopped while a `restart` or `cancel` that has been read is waiting its turn.
  So a `cancel` right behind a `restart` keeps the game, if it's read before that's told to stop.
- Tabs and a carriage return count as spaces around a command. When the input ends, a last
  unfinished line counts, and holding goes on. So it does if the input can't be read, with a warning.
- When a build is needed, a file that has new code, or that the last build may have misread, gets the
  current time unless it's newer than that build's end. So do the watched files that a link leads to,
  if it's new or was pointed elsewhere, even by way of a hidden link. That keeps make from skipping
  them. An editor may then say that a file changed on disk.
- Until a build succeeds, such a file gets the current time again whenever it's given a date that
  old. A running build then starts over, even if the save only changed a number or a comment.
- If the first process to read a mark ends, no other becomes the game until the watcher starts one.
  A fork keeps the values that it had, and a program that's started anew has its compiled ones.
- If the game stops reading and its pipe fills, it gets the latest values when it reads again.
- A command is stopped by SIGTERM, and 3 s later by SIGKILL, along with all that it started.
- If the watched folder is gone, or FOLDER as it was typed leads to another or to none, the watcher
  stops the game and any build, says so and exits with 1, within 10 s. It looks every second, and
  before it acts. It runs on if FOLDER leads to the same folder by another way.
- It also exits with 1 if its folder is missing or at first has a link to the outside, and with 2 for
  a wrong option.
