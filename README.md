# retune
retune lets you change a game's numbers, such as jump heights and enemy speeds, in its C or C++ source
while the game is running. You mark the numbers that you want to tune, and when you save a new value,
the game has it in about a tenth of a second, with no rebuild. It runs on Linux.

retune builds your game and starts it. Then it compares each file that you save with the version that
the game was built from:
- If you change a marked number, it sends the new value to the game. If you undo that, it sends the
  old value back.
- If you only change comments or spacing, it does nothing.
- If you change anything else, it rebuilds and restarts the game. The new game gets all your tuning,
  including what you did during the build.

## Try it
You need `stet` and a C compiler. From the top of this project, build retune and run it on the demo:

    stet build -o tmp/retune
    tmp/retune demo --build 'cc demo/jump.c client/tune.c -o tmp/jump' --game tmp/jump

retune says what it's doing, and then the demo draws a jump:

    watching demo
    building
    the build finished
    starting the game
    sent jump.height = 4.5
    sent jump.length = 30

                   o
            ooooooo ooooooo
         ooo               ooo
       oo                     oo
     oo                         oo
    o                             o_____________________________

Leave it running, change `4.5` to `7` in demo/jump.c, and save. The same game draws a higher jump:

    sent jump.height = 7

               ooooooooo
             oo         oo
           oo             oo
         oo                 oo
       oo                     oo
      o                         o
     o                           o
    o                             o_____________________________

Now change the `'o'` to `'*'`. That isn't a marked number, so a new game draws the jump in stars:

    code changed in jump.c
    building
    the build finished
    the game was stopped
    starting the game
    sent jump.height = 7
    sent jump.length = 30

Ctrl-C stops retune and the game.

## Use it in your game
Compile client/tune.c with your game, include client/tune.h, and call `tune_poll()` between frames.
Then mark each number that you want to tune, and give it a name that no other mark has:

    velocity.y = TUNE_FLOAT("player.jump", 4.5);
    lives = TUNE_INT("player.lives", 3);

A mark gives its latest value each time that it's evaluated, so put it where the number is used. When
you ship the game, compile it with `-DTUNE_DISABLED`, which makes the marks constants.

Then tell retune which folder has the source, and how to build and run the game:

    retune FOLDER --build COMMAND --game COMMAND [--ignore PATTERN]... [--hold]

Both commands run in `sh`, in the current folder, and the game's has to stay in the foreground.

**Ignore whatever the build or the game writes in FOLDER,** or it counts as new code and the build
starts over. Patterns are written as in .gitignore, such as `--ignore '*.o' --ignore /build/`.

During a build, and after a failed one, the old game keeps running, and you can go on tuning the files
whose code it has. A number in a file with new code has to wait for the next game, and retune logs
`waiting: NAME = VALUE in FILE`. After a failure, any save of such a file tries the build again.

### Numbers that are only read at startup
If the game only reads a number once, begin its name with `startup.`:

    int main(void) {
      int width = TUNE_INT("startup.width", 640);

In C++, such a mark can also initialize a global. In C it can't, since a mark is a function call.

When the number differs from the value that the game started with, retune logs `restarting for NAME`
and starts another game. That takes no build, unless one has started since the game's own. In that
case the game runs on until the current code is built.

### Restart when you say so
With `--hold`, a rebuild leaves the game running, and logs `ready: type restart`. You can go on tuning
the files whose code it has, and quitting it brings up its replacement. Not even a startup number
restarts a held game. retune takes three commands from its standard input, one to a line, and answers
in its log:
- `restart` gives you one new game with the current code and every tuned value, after a build if that's
  needed. If the build fails, the request ends and the old game runs on.
- `cancel` withdraws that request, unless the old game has already been told to stop.
- `status` says whether the game is `current`, `old` or `none`, whether the build is `running`, `ready`,
  `failed` or `needed`, and which values are waiting. A current game was built from the code that's in
  the files, and an old one wasn't.

Each command acts after the saves that finished before it, so you can save and type `restart` at once.

## What's proved
The proofs cover retune's decisions: when to build, when to restart the game, and which values to
send. They're in src/snapshots.stet, src/session.stet and src/overlap.stet. They all assume that each
save is noticed and read correctly, that each decision is carried out, that builds and stopped games
come to an end, and that a successful build has compiled the files as they are. None of that is proved,
and it can fail: for example, make can skip a file that was copied in with an old date before retune
started. "Known limits" has the cases that have been found.

Here, *the code* means each file's name and contents, apart from the comments, spacing and tunable
numbers in C or C++. A mark whose name is shared isn't tunable, so its number is code. All of a
*doubtful* file is code, as "Files that compilers read differently" explains. A build is *spoiled* if a
change means that it has to be done again.

These rules about tuning are proved:
- Changing only tunable numbers never changes the code. A game that has the current code gets the new
  values. It isn't rebuilt or restarted unless you ask, or a startup number differs from the value
  that it started with.
- A value is only sent under its own mark's name, and only if its file still has the game's code.
  No other mark that was found has that name, even one that can't be tuned. If a macro that wraps a
  mark was found, the name isn't among the other strings that were found, either.
- Every tunable number that differs from what this game was last sent is either sent or waiting. It's
  sent if its file has the game's code, and otherwise it waits. That covers undoing, tuning during a
  build, and a held game.

So are these, about restarting:
- A game is only started after a successful build of the current code. A build doesn't count if other
  code was noticed while it ran, even code that was undone.
- A game that lacks the current code is rebuilt and replaced. Once the saves stop and the build
  succeeds, a game runs with that code and has been sent every value. Without `--hold`, it also started
  with the current startup numbers. If the game was closed or is held, or this code's build has
  already failed, the same holds after a `restart`.
- Without `--hold`, a changed startup number replaces a game that has the current code, just once, and
  the new game is sent every value. That takes no build if the last one succeeded and no code has
  changed since, even code that was undone.
- No more games are stopped than there were restarts asked for, plus saves that changed the code or a
  startup number.
- With `--hold`, a game is only stopped on request, and at most once for each `restart` that wasn't
  canceled. Asking again while a request stands changes nothing. A request outlasts spoiled builds,
  and ends with a failure that isn't tried again.

And so are these, about building again:
- A save that's checked during a build only passes if it could be read, and had the build's code.
- A failed build is tried again at once if a save disturbed it. That stops after three retries in a
  row with no change of code or a number. Which saves disturb a build is only tested: those that leave
  a file half written or missing for a moment, and those of a file whose code the game lacks. So
  tuning by a rename, in a file whose code the game has, doesn't count.
- After a failed build, saving a file whose code the game lacks tries again. So does changing a startup
  number, if the game has the current code and still needs a restart for one. No other save does,
  unless it changes the code.
- After five builds in a row that had to be done again, and only then, each further one waits for a
  pause. A build whose result stands resets the count, even if it failed.

The compiler also checks that retune itself never writes to a file. It only sets files' metadata.
Its limits in package.stet keep that inside FOLDER, and are checked at run time.

## What's only tested
- Splitting files into tokens is only tested, and so is finding the marks, the strings and the macros
  that wrap marks. So it isn't proved that comments, spacing and marked numbers are left out of a file's
  code, or that any other edit changes it. Symbols are compared with the C++ standard's list, and the
  numbers' spellings and values with a real compiler's. Which files are doubtful is tested against what
  they mean in CP932, GBK and Latin-1, and with trigraphs.
- The loop that reports what happened, and carries out the decisions, is tested by running generated
  saves against the whole program, on a fake disk. That covers waiting for a save to finish, noticing
  each save during a build and one that was replaced before it could be read, and letting tuning
  through without starting the build over. It also covers the ten seconds that a save may take, the
  pause's length, and the file that's blamed.
- Generated saves and commands test that each command acts after the saves from before it, and the
  decisions are compared with a model of holding. What's logged is only tested, including that `ready`
  and `waiting` lines come just once.
- The whole program is compared with a model of which builds and restarts the startup numbers cause.
  Tests also check the `restarting` line, that a new game's first batch is sent as it starts, and that
  saves made while the old one is stopping are read before then.
- A model of make and a real one test that a new game has the folder's code whatever the files' dates.
  Tests also check that setting times spoils no build, that lost events start one over once, and that
  retune exits when its folder goes.
- Generated runs of saves, forks and execs are tried on the real client. They test that the game gets
  every value whatever it starts or runs in its place, and that nothing else waits.
- All the work with files, links, their times, processes and the pipe is only tested, and that includes
  client/. The scripts in test/ tune a real C program, make saves meet a build's reads, compare where
  links lead with Linux, type through a pipe and a terminal, and watch a million lines and a 1 GB asset.

It's checked at run time that a build or a game is never started while another is running.

## Known limits
These can leave the game with the wrong code:
- A source file that's moved into FOLDER and out again during a build can stay in the game. That
  happens if it's only there for a moment, or while something else is being saved.
- An edit through a hard link's other name, outside FOLDER, isn't seen.
- A build that reads a file in the middle of a save, and succeeds anyway, is trusted. The game then
  lacks that code until the next build, even after a restart. Saving by rename rules this out.
- Files that are given old dates while retune isn't running are left alone, so make may skip them.
- Make may skip new code that's given an old date during a build, and a new one again before retune
  wakes.
- An edit during a build is missed if it's made and undone by two renames from another folder, both
  before retune wakes.
- If a link leads to an ignored file, edits to that file aren't seen, and make may skip it when the
  link is pointed there. If a link passes through another that's outside FOLDER or in an ignored
  folder, pointing that one elsewhere isn't seen either. Such links only get the usual warning.
- Edits to a file whose path is thousands of bytes long may not be seen.
- If FOLDER leads elsewhere for less than a second, that may not be noticed.
- A file that isn't doubtful is read byte by byte, as ASCII or UTF-8, with no trigraphs. If your
  compiler reads it otherwise, as with ISO-2022-JP, `??'` or a Shift-JIS name in the code, a change
  of code can be taken for a comment or for spacing.

These can leave it with the wrong values:
- A mark that isn't found gets the value of one that is, if they have the same name. That happens if:
  - the mark, a macro that wraps it, or the string that's handed to that macro is in a file that
    isn't watched or has an unknown extension
  - the macro makes the name, as `TUNE_INT(#n, v)` does, or the marker, as `TUNE_##type` does
  - no `#define` has the marker, since it's passed in, as in `ALL_KNOBS(TUNE_INT)`
- The client can't protect the pipe from a program that the game's command runs before it or beside
  it, and that reads its standard input. And if the command pipes something else into a program with
  the client, as in `./game | ./viewer`, that's taken for retune's pipe. Put `env -u RETUNE_FD`
  before such a program.
- A game that closes all its descriptors, as some do before they run themselves again, goes on untuned.
- With `--hold`, a startup number is logged as `sent` and `status` says `game current`, though the game
  won't use the new value until you type `restart`.

These can stop the game:
- A game that uses the terminal, as curses does, is stopped at once.
- A game whose pipe is full, as when thousands of numbers change while it's paused, is killed at once
  when it's restarted, with no chance to save.
- If you save broken code while the game is stopping for a restart, no game runs until it's mended.
- If Linux runs out of watches for a new folder, retune exits and says `too many files are open`. The
  limit to raise is `fs.inotify.max_user_watches`.

These cause a build that isn't needed, or miss one that is:
- Changing a comment rebuilds if its line has a lone apostrophe before it, as in
  `#pragma region Player's moves // old`.
- A backup such as b.c.bak counts as code, so `sed -i.bak` rebuilds unless you add `--ignore '*.bak'`.
- If code is changed and changed back while the game is stopping for a startup number, the new game
  waits for a build.
- If a number that's saved by rename during a build makes it fail, and the game has that file's code,
  mending the number doesn't try again. Save the file that has the new code.
- If a build fails when the only change is a removed file, mending a Makefile outside FOLDER doesn't
  try again. It takes another change of code, or `restart`.

These make it slow or large:
- A save can take over ten seconds to count if just reading the folder takes seconds. Touching a 20 GB
  asset held up tuning for 25 s, and a flood of hundreds of thousands of new files does much the same.
  A command may then act before an earlier save has counted.
- If one file has many thousands of marks whose names are shared, tuning any file takes seconds.
- A file that's searched for marks, even a generated .inc, is held in memory while it's read. A 50 MB
  array can take 1 to 2 GB.

## In more detail
### What's watched
Everything below FOLDER is watched, apart from the files and folders that you ignore and those that are
ignored by default: `.*`, `*~`, `#*#` and `*.tmp`. A pattern that begins with `!` brings one back. Any
other temporary file that lingers, for a tenth of a second or more, counts as code. Once changes have
spoiled five builds in a row, retune waits five seconds before each further one, and names any file
that's to blame.

retune won't start if a link leads outside FOLDER, so watch a folder that holds both ends, or ignore
the link. If the folder goes, or FOLDER comes to lead to another, as after a fresh checkout, retune
says so, stops the game and any build, and exits with 1.

You can copy files in with their dates while retune runs. It keeps new code newer than the last build,
so that make doesn't skip it.

### Files that compilers read differently
Compilers differ over where a comment or a string ends in some C and C++ files. Such a file is
*doubtful*: it's compared byte for byte, its marks aren't tunable, and a warning says what to change.
An edit that makes a file doubtful, or ends that, rebuilds. A file is doubtful if:
- it contains `??/`, or
- it isn't valid UTF-8, and has a backslash byte straight after a non-ASCII byte and straight before
  white space, a quote or another backslash. A Shift-JIS comment that ends in 能 does.

### How values reach the game
Values go down a pipe, which is the game's standard input, and `RETUNE_FD=0` tells the game so. Each
save is a line of `NAME VALUE` for each changed number, and then an empty line. A new game is first
sent every value, or just the empty line if there are none. To watch that, pass `--game cat`.

The game is the first process to read a mark or poll. If it runs a program with the client in its own
place, as a "restart" in a menu might, that goes on at once with every tuned value, and can be tuned
further. Any other process, such as a helper or a fork, **isn't tuned**: it never waits, and takes
nothing from the game. To that end, the client moves the pipe before `main`, leaves /dev/null as the
standard input and unsets `RETUNE_FD`. Don't close the two descriptors that it keeps, even for an exec,
or the tuning ends.

## Working on retune
NOTES.md has the rules that must always hold, and the finer ones that this page leaves out.

Start with src/session.stet, which makes the decisions, and src/watcher.stet, which is the loop around
it. Most other files begin by saying what they're for. The tests of the whole program are in src/scenes/,
with a file for each kind of rule, and run on the fake machine in src/main.fakes. The scripts in test/
run the built program and the real client. To check a change, run:

    stet prove --thorough
    stet test --thorough --scripts
