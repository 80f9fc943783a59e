// These run the real main on the machine in main.fakes.
import exec { Script }
import system { Disk }
import tasks
import unix
import ./scenes/helpers/bustle { Bustle, Tenths, fill_folder }
import ./scenes/helpers/designer { Action, Actions, Designer, Few, Turn, Turns, Word, as_turns }
import ./scenes/helpers/projects {
  let_game_quit, lines_for_marks, many_marks, save_a_and_wait, save_b_and_wait,
  save_b_code_and_wait, use_two_files, while_holding,
}
import ./scenes/helpers/saves {
  Way, close, date_of, link, move, rename, save_and_wait, save_at_once, save_slowly, save_with_date,
  save_without_closing, set_date, stat_of,
}

with main

test "with no build running, an edit that's undone at once does nothing" {
  way = each(Way.all)
  while_playing(() => {
    save_at_once("player.c", player("4", "oops"), way)
    wait(50ms)
    save_at_once("player.c", player("4"), way)
    wait_for_build()
  })

  expect history() == "make() ./game(jump 4;)"
}

test "a formatter that works for more than five seconds causes no build" {
  for n in 0..100 { Fs.files["src/{n}.c"] = copy "int a=1;".bytes }
  while_playing(() => {
    for n in 0..100 { save_slowly("{n}.c", "int a = 1;", 70ms) }
    wait_for_build()
  })

  expect history() == "make() ./game(jump 4;)"
}

// The moments between a save's steps are too short to count as quiet.
type Millis = Int where 20 <= it <= 90
data SlowSave { file: Few, way: Way, step: Millis, pause: Millis }

test "tuning and comments never cause a build, however long they go on" (
  plan: [SlowSave; 3],
  is_during_build: Bool,
) {
  for n in 0..3 {
    Fs.files["src/{n}.c"] = "f(TUNE_INT(\"n{n}\", 0));".into_bytes()
  }

  while_playing(() => {
    if is_during_build { save_and_wait("player.c", player("4", "z")) }
    for jump in 0..150 {
      SlowSave { file, way, step, pause } = plan[jump % 3]
      text = "f(TUNE_INT(\"n{file}\", {jump})); // {jump}"
      save_slowly("{file}.c", text, Duration.from_ms(step), way)
      wait(Duration.from_ms(pause))
    }

    wait_for_build()
  })

  expect commands_run().count(command => command == "make") == if is_during_build { 2 } else { 1 }
  expect Exec.stdin_of(Exec.calls.size - 1).contains("n{plan[2].file} 149\n")
}

test "a folder that's moved out and straight back causes no build, even as a long burst ends" {
  Fs.files["src/ai/b.c"] = copy "think();".bytes
  while_playing(() => {
    start = Clock.monotonic()
    for jump in 0..350 {
      wait(start + 20ms * jump - Clock.monotonic())
      if jump == 248 { move("src/ai", "ai") }  // at 4.96 s
      if jump == 252 { move("ai", "src/ai") }  // at 5.04 s
      save_at_once("player.c", player("{jump}"), :by_rename)
    }

    wait_for_build()
  })

  expect commands_run() == ["make", "./game"]
  expect Exec.stdin_of(1).ends_with("jump 349\n\n")
}

test "a file that never stops changing doesn't hold up the tuning of another" {
  while_playing(() => {
    save_at_once("player.c", player("5"))
    for n in 0..100 {
      save_at_once("game.log", "frame {n}")
      wait(50ms)
    }

    expect Exec.stdin_of(1).ends_with("jump 5\n\n")
  })
}

test "tuning gets through while frames are being recorded" {
  while_playing(() => {
    for n in 0..600 {
      if n == 20 { save_at_once("player.c", player("5")) }
      if n == 210 { expect Exec.stdin_of(1).ends_with("jump 5\n\n") }
      save_slowly("frame{n}.png", "", 50ms)
    }
  })
}

test "a finished save counts within ten seconds, however busy the folder is" (
  bustle: Bustle,
  is_code: Bool,
  delay: Tenths,
  way: Way,
  build_time: Tenths,
) {
  set_time_limit(120s)
  if bustle is :removals | :formatter { fill_folder() }
  while_playing(() => {
    set_builds(100ms * build_time)
    tasks.all(
      () => bustle.keep_up(),
      () => {
        wait(100ms * delay)
        save_at_once("player.c", player("5").repeat(if is_code { 2 } else { 1 }), way)
        wait(10s)
        if is_code {
          expect Log.lines.has("warning: player.c: jump isn't tunable: another mark has that name")
          expect commands_run().size > 2
        } else {
          expect history().contains("jump 5;")
        }
      },
    )
  })
}

test "a formatter that always has a file half written causes no build" {
  fill_folder()
  while_playing(() => {
    tasks.all(() => Bustle.formatter.keep_up(), () => save_and_wait("player.c", player("5")))
    wait_for_build()
  })

  expect history() == "make() ./game(jump 4;jump 5;)"
}

test "new code reaches the game while a formatter is still at work" {
  fill_folder()
  while_playing(() => {
    set_builds(2s)
    tasks.all(
      () => Bustle.formatter.keep_up(),
      () => {
        save_and_wait("player.c", player("5", "z"))
        wait(20s)
        expect history() == "make() ./game(jump 4;) make() ./game(jump 5;)"
      },
    )
  })
}

test "a build that starts in a busy folder doesn't count if it met an edit that was held back" {
  way = each(Way.all)
  fill_folder()
  while_playing(() => {
    tasks.all(
      () => Bustle.formatter.keep_up(),
      () => {
        save_and_wait("enemy.c", "new code")
        wait(3s)
        save_at_once("player.c", player("4", "oops"), way)
        while not is_building() { wait(10ms) }
        save_at_once("player.c", player("4"), way)
      },
    )
    wait_for_build()
  })

  expect history() == "make() ./game(jump 4;) make() make() ./game(jump 4;)"
}

test "an endless run of new files gets one warning" {
  while_playing(() => {
    for n in 0..300 { save_slowly("frame{n}.png", "", 50ms) }
  })

  expect Log.lines.count(line => line.starts_with("warning: waiting for files such as frame")) == 1
}

test "an asset that's emptied as it's being read is waited for" {
  Fs.files["src/art.pak"] = copy "art".bytes
  while_playing(() => {
    Disk.read_at_yielding.answer_next(:failed(:busy))  // as when the file has become shorter
    save_at_once("art.pak", "art")
    wait(1s)
    save_slowly("art.pak", "art", 1s)
    wait_for_build()
  })

  expect history() == "make() ./game(jump 4;)"
}

test "a save whose events were lost is found" {
  while_playing(() => {
    Fs.files["src/player.c"] = player("8").into_bytes()
    Watch.emit(-1, :events_lost, false, 0, [])
    wait(1s)
  })

  expect history() == "make() ./game(jump 4;jump 8;)"
}

test "a save that's never closed counts after five seconds" {
  while_playing(() => {
    opened = save_without_closing("player.c", player("8"))
    wait(4.5s)
    expect history() == "make() ./game(jump 4;)"
    wait(1s)
    expect history() == "make() ./game(jump 4;jump 8;)"
    close(opened)
  })
}

test "tuning during a build that succeeds leaves the file's time alone" {
  while_playing(() => {
    save_and_wait("player.c", player("4", "z"))
    save_at_once("player.c", player("5", "z"))
    saved = stat_of("player.c")
    wait_for_build()
    expect stat_of("player.c") == saved
  })
}

test "a link that appears later gets a warning, with advice if it leads outside" {
  while_playing(() => {
    link("player.c", "src/link.c")
    link("../engine", "src/engine")
    wait_for_build()
  })

  expect warnings() == [
    `warning: "engine" is a link that leads outside src: watch a folder that holds both ends,`
      + " or ignore it with --ignore /engine",
    "warning: link.c is a link, and links aren't followed",
  ]
}

test "a new link doesn't delay tuning" {
  while_playing(() => {
    link("player.c", "src/b.txt")
    save_and_wait("player.c", player("5"))
    expect Exec.stdin_of(1).ends_with("jump 5\n\n")
  })
}

type Entry = link | broken_link | hard_link | pipe | folder | empty_file

fn Entry.make(self, at: Path) {
  match self {
    :link => link("player.c", at)
    :broken_link => link("missing.c", at)
    :hard_link => file_details.make_hard_link("src/art.pak", at)
    :pipe => file_details.make_pipe(at, 0o600)
    :folder => io.make_folders(at)
    :empty_file => close(io.open_to_write(at))
  }
}

test "tuning only waits for a file that's being written, whatever else is made" {
  (entry, is_during_build, is_in_new_folder) =
    (each(Entry.all), each(false, true), each(false, true))
  Fs.files["src/art.pak"] = copy "art".bytes
  while_playing(() => {
    if is_during_build { save_and_wait("enemy.c", "new code") }
    {
      if is_in_new_folder { io.make_folders("src/ai") }
      entry.make(if is_in_new_folder { "src/ai/new" } else { "src/new" })
    } catch e {
      panic("{e}")
    }

    save_at_once("player.c", player("5"))
    wait(200ms)
    expect Exec.stdin_of(1).ends_with("jump 5\n\n")
  })
}

test "a signal stops whichever command is running" {
  Signals.after(each(1m, 5m), each(:int, :term, :hup))
  _ = main()
  expect Exec.signals.has(:term)
}

test "a missing folder is reported" {
  Fs.files.clear()
  expect main() == 1 and history() == ""
}

test "a held game runs on, and is only tuned in the files whose code it has" {
  while_holding(() => {
    save_a_and_wait("h", 1)
    expect logged(wait_for_build) == ["the build finished", "ready: type restart"]
    expect logged(() => save_b_and_wait(2)) == ["sent b = 2"]
    expect logged(() => save_a_and_wait("h", 5)) == ["waiting: a = 5 in a.c"]
    expect logged(() => save_and_wait("a.c", `h(TUNE_INT("a", 5)); // higher`)) == []
    save_a_and_wait("k", 5)
    expect logged(wait_for_build) == ["the build finished", "ready: type restart"]
  })

  expect history() == "make() ./game(a 1\nb 1;b 2;) make() make()"
}

test "quitting a held game brings up its replacement, during the build or after it" {
  is_built = each(false, true)
  let_game_quit()
  while_holding(() => {
    save_a_and_wait("h", 5)
    if is_built { wait_for_build() }
    save_b_and_wait(9)
    if not is_built { wait_for_build() }
  })

  expect history() == "make() ./game(a 1\nb 1;b 9;) make() ./game(a 5\nb 9;)"
  expect offers() == if is_built { 1 } else { 0 }
}

test "spaces and empty lines are ignored, and holding goes on when the input ends" {
  while_holding(() => {
    expect enter("  status  ") == ["status: game current, build ready"]
    expect enter("") == []
    expect enter("restrat") == ["commands: restart, cancel, status"]
    expect logged(() => {
      Keyboard.press("status")
      Keyboard.end_input()
      wait(1s)
    }) == ["status: game current, build ready"]

    reads = Stdin.read.calls.size
    save_a_and_wait("f", 2)
    save_a_and_wait("h", 2)
    wait_for_build()
    expect Stdin.read.calls.size == reads
  })

  expect history() == "make() ./game(a 1\nb 1;a 2;) make()" and offers() == 1
}

test "an input that can't be read gets one warning, and holding goes on" {
  Stdin.read.answer_next(:failed(:denied))
  while_holding(() => {
    save_a_and_wait("h", 1)
    wait_for_build()
  })

  expect Log.lines.count(line => line.starts_with("warning: taking no more commands")) == 1
  expect Stdin.read.calls.size == 1 and offers() == 1
}

test "the status follows the game and the build, and lists every waiting value" {
  while_holding(() => {
    save_and_wait("c.c", many_marks(12))
    expect enter("status") == ["status: game old, build running"] + lines_for_marks(12)
    wait_for_build()
    expect enter("status") == ["status: game old, build ready"] + lines_for_marks(12)
    set_next_build(0s, exit_code: 2)
    save_and_wait("c.c", "oops")
    expect enter("status") == ["status: game old, build failed"]
    rename("c.c", ".c.c")
    expect enter("status") == ["code changed in c.c", "status: game current, build needed"]
  })
}

test "a command comes after a save that was finished just before it" {
  way = each(Way.all)
  Env.arguments.push("--hold")
  while_playing(() => {
    save_at_once("player.c", player("5", "z"), way)
    expect enter("status").last_items(2)
      == ["status: game old, build running", "waiting: jump = 5 in player.c"]
  })
}

test "in a busy folder, a command still comes after an earlier save, and within ten seconds" (
  bustle: Bustle,
  delay: Tenths,
  way: Way,
) {
  set_time_limit(120s)
  if bustle is :removals | :formatter { fill_folder() }
  Env.arguments.push("--hold")
  while_playing(
    () => tasks.all(
      () => bustle.keep_up(),
      () => {
        wait(100ms * delay)
        save_at_once("player.c", player("5", "z"), way)
        Keyboard.press("status\n")
        wait(10s)
        at = Log.lines.find_where(line => line.starts_with("status")) else panic("no answer")
        expect Log.lines[at + 1] == "waiting: jump = 5 in player.c"
      },
    )
  )
}

test "asking for the status again and again holds up neither the answers nor the tuning" {
  while_holding(() => {
    for n in 0..40 {
      if n == 10 { save_at_once("b.c", `g(TUNE_INT("b", 2));`) }
      Keyboard.press("status\n")
      wait(30ms)
      if n == 14 { expect history().ends_with("b 2;)") }

      // An answer takes up to two quiet times, and a third for the save.
      expect Log.lines.count(line => line.starts_with("status")) >= n - 10
    }
  })
}

test "restart replaces a held game with no further build" {
  while_holding(() => {
    save_a_and_wait("h", 1)
    wait_for_build()
    save_b_and_wait(2)
    save_a_and_wait("h", 5)
    expect enter("status") == ["status: game old, build ready", "waiting: a = 5 in a.c"]
    _ = enter("restart")
    expect enter("status") == ["status: game current, build ready"]
  })

  // A batch has no set order. The file that was saved last comes last.
  expect history() == "make() ./game(a 1\nb 1;b 2;) make() ./game(b 2\na 5;)" and offers() == 1
}

test "restart replaces a current game, and the new one has a value that was saved just before" {
  way = each(Way.all)
  Env.arguments.push("--hold")
  while_playing(() => {
    save_at_once("player.c", player("20"), way)
    _ = enter("restart")
  })

  expect commands_run() == ["make", "./game", "./game"] and Exec.stdin_of(2) == "jump 20\n\n"
}

test "restart needs a build if the last was of other code, and the game can be tuned meanwhile" {
  while_holding(() => {
    save_a_and_wait("h", 1)
    wait_for_build()
    expect logged(() => save_a_and_wait("f", 3)) == ["code changed in a.c", "sent a = 3"]
    expect enter("status") == ["status: game current, build needed"]
    expect enter("restart") == ["building"]
    for number in [2, 1] { save_b_and_wait(number) }
    wait(110s)
    expect enter("status") == ["status: game current, build running, restart asked"]
    wait_for_build()
  })

  expect history() == "make() ./game(a 1\nb 1;a 3;b 2;b 1;) make() make() ./game(a 3\nb 1;)"
}

test "restart tries a failed build again, and is canceled if that fails too" {
  while_holding(() => {
    for _ in 0..2 { fail_next_build() }
    save_a_and_wait("h", 1)
    wait_for_build()
    expect enter("status") == ["status: game old, build failed"]
    expect enter("restart") == ["building"]
    expect logged(wait_for_build)
      == ["the build failed with exit code 2", "restart canceled: the build failed"]
    save_a_and_wait("k", 1)
    expect logged(wait_for_build) == ["the build finished", "ready: type restart"]
  })

  expect history() == "make() ./game(a 1\nb 1;) make() make() make()"
}

test "a request outlasts a failure that's tried again at once" {
  while_holding(() => {
    fail_next_build()
    save_a_and_wait("h", 1)
    _ = enter("restart")
    save_a_and_wait("h", 2)
    wait_for_build()
  })

  expect history() == "make() ./game(a 1\nb 1;) make() make() ./game(b 1\na 2;)"
  expect not Log.lines.any(line => line.starts_with("restart canceled")) and offers() == 0
}

test "a request outlasts spoiled builds, and doesn't skip their pause" {
  while_holding(() => {
    save_a_and_wait("h", 1)
    _ = enter("restart")
    for n in 0..5 { save_a_and_wait("h{n}", 1) }
    expect enter("restart\nstatus") == ["status: game old, build needed, restart asked"]
    wait_for_build()
  })

  expect commands_run() == ["make", "./game"] + List<Text>.filled(6, "make") + ["./game"]
}

test "restart starts a game that has quit" {
  let_game_quit()
  Exec.register_once("sh", Script { steps: [:sleep(10s)] }, ["./game"])
  while_holding(() => {
    save_a_and_wait("h", 1)
    wait_for_build()
    save_b_and_wait(9)
    expect commands_run() == ["make", "./game", "make", "./game"]
    wait(1m)
    expect enter("status") == ["status: game none, build ready"]
    _ = enter("restart")
  })

  expect commands_run() == ["make", "./game", "make", "./game", "./game"]
  expect Exec.stdin_of(4) == "a 1\nb 9\n\n"
}

test "the build that restart starts doesn't skip a file that the failed one may have misread" {
  Env.arguments.push("--hold")
  while_playing(() => {
    for _ in 0..4 { fail_next_build() }
    save_and_wait("enemy.c", "oops")
    for _ in 0..4 {
      save_at_once("player.c", player("4"))
      wait(10s)
    }

    expect enter("status") == ["status: game old, build failed"]
    saved = stat_of("player.c")
    expect enter("restart") == ["building"] and stat_of("player.c") != saved
  })
}

test "without --hold, nothing is read" {
  while_playing(() => { expect enter("restart") == [] })
  expect Stdin.read never called
}

test "asking again adds nothing, and a canceled request leaves the game held" {
  while_holding(() => {
    save_a_and_wait("h", 1)
    for _ in 0..3 { expect enter("restart") == [] }
    expect enter("status") == ["status: game old, build running, restart asked"]
    save_a_and_wait("k", 1)
    wait_for_build()
    expect commands_run() == ["make", "./game", "make", "make", "./game"] and offers() == 0

    save_a_and_wait("m", 1)
    expect enter("restart\ncancel\ncancel") == ["restart canceled", "nothing to cancel"]
    expect logged(wait_for_build) == ["the build finished", "ready: type restart"]
    expect enter("status") == ["status: game old, build ready"]
  })

  expect commands_run() == ["make", "./game", "make", "make", "./game", "make"]
}

test "it's too late to cancel once the old game has been told to stop, even after it has gone" {
  make_next_game_stubborn()
  while_holding(() => {
    _ = enter("restart")
    expect enter("cancel\nrestart\nstatus")
      == ["nothing to cancel", "status: game none, build ready, restart asked"]
    save_a_and_wait("h", 1)
    wait(5s)
    expect enter("cancel\nstatus")
      == ["nothing to cancel", "status: game none, build running, restart asked"]
    wait_for_build()
  })

  expect commands_run() == ["make", "./game", "make", "./game"]
}

test "a game that had quit stays closed if its restart is canceled, and the build goes on" {
  let_game_quit()
  while_holding(() => {
    for function in ["h", "f"] { save_a_and_wait(function, 1) }
    save_b_and_wait(9)
    expect enter("restart") == ["building"]
    expect enter("cancel") == ["restart canceled"]
    expect logged(wait_for_build) == ["the build finished"]
    expect enter("status") == ["status: game none, build ready"]
  })
}

test "requests that are typed in quick succession start one game" {
  gap = Duration.from_ms(each(0, 1, 20, 50))
  has_quit = each(false, true)
  let_game_quit()
  while_holding(() => {
    if has_quit { save_b_and_wait(9) }
    for _ in 0..3 {
      Keyboard.press("restart\n")
      if gap > 0s { wait(gap) }
    }

    wait(1s)
  })

  expect commands_run() == ["make", "./game", "./game"]
}

test "a save and a restart just after it start one game, if the last has quit" {
  let_game_quit()
  while_holding(() => {
    save_b_and_wait(9)
    save_at_once("b.c", `g(TUNE_INT("b", 2));`)
    wait(Duration.from_ms(each(0, 50)))
    _ = enter("restart")
  })

  expect history() == "make() ./game(a 1\nb 1;b 9;) ./game(a 1\nb 2;)"
}

test "a cancel that's typed before the game is told to stop keeps it running" {
  delay = Duration.from_ms(each(-150, -50, 0, 50))  // from the build's end
  while_holding(() => {
    set_next_build(10s)
    save_at_once("a.c", `h(TUNE_INT("a", 1));`)
    Keyboard.press("restart\n")
    wait_for_line("building", 2)
    wait(10s + delay)
    expect enter("cancel").has("restart canceled")
    expect enter("restart\ncancel") == ["restart canceled"]
  })

  expect commands_run() == ["make", "./game", "make"] and offers() == 1
}

test "a restart that's typed just before a build fails ends with it" {
  while_holding(() => {
    fail_next_build()
    save_at_once("a.c", `h(TUNE_INT("a", 1));`)
    wait_for_line("building", 2)
    wait(9.95s)
    expect enter("restart")
      == ["the build failed with exit code 2", "restart canceled: the build failed"]
  })
}

test "a request is fulfilled even if it's repeated without end" {
  while_holding(() => {
    for _ in 0..20 {
      Keyboard.press("restart\n")
      wait(30ms)
    }

    expect commands_run() == ["make", "./game", "./game"]
  })
}

test "a canceled restart's build isn't said to be tried again, if the game has the code" {
  while_holding(() => {
    for function in ["h", "f"] { save_a_and_wait(function, 1) }
    fail_next_build()
    _ = enter("restart\ncancel")
    save_at_once("b.c", `g(TUNE_INT("b", 1));`)
    expect logged(wait_for_build) == ["the build failed with exit code 2"]
    expect enter("status") == ["status: game current, build needed"]
  })
}

test "whatever is saved and typed, games are only stopped on request, and come from good builds" (
  turns: Turns,
) {
  var designer = Designer {}
  Env.arguments.push("--hold")
  last_turns: List<Turn> = [:enter(:status, :whole_build), :enter(:restart, :no_time)]
  simulate(only: [], () => designer.work(turns + last_turns, settling_time: 5m))

  commands = commands_run()
  for at, command in commands {
    if command != "./game" { continue }
    build = commands[..at].find_last_where(other => other == "make") else panic("no build")
    expect designer.logic_seen[build].size == 1 and Exec.stdin_of(at).starts_with("jump ")
    if at == commands.size - 1 { expect designer.logic_seen[build].keys() == [designer.logic] }
  }

  expect Exec.stdin_of(commands.size - 1) == "jump {designer.jump}\n\n"

  restarts = turns.count(turn => turn is :enter(:restart, _)) + 1
  canceled = Log.lines.count(line => line == "restart canceled")
  expect 1 <= Log.lines.count(line => line == "the game was stopped") <= restarts - canceled

  // Each of the other commands has one answer, in the order that they were typed.
  answers = Log.lines.filter_map(line => match line.cut(':').0 {
    "restart canceled" | "nothing to cancel" => Word.cancel
    "status" => Word.status
    "commands" => Word.restrat
    else => none
  })

  expect answers
    == turns.filter_map(turn => {
      if turn is :enter(word, _) and word is not :restart { word } else { none }
    }) + [:status]
}

fn window(width: Str, height: Str = "480") -> Text {
  "f(TUNE_INT(\"startup.w\", {width}), TUNE_INT(\"startup.h\", {height}));"
}

fn save_window_and_wait(width: Str, height: Str = "480") {
  save_and_wait("a.c", window(width, height))
}

fn use_window() {
  use_two_files()
  Fs.files["src/a.c"] = window("640").into_bytes()
}

fn restart_lines() -> List<Text> { Log.lines.filter(line => line.starts_with("restarting")) }

test "a startup number restarts the game with no build, and so does undoing it" {
  use_window()
  while_playing(() => {
    expect logged(() => save_window_and_wait("800")).first_items(3)
      == ["restarting for startup.w", "the game was stopped", "starting the game"]
    save_b_and_wait(2)
    expect logged(() => save_and_wait("a.c", window("0x320") + " // wider")) == []
    save_window_and_wait("640")
  })

  expect commands_run() == ["make", "./game", "./game", "./game"]
  expect batches_of(2) == ["b 1, startup.h 480, startup.w 800", "b 2"]
  expect batches_of(3) == ["b 2, startup.h 480, startup.w 640"]
  expect restart_lines() == ["restarting for startup.w", "restarting for startup.w"]
}

test "a name that only looks like a startup number's is tuned as usual" {
  names = ["startup", "startups.x", "Startup.x", "my.startup.x"]
  marks = names.map(name => "TUNE_INT(\"{name}\", 1)")
  use_window()
  Fs.files["src/b.c"] = marks.join(" ").into_bytes()
  while_playing(() => {
    for at, name in names {
      edited = marks.first_items(at + 1).map(mark => mark.replace("1", "2"))
      expect logged(() => save_and_wait("b.c", (edited + marks[at + 1..]).join(" ")))
        == ["sent {name} = 2"]
    }
  })

  expect commands_run() == ["make", "./game"]
  expect batches_of(1)[1..] == names.map(name => "{name} 2")
}

test "any startup number's name is logged as it's written" {
  name = each("startup.", "startup.ui/menu:x-1", "startup.".repeat(20)[..])
  Fs.files["src/a.c"] = "TUNE_FLOAT(\"{name}\", 1)".into_bytes()
  while_playing(() => save_and_wait("a.c", "TUNE_FLOAT(\"{name}\", 1.5)"))
  expect restart_lines() == ["restarting for {name}"]
}

test "saves made while the old game is stopping go to the new one, and add no restart" {
  (width, delay) = (each("900", "640"), each(1s, 2.9s, 3.05s, 3.099s))  // It's killed at 3.1 s.
  make_next_game_stubborn()
  use_window()
  while_playing(() => {
    save_at_once("a.c", window("800", "600"))
    wait(delay)
    save_window_and_wait(width, "600")
    wait(1m)
  })

  expect restart_lines() == ["restarting for startup.h"]
  expect commands_run() == ["make", "./game", "./game"]
  expect batches_of(2) == ["b 1, startup.h 600, startup.w {width}"]
}

test "a startup number adds nothing while the game lacks the current code" {
  use_window()
  while_playing(() => {
    save_b_code_and_wait("k")
    expect logged(() => save_window_and_wait("800")) == ["sent startup.w = 800"]
    wait_for_build()
  })

  expect commands_run() == ["make", "./game", "make", "./game"] and restart_lines() == []
  expect batches_of(3) == ["b 1, startup.h 480, startup.w 800"]
}

test "a held game isn't stopped for a startup number until restart is typed" {
  use_window()
  Env.arguments.push("--hold")
  while_playing(() => {
    expect logged(() => save_window_and_wait("800")) == ["sent startup.w = 800"]
    expect logged(wait_for_build) == []
    _ = enter("restart")
  })

  expect commands_run() == ["make", "./game", "./game"] and restart_lines() == []
  expect batches_of(2) == ["b 1, startup.h 480, startup.w 800"]
}

// Leaves the first game with the current code and an old startup.w, a second into the third build.
fn widen_during_undone_build() {
  save_b_code_and_wait("k")
  save_window_and_wait("800")
  expect logged(() => save_b_code_and_wait("g"))
    == ["code changed in b.c", "the build was stopped", "building"]
}

test "a startup number's restart waits for a build if another has started, and tuning goes on" {
  use_window()
  while_playing(() => {
    widen_during_undone_build()
    expect logged(() => save_b_and_wait(2)) == ["sent b = 2"]
    expect logged(wait_for_build).first_items(2)
      == ["the build finished", "restarting for startup.w"]
  })

  expect commands_run() == ["make", "./game", "make", "make", "./game"]
  expect batches_of(4) == ["b 2, startup.h 480, startup.w 800"]
}

test "the game stays if its startup numbers are back when the build ends, and that build serves" {
  use_window()
  while_playing(() => {
    widen_during_undone_build()
    save_b_and_wait(2)
    save_window_and_wait("640")
    expect logged(wait_for_build) == ["the build finished"]
    expect batches_of(1)[1..] == ["startup.w 800", "b 2", "startup.w 640"]
    save_window_and_wait("900")
  })

  expect commands_run() == ["make", "./game", "make", "make", "./game"]
}

// The second build will be stopped, and the third will fail.
fn fail_third_build() {
  set_next_build(usual_build_time)
  fail_next_build()
}

test "after the restart's build has failed, only a change of a startup number tries again" {
  use_window()
  while_playing(() => {
    fail_third_build()
    widen_during_undone_build()
    expect logged(wait_for_build) == ["the build failed with exit code 2"]
    expect logged(() => save_b_and_wait(2)) == ["sent b = 2"]
    expect logged(() => save_and_wait("a.c", window("0x320") + " // wider")) == []
    expect logged(() => save_window_and_wait("900")) == ["building", "sent startup.w = 900"]
    wait_for_build()
  })

  expect commands_run() == ["make", "./game", "make", "make", "make", "./game"]
  expect batches_of(5) == ["b 2, startup.h 480, startup.w 900"]
}

test "a startup number only tries a failed build again if a restart is still needed" {
  use_window()
  while_playing(() => {
    fail_third_build()
    widen_during_undone_build()
    wait_for_build()
    expect logged(() => save_window_and_wait("640")) == ["sent startup.w = 640"]
    expect logged(() => save_window_and_wait("800", "600")).first() == "building"
    expect logged(() => save_window_and_wait("800")) == ["sent startup.h = 480"]
    wait_for_build()
  })

  expect restart_lines() == ["restarting for startup.w"]
}

test "undoing one of two startup numbers tries a failed build again, for the other" {
  use_window()
  while_playing(() => {
    for _ in 0..2 { fail_next_build() }
    save_b_code_and_wait("k")
    save_window_and_wait("800", "600")
    save_b_code_and_wait("g")
    wait_for_build()
    expect logged(() => save_window_and_wait("800")) == ["building", "sent startup.h = 480"]
  })
}

test "a startup number doesn't try a failed build of new code again" {
  use_window()
  while_playing(() => {
    fail_next_build()
    save_b_code_and_wait("k")
    wait_for_build()
    expect logged(() => save_window_and_wait("800")) == ["sent startup.w = 800"]
  })
}

test "quitting during the build for a startup number doesn't call off the new game" {
  let_game_quit()
  use_window()
  while_playing(() => {
    widen_during_undone_build()
    save_b_and_wait(9)
    expect logged(wait_for_build).first_items(2) == ["the build finished", "starting the game"]
  })

  expect batches_of(4) == ["b 9, startup.h 480, startup.w 800"]
}

test "however the saves fall, each restarts once at most, and the last game starts with the number" (
  actions: Actions,
  is_slow_to_stop: Bool,
) {
  if is_slow_to_stop { make_games_stubborn() }

  var designer = Designer { name: "startup.jump" }
  first: Action = Action { change: :comment, way: :by_rename, pause: :whole_build }
  simulate(only: [], () => designer.work(as_turns([first] + actions)))

  commands = commands_run()
  game = commands.find_last_where(command => command == "./game") else panic("no game started")
  build = commands[..game].find_last_where(command => command == "make") else panic("no build")
  expect designer.logic_seen[build].keys() == [designer.logic]
  expect batches_of(game).first() == "startup.jump {designer.jump}"
  expect commands.count(command => command == "./game")
    <= 1 + actions.count(action => action.change is not :comment)
}

// The startup numbers are in a.c, and the code and the other number in b.c.
data Knobs { width: Few = 0, height: Few = 0, logic: Few = 0, b: Few = 0 }
type Move = width(Few) | height(Few) | logic(Few) | b(Few) | let_builds_end | builds_fail(Bool)
type Moves = List<Move> where it.size <= 16
type Program = unbuilt | building(will_fail: Bool) | built | broken

// The rules for startup numbers, for saves that are made one at a time and by rename.
data Model {
  files: Knobs = Knobs {},
  game: Knobs = Knobs {},  // as it started
  program: Program = :built,
  builds_fail: Bool = false,
  may_be_mended: Bool = false,  // New code was saved again during the build.
  runs: List<Text> = ["make", "b 0, startup.h 0, startup.w 0"],  // A game is its first batch.
  restart_lines: List<Text> = [],
}

fn Model.play(edit self, move: Move) {
  before = @files
  match move {
    :width(width) => @files.width = width
    :height(height) => @files.height = height
    :logic(logic) => @files.logic = logic
    :b(b) => @files.b = b
    :builds_fail(they_do) => @builds_fail = they_do
    :let_builds_end => while @program is :building(will_fail) {
      @program = if not will_fail { :built } else if @may_be_mended { :unbuilt } else { :broken }
      @react()
    }
  }

  has_code = @game.logic == @files.logic
  is_retry = if has_code {
    (before.width, before.height) != (@files.width, @files.height)
  } else {
    move is :logic(_) | :b(_)
  }

  if is_retry and not has_code { @may_be_mended = true }
  if before.logic != @files.logic or (is_retry and @program is :broken) { @program = :unbuilt }
  @react()
}

fn Model.react(edit self) {
  if @files == (Knobs { ..@game, b: @files.b }) { return }
  if @program is :unbuilt {
    @program = :building(@builds_fail)
    @may_be_mended = false
    @runs.push("make")
  } else if @program is :built {
    if @game.logic == @files.logic {
      name = if @game.height != @files.height { "startup.h" } else { "startup.w" }
      @restart_lines.push("restarting for {name}")
    }

    @game = @files
    @runs.push("b {@files.b}, startup.h {@files.height}, startup.w {@files.width}")
  }
}

fn Knobs.a_text(self) -> Text { window("{@width}", "{@height}") }
fn Knobs.b_text(self) -> Text { "g{@logic}(TUNE_INT(\"b\", {@b}));" }

test "builds and restarts for startup numbers are just those of a model" (moves: Moves) {
  Fs.files.clear()
  Fs.files["src/a.c"] = Knobs {}.a_text().into_bytes()
  Fs.files["src/b.c"] = Knobs {}.b_text().into_bytes()
  while_playing(() => {
    var model = Model {}
    for move in moves + [:let_builds_end] {
      model.play(move)
      match move {
        :width(_) | :height(_) => save_and_wait("a.c", model.files.a_text())
        :logic(_) | :b(_) => save_and_wait("b.c", model.files.b_text())
        :let_builds_end => wait(5m)
        :builds_fail(they_do) =>
          set_builds(usual_build_time, exit_code: if they_do { 2 } else { 0 })
      }

      wait(5s)  // for any pause after spoiled builds
      commands = commands_run()
      expect model.runs == List.filled_by(commands.size, at => {
        if commands[at] == "make" { "make" } else { batches_of(at)[0] }
      })

      expect restart_lines() == model.restart_lines
    }
  })
}

// a.c and b.c are compiled. With this code, a.c has a syntax error.
const compiled_files: List<Text> = ["a.c", "b.c"]
const broken_logic = 2

fn text_of(logic: Few) -> Text { "f{logic}();" }

data Object { logic: Few = 0, date: Moment }

const tick = 50ms
const ticks_per_file = 20
const ticks_per_build = 2 * ticks_per_file

// Within a file's turn, the compiler reads it at the one tick and writes its object at the other.
const reading_tick = 2
const writing_tick = 17

// The first build and the first game have started before `Make` begins.
const first_commands = 2

// Does what make would do during each fake build. It takes a second for each file in turn, and only
// compiles one that's newer than its object.
data Make {
  sources: [Few; 2] = [0, 0],
  // A copy that's made just as a game starts comes too late for it, so the game is held to these.
  sources_at_last_tick: [Few; 2] = [0, 0],
  objects: [Object; 2],
  commands_seen: Size = first_commands,
  signals_seen: Size = 0,         // Any more than these have stopped the build.
  ticks: Size = ticks_per_build,  // since the last build started
  compiling: Few? = none,
  game: [Few; 2] = [0, 0],
}

fn Make.run_for(edit self, time: Duration) {
  for _ in 0..time.ms() / tick.ms() {
    wait(tick)
    @ticks += 1
    if Exec.calls.size > @commands_seen { @see_new_command() }
    @sources_at_last_tick = @sources
    is_running = @ticks < ticks_per_build and Exec.signals.size == @signals_seen
    if is_running and @sources[0] != broken_logic { @work() }
  }
}

fn Make.see_new_command(edit self) {
  @commands_seen = Exec.calls.size
  if commands_run().last() == "make" {
    @signals_seen = Exec.signals.size
    @ticks = 0
    @compiling = none
  } else {
    @game = [@objects[0].logic, @objects[1].logic]
    expect @game == @sources_at_last_tick
  }
}

fn Make.work(edit self) {
  (at, file_tick) = (@ticks / ticks_per_file, @ticks % ticks_per_file)
  if file_tick == reading_tick and date_of(compiled_files[at]) > @objects[at].date {
    @compiling = @sources[at]
  } else if file_tick == writing_tick and @compiling.take() is some(logic) {
    @objects[at] = Object { logic, date: Clock.now() }
  }
}

table Date  | age: Duration {
  yesterday | 24h
  recent    | 1500ms
  current   | 0s
  tomorrow  | -24h
}

type Ticks = Int where 0 <= it <= 70

data Delivery {
  is_second_file: Bool,
  logic: Few?,  // With none, the file is copied again as it is.
  date: Date,
  way: Way?,  // With none, only its date is set.
  pause: Ticks,
}

type Deliveries = List<Delivery> where it.size <= 6

fn Make.receive(edit self, delivery: Delivery) {
  at = if delivery.is_second_file { 1 } else { 0 }
  if delivery.way is not none { @sources[at] = delivery.logic else @sources[at] }
  code = if @sources[0] == broken_logic { 2 } else { 0 }
  set_builds(tick * ticks_per_build, exit_code: code)

  file = compiled_files[at]
  date = Clock.now() - delivery.date.age
  match delivery.way {
    some(way) => save_with_date(file, text_of(@sources[at]), date, way)
    none => set_date(file, date)
  }

  @run_for(tick * delivery.pause)
}

test "every game has the folder's code, however files are copied in and dated" (
  deliveries: Deliveries,
) {
  Fs.files.clear()
  for file in compiled_files { Fs.files["src/{file}"] = text_of(0).into_bytes() }
  while_playing(() => {
    var make = Make { objects: [Object { date: Clock.now() - 1m }; 2] }
    for delivery in deliveries { make.receive(delivery) }
    if make.sources[0] == broken_logic {
      make.receive(Delivery {
        is_second_file: false,
        logic: 1,
        date: :yesterday,
        way: :in_place,
        pause: 0,
      })
    }

    make.run_for(15s)
    expect make.game == make.sources
  })
}

test "a file that's copied in with an old date gets a new one, even before the first build" {
  code = run_during(() => {
    wait_for_line("watching", 1)
    start = Clock.now()
    save_with_date("player.c", player("4", "z"), start - 24h)
    expect not is_building()
    wait_for_build()
    expect date_of("player.c") > start
  })

  expect code == 0 and commands_run() == ["make", "./game"]
}

test "new code only gets a new time once, however many of its builds fail" {
  while_playing(() => {
    for _ in 0..2 { fail_next_build() }
    save_with_date("player.c", player("4", "z"), Clock.now() - 24h)
    wait(1s)
    mended = date_of("player.c")
    for text in ["oops", "mended"] {
      wait(1m)
      save_and_wait("enemy.c", text)
    }

    wait_for_build()
    expect date_of("player.c") == mended and commands_run().size == 6
  })
}

test "once a file's code has been built, an old date is left on it and spoils nothing" {
  while_playing(() => {
    save_and_wait("player.c", player("4", "z"))
    wait_for_build()
    save_and_wait("enemy.c", "new code")
    yesterday = Clock.now() - 24h
    set_date("player.c", yesterday)
    wait_for_build()
    expect date_of("player.c") == yesterday
  })

  expect commands_run() == ["make", "./game", "make", "./game", "make", "./game"]
}

// FOLDER is work/now/src, where work/now is a link to p, and work/p/src is a link to v1.
fn lay_out_work(top: Path) {
  {
    for folder in ["p/v1", "p/v2", "q/src"] {
      io.make_folders(top.inside(folder) else panic("it's below the top"))
      io.save(top.inside("{folder}/player.c") else panic("it's below the top"), player("4"))
    }
  } catch e {
    panic("{e}")
  }

  link("p", "{top}/now")
  link("v1", "{top}/p/src")
}

fn repoint(at: Path, target: Path) {
  link(target, "new_link")
  move("new_link", at)
}

table Upheaval   | is_lost: Bool {
  top_moved      | true
  top_replaced   | true
  parent_moved   | true
  folder_moved   | true
  first_link     | true
  last_link      | true
  link_to_none   | true
  link_to_file   | true
  link_to_itself | true
  same_folder    | false
  renamed_parent | false
}

fn Upheaval.happen(self) {
  match self {
    :top_moved => move("work", "old")
    :top_replaced => {
      move("work", "old")
      move("copy", "work")
    }
    :parent_moved => move("work/p", "work/old")
    :folder_moved => move("work/p/v1", "work/p/old")
    :first_link => repoint("work/now", "q")
    :last_link => repoint("work/p/src", "v2")
    :link_to_none => repoint("work/p/src", "v3")
    :link_to_file => repoint("work/p/src", "v1/player.c")
    :link_to_itself => repoint("work/p/src", "src")
    :same_folder => repoint("work/p/src", "../p/v1")
    :renamed_parent => {
      move("work/p", "work/r")
      repoint("work/now", "r")
    }
  }
}

test "the watcher stops within ten seconds just if FOLDER no longer leads to its folder" {
  upheaval = each(Upheaval.all)
  delay = each(50ms, 1m, 120.05s, 3m)  // before the first build, during it, as it ends and after it
  if each(false, true) { Env.arguments.push("--hold") }
  make_games_stubborn()
  lay_out_work("work")
  lay_out_work("copy")
  Env.arguments[0] = "work/now/src"
  start = Clock.monotonic()
  code = run_during(() => {
    wait(delay)
    upheaval.happen()
    wait_for_build()
    if not upheaval.is_lost {
      io.save("work/now/src/player.c", player("5")) catch e { panic("the save failed: {e}") }
      wait(1s)
    }
  })

  if upheaval.is_lost {
    expect code == 1 and Clock.monotonic() - start < delay + 10s
    expect commands_run().size == if delay < 1s { 0 } else if delay < 3m { 1 } else { 2 }
    expect Exec.signals.has(:term) or delay < 1s or delay == 120.05s
  } else {
    expect code == 0 and Log.lines.has("sent jump = 5")
  }
}

// Returns the text in CP932, for the few characters that these tests use.
fn cp932(text: Str) -> List<u8> {
  codes = Map.of_pairs([
    ('無', 0x96b3),
    ('敵', 0x9347),
    ('機', 0x8b40),
    ('能', 0x945c),
    ('表', 0x955c),
    ('の', 0x82cc),
    ('説', 0x90e0),
    ('明', 0x96be),
    ('紹', 0x8fd0),
    ('介', 0x89ee),
  ])

  var bytes = List<u8>()
  for char in text.chars {
    if codes.get(char) is some(code) {
      bytes.put_be16(u16(code))
    } else {
      bytes.push(u8(Int(char)))
    }
  }

  bytes
}

test "a file that compilers may read differently gets one warning, and its edit is built" {
  (before, after) = each(
    ("// 無敵機能\nlives = 5;\n", "// 無敵機能\nlives = 9;\n"),
    (`puts("表"); puts("http://a"); f(1);`, `puts("表"); puts("http://a"); f(2);`),
    ("// why??/\nlives = 5;\n", "// why??\nlives = 5;\n"),
  )
  Fs.files["src/a.c"] = cp932(before)
  while_playing(() => {
    at_start = warnings()
    save_and_wait("a.c", cp932(after))
    expect commands_run() == ["make", "./game", "make"]
    expect at_start is [only] and only.starts_with("warning: a.c: ") and warnings() == at_start
  })
}

fn b_with(number: Int, rest: Str) -> Text { "g(TUNE_INT(\"b\", {number}));\n{rest}\n" }

test "a Shift-JIS file can be tuned and commented until a line ends in the byte of a backslash" {
  use_two_files()
  Fs.files["src/b.c"] = cp932(b_with(1, "// 機能の説明"))
  while_playing(() => {
    expect logged(() => save_and_wait("b.c", cp932(b_with(2, "// 機能の説明")))) == ["sent b = 2"]
    expect logged(() => save_and_wait("b.c", cp932(b_with(2, "// 機能の紹介")))) == []
    expect warnings() == []
    save_and_wait("b.c", cp932(b_with(2, "// 機能")))
  })

  expect commands_run() == ["make", "./game", "make"] and warnings().size == 1
}

test "a UTF-8 file can be tuned, whatever comes before its backslashes" {
  rest = "// 機能\n" + `puts("é\"");`
  Fs.files["src/b.c"] = b_with(1, rest).into_bytes()
  while_playing(() => {
    expect logged(() => save_and_wait("b.c", b_with(2, rest))) == ["sent b = 2"]
  })

  expect warnings() == []
}

test "a doubtful file is compared byte for byte, and only warned of again if it was mended" {
  way = each(Way.all)
  while_playing(() => {
    for at, (jump, comment, warning_count) in [
      ("4", "??/ ", 1),
      ("5", "??/ ", 1),
      ("5", "??/  ", 1),
      ("5", "?? /", 1),
      ("5", "??/ ", 2),
    ] {
      save_at_once("player.c", player(jump) + "// {comment}.", way)
      wait_for_build()
      expect commands_run().count(command => command == "make") == at + 2
      expect warnings().size == warning_count
      expect history().ends_with(if comment == "?? /" { "(jump 5;)" } else { "./game(\n)" })
    }
  })

  expect warnings()[0]
    == "warning: player.c: any edit rebuilds, and no mark is tunable, since compilers read it"
      + " differently: break up each ??/ (line 2 has one)"
}

test "a mark that only some compilers find in a doubtful file doesn't get another's value" {
  Fs.files["src/a.c"] = cp932(
    each("// 機能\n" + player("9"), "// 機能\n#define KNOB TUNE_INT\n// 機能\nKNOB(\"jump\", 9);")
  )
  while_playing(() => save_and_wait("player.c", player("5")))
  expect history() == "make() ./game(\n) make()"
}

// Ways for many files to need new times at once.
type Influx = folder_moved_in | folder_renamed | link_repointed | restart_after_failure

fn changes_read() -> List<List<unix.Change>> {
  Watch.read.calls.filter_map(call => {
    if call.result is some(:ok(changes)) { copy changes } else { none }
  })
}

test "whatever times the watcher sets, their events don't pile up, and none meets the build" {
  set_time_limit(120s)
  influx = each(Influx.all)
  folder = if influx is :folder_renamed | :link_repointed { "src/art" } else { "art" }
  for n in 0..1100 { Fs.files["{folder}/{n}.png"] = [] }
  Env.arguments.push("--hold")
  while_playing(() => {
    match influx {
      :folder_moved_in => move("art", "src/art")
      :folder_renamed => rename("art", "pictures")
      :link_repointed => link("art", "src/skin")
      :restart_after_failure => {
        fail_next_build()
        move("art", "src/art")
        wait(1m)
        for n in 0..1100 { set_date("art/{n}.png", Clock.now() - 24h) }
        wait(1m)
        Keyboard.press("restart\n")
      }
    }

    reads_before = changes_read().size
    while not is_building() { wait(1ms) }
    reads = changes_read()
    for changes in reads[reads_before..] {
      expect changes.count(change => change.kind is :metadata_changed) < 1100
    }

    wait_for_build()
    expect changes_read().size == reads.size
  })
}

fn tune_b_by_way_of(temporary: Str, lingering: Duration) {
  save_at_once(temporary, `g(TUNE_INT("b", 2));`)
  wait(lingering)
  rename(temporary, "b.c")
}

test "tuning by way of a .tmp file that lingers starts no build, and leaves a running one alone" {
  is_during_build = each(true, false)
  use_two_files()
  Fs.files["src/a.c"] = copy "f();".bytes
  set_builds(2s)
  while_playing(() => {
    if is_during_build { save_and_wait("a.c", "h();") }
    tune_b_by_way_of("b.c.tmp", 300ms)
    wait_for_build()
  })

  rebuild = if is_during_build { " make() ./game(b 2;)" } else { "" }
  expect history() == "make() ./game(b 1;b 2;){rebuild}"
}

table Temporary | file: Str     | is_ignored: Bool {
  suffixed      | "b.c.tmp"     | true
  unrelated     | "save-81.tmp" | true
  hidden        | ".b.c.swp"    | true
  backup        | "b.c~"        | true
  autosave      | "#b.c#"       | true
  numbered      | "b.c.tmp.81"  | false
  no_dot        | "b.c_tmp"     | false
}

test "a temporary file that lingers counts as code just if it isn't ignored by default" (
  temporary: Temporary,
  lingering: Tenths,
  is_during_build: Bool,
) {
  use_two_files()
  while_playing(() => {
    if is_during_build { save_a_and_wait("h", 1) }
    before = commands_run()
    tune_b_by_way_of(temporary.file, 200ms + 100ms * lingering)
    wait(1s)
    expect (commands_run() == before) == temporary.is_ignored
    expect Exec.stdin_of(1).ends_with("b 2\n\n")
  })
}
