// These run the real main on the machine in main.fakes.
import exec { Script }
import tasks
import ./scenes/helpers/bustle { Bustle, Tenths, fill_folder }
import ./scenes/helpers/designer { Action, Actions, Designer, Few, Turn, Turns, Word, as_turns }
import ./scenes/helpers/projects {
  let_game_quit, lines_for_marks, many_marks, save_a_and_wait, save_b_and_wait,
  save_b_code_and_wait, use_two_files, while_holding,
}
import ./scenes/helpers/saves { Way, rename, save_and_wait, save_at_once }

with main

test "a signal stops whichever command is running" {
  Signals.after(each(1m, 5m), each(:int, :term, :hup))
  _ = main()
  expect Exec.signals.has(:term)
}

test "a missing folder is reported" {
  Fs.files.clear()
  expect main() == 1 and history() == ""
}

test "a held game runs on, and is only tuned in the files whose code it has" {
  while_holding(() => {
    save_a_and_wait("h", 1)
    expect logged(wait_for_build) == ["the build finished", "ready: type restart"]
    expect logged(() => save_b_and_wait(2)) == ["sent b = 2"]
    expect logged(() => save_a_and_wait("h", 5)) == ["waiting: a = 5 in a.c"]
    expect logged(() => save_and_wait("a.c", `h(TUNE_INT("a", 5)); // higher`)) == []
    save_a_and_wait("k", 5)
    expect logged(wait_for_build) == ["the build finished", "ready: type restart"]
  })

  expect history() == "make() ./game(a 1\nb 1;b 2;) make() make()"
}

test "quitting a held game brings up its replacement, during the build or after it" {
  is_built = each(false, true)
  let_game_quit()
  while_holding(() => {
    save_a_and_wait("h", 5)
    if is_built { wait_for_build() }
    save_b_and_wait(9)
    if not is_built { wait_for_build() }
  })

  expect history() == "make() ./game(a 1\nb 1;b 9;) make() ./game(a 5\nb 9;)"
  expect offers() == if is_built { 1 } else { 0 }
}

test "spaces and empty lines are ignored, and holding goes on when the input ends" {
  while_holding(() => {
    expect enter("  status  ") == ["status: game current, build ready"]
    expect enter("") == []
    expect enter("restrat") == ["commands: restart, cancel, status"]
    expect logged(() => {
      Keyboard.press("status")
      Keyboard.end_input()
      wait(1s)
    }) == ["status: game current, build ready"]

    reads = Stdin.read.calls.size
    save_a_and_wait("f", 2)
    save_a_and_wait("h", 2)
    wait_for_build()
    expect Stdin.read.calls.size == reads
  })

  expect history() == "make() ./game(a 1\nb 1;a 2;) make()" and offers() == 1
}

test "an input that can't be read gets one warning, and holding goes on" {
  Stdin.read.answer_next(:failed(:denied))
  while_holding(() => {
    save_a_and_wait("h", 1)
    wait_for_build()
  })

  expect Log.lines.count(line => line.starts_with("warning: taking no more commands")) == 1
  expect Stdin.read.calls.size == 1 and offers() == 1
}

test "the status follows the game and the build, and lists every waiting value" {
  while_holding(() => {
    save_and_wait("c.c", many_marks(12))
    expect enter("status") == ["status: game old, build running"] + lines_for_marks(12)
    wait_for_build()
    expect enter("status") == ["status: game old, build ready"] + lines_for_marks(12)
    set_next_build(0s, exit_code: 2)
    save_and_wait("c.c", "oops")
    expect enter("status") == ["status: game old, build failed"]
    rename("c.c", ".c.c")
    expect enter("status") == ["code changed in c.c", "status: game current, build needed"]
  })
}

test "a command comes after a save that was finished just before it" {
  way = each(Way.all)
  Env.arguments.push("--hold")
  while_playing(() => {
    save_at_once("player.c", player("5", "z"), way)
    expect enter("status").last_items(2)
      == ["status: game old, build running", "waiting: jump = 5 in player.c"]
  })
}

test "in a busy folder, a command still comes after an earlier save, and within ten seconds" (
  bustle: Bustle,
  delay: Tenths,
  way: Way,
) {
  set_time_limit(120s)
  if bustle is :removals | :formatter { fill_folder() }
  Env.arguments.push("--hold")
  while_playing(
    () => tasks.all(
      () => bustle.keep_up(),
      () => {
        wait(100ms * delay)
        save_at_once("player.c", player("5", "z"), way)
        Keyboard.press("status\n")
        wait(10s)
        at = Log.lines.find_where(line => line.starts_with("status")) else panic("no answer")
        expect Log.lines[at + 1] == "waiting: jump = 5 in player.c"
      },
    )
  )
}

test "asking for the status again and again holds up neither the answers nor the tuning" {
  while_holding(() => {
    for n in 0..40 {
      if n == 10 { save_at_once("b.c", `g(TUNE_INT("b", 2));`) }
      Keyboard.press("status\n")
      wait(30ms)
      if n == 14 { expect history().ends_with("b 2;)") }

      // An answer takes up to two quiet times, and a third for the save.
      expect Log.lines.count(line => line.starts_with("status")) >= n - 10
    }
  })
}

test "restart replaces a held game with no further build" {
  while_holding(() => {
    save_a_and_wait("h", 1)
    wait_for_build()
    save_b_and_wait(2)
    save_a_and_wait("h", 5)
    expect enter("status") == ["status: game old, build ready", "waiting: a = 5 in a.c"]
    _ = enter("restart")
    expect enter("status") == ["status: game current, build ready"]
  })

  // A batch has no set order. The file that was saved last comes last.
  expect history() == "make() ./game(a 1\nb 1;b 2;) make() ./game(b 2\na 5;)" and offers() == 1
}

test "restart replaces a current game, and the new one has a value that was saved just before" {
  way = each(Way.all)
  Env.arguments.push("--hold")
  while_playing(() => {
    save_at_once("player.c", player("20"), way)
    _ = enter("restart")
  })

  expect commands_run() == ["make", "./game", "./game"] and Exec.stdin_of(2) == "jump 20\n\n"
}

test "restart needs a build if the last was of other code, and the game can be tuned meanwhile" {
  while_holding(() => {
    save_a_and_wait("h", 1)
    wait_for_build()
    expect logged(() => save_a_and_wait("f", 3)) == ["code changed in a.c", "sent a = 3"]
    expect enter("status") == ["status: game current, build needed"]
    expect enter("restart") == ["building"]
    for number in [2, 1] { save_b_and_wait(number) }
    wait(110s)
    expect enter("status") == ["status: game current, build running, restart asked"]
    wait_for_build()
  })

  expect history() == "make() ./game(a 1\nb 1;a 3;b 2;b 1;) make() make() ./game(a 3\nb 1;)"
}

test "restart tries a failed build again, and is canceled if that fails too" {
  while_holding(() => {
    for _ in 0..2 { fail_next_build() }
    save_a_and_wait("h", 1)
    wait_for_build()
    expect enter("status") == ["status: game old, build failed"]
    expect enter("restart") == ["building"]
    expect logged(wait_for_build)
      == ["the build failed with exit code 2", "restart canceled: the build failed"]
    save_a_and_wait("k", 1)
    expect logged(wait_for_build) == ["the build finished", "ready: type restart"]
  })

  expect history() == "make() ./game(a 1\nb 1;) make() make() make()"
}

test "a request outlasts a failure that's tried again at once" {
  while_holding(() => {
    fail_next_build()
    save_a_and_wait("h", 1)
    _ = enter("restart")
    save_a_and_wait("h", 2)
    wait_for_build()
  })

  expect history() == "make() ./game(a 1\nb 1;) make() make() ./game(b 1\na 2;)"
  expect not Log.lines.any(line => line.starts_with("restart canceled")) and offers() == 0
}

test "a request outlasts spoiled builds, and doesn't skip their pause" {
  while_holding(() => {
    save_a_and_wait("h", 1)
    _ = enter("restart")
    for n in 0..5 { save_a_and_wait("h{n}", 1) }
    expect enter("restart\nstatus") == ["status: game old, build needed, restart asked"]
    wait_for_build()
  })

  expect commands_run() == ["make", "./game"] + List<Text>.filled(6, "make") + ["./game"]
}

test "restart starts a game that has quit" {
  let_game_quit()
  Exec.register_once("sh", Script { steps: [:sleep(10s)] }, ["./game"])
  while_holding(() => {
    save_a_and_wait("h", 1)
    wait_for_build()
    save_b_and_wait(9)
    expect commands_run() == ["make", "./game", "make", "./game"]
    wait(1m)
    expect enter("status") == ["status: game none, build ready"]
    _ = enter("restart")
  })

  expect commands_run() == ["make", "./game", "make", "./game", "./game"]
  expect Exec.stdin_of(4) == "a 1\nb 9\n\n"
}

test "without --hold, nothing is read" {
  while_playing(() => { expect enter("restart") == [] })
  expect Stdin.read never called
}

test "asking again adds nothing, and a canceled request leaves the game held" {
  while_holding(() => {
    save_a_and_wait("h", 1)
    for _ in 0..3 { expect enter("restart") == [] }
    expect enter("status") == ["status: game old, build running, restart asked"]
    save_a_and_wait("k", 1)
    wait_for_build()
    expect commands_run() == ["make", "./game", "make", "make", "./game"] and offers() == 0

    save_a_and_wait("m", 1)
    expect enter("restart\ncancel\ncancel") == ["restart canceled", "nothing to cancel"]
    expect logged(wait_for_build) == ["the build finished", "ready: type restart"]
    expect enter("status") == ["status: game old, build ready"]
  })

  expect commands_run() == ["make", "./game", "make", "make", "./game", "make"]
}

test "it's too late to cancel once the old game has been told to stop, even after it has gone" {
  make_next_game_stubborn()
  while_holding(() => {
    _ = enter("restart")
    expect enter("cancel\nrestart\nstatus")
      == ["nothing to cancel", "status: game none, build ready, restart asked"]
    save_a_and_wait("h", 1)
    wait(5s)
    expect enter("cancel\nstatus")
      == ["nothing to cancel", "status: game none, build running, restart asked"]
    wait_for_build()
  })

  expect commands_run() == ["make", "./game", "make", "./game"]
}

test "a game that had quit stays closed if its restart is canceled, and the build goes on" {
  let_game_quit()
  while_holding(() => {
    for function in ["h", "f"] { save_a_and_wait(function, 1) }
    save_b_and_wait(9)
    expect enter("restart") == ["building"]
    expect enter("cancel") == ["restart canceled"]
    expect logged(wait_for_build) == ["the build finished"]
    expect enter("status") == ["status: game none, build ready"]
  })
}

test "requests that are typed in quick succession start one game" {
  gap = Duration.from_ms(each(0, 1, 20, 50))
  has_quit = each(false, true)
  let_game_quit()
  while_holding(() => {
    if has_quit { save_b_and_wait(9) }
    for _ in 0..3 {
      Keyboard.press("restart\n")
      if gap > 0s { wait(gap) }
    }

    wait(1s)
  })

  expect commands_run() == ["make", "./game", "./game"]
}

test "a save and a restart just after it start one game, if the last has quit" {
  let_game_quit()
  while_holding(() => {
    save_b_and_wait(9)
    save_at_once("b.c", `g(TUNE_INT("b", 2));`)
    wait(Duration.from_ms(each(0, 50)))
    _ = enter("restart")
  })

  expect history() == "make() ./game(a 1\nb 1;b 9;) ./game(a 1\nb 2;)"
}

test "a cancel that's typed before the game is told to stop keeps it running" {
  delay = Duration.from_ms(each(-150, -50, 0, 50))  // from the build's end
  while_holding(() => {
    set_next_build(10s)
    save_at_once("a.c", `h(TUNE_INT("a", 1));`)
    Keyboard.press("restart\n")
    wait_for_line("building", 2)
    wait(10s + delay)
    expect enter("cancel").has("restart canceled")
    expect enter("restart\ncancel") == ["restart canceled"]
  })

  expect commands_run() == ["make", "./game", "make"] and offers() == 1
}

test "a restart that's typed just before a build fails ends with it" {
  while_holding(() => {
    fail_next_build()
    save_at_once("a.c", `h(TUNE_INT("a", 1));`)
    wait_for_line("building", 2)
    wait(9.95s)
    expect enter("restart")
      == ["the build failed with exit code 2", "restart canceled: the build failed"]
  })
}

test "a request is fulfilled even if it's repeated without end" {
  while_holding(() => {
    for _ in 0..20 {
      Keyboard.press("restart\n")
      wait(30ms)
    }

    expect commands_run() == ["make", "./game", "./game"]
  })
}

test "a canceled restart's build isn't said to be tried again, if the game has the code" {
  while_holding(() => {
    for function in ["h", "f"] { save_a_and_wait(function, 1) }
    fail_next_build()
    _ = enter("restart\ncancel")
    save_at_once("b.c", `g(TUNE_INT("b", 1));`)
    expect logged(wait_for_build) == ["the build failed with exit code 2"]
    expect enter("status") == ["status: game current, build needed"]
  })
}

test "whatever is saved and typed, games are only stopped on request, and come from good builds" (
  turns: Turns,
) {
  var designer = Designer {}
  Env.arguments.push("--hold")
  last_turns: List<Turn> = [:enter(:status, :whole_build), :enter(:restart, :no_time)]
  simulate(only: [], () => designer.work(turns + last_turns, settling_time: 5m))

  commands = commands_run()
  for at, command in commands {
    if command != "./game" { continue }
    build = commands[..at].find_last_where(other => other == "make") else panic("no build")
    expect designer.logic_seen[build].size == 1 and Exec.stdin_of(at).starts_with("jump ")
    if at == commands.size - 1 { expect designer.logic_seen[build].keys() == [designer.logic] }
  }

  expect Exec.stdin_of(commands.size - 1) == "jump {designer.jump}\n\n"

  restarts = turns.count(turn => turn is :enter(:restart, _)) + 1
  canceled = Log.lines.count(line => line == "restart canceled")
  expect 1 <= Log.lines.count(line => line == "the game was stopped") <= restarts - canceled

  // Each of the other commands has one answer, in the order that they were typed.
  answers = Log.lines.filter_map(line => match line.cut(':').0 {
    "restart canceled" | "nothing to cancel" => Word.cancel
    "status" => Word.status
    "commands" => Word.restrat
    else => none
  })

  expect answers
    == turns.filter_map(turn => {
      if turn is :enter(word, _) and word is not :restart { word } else { none }
    }) + [:status]
}

fn window(width: Str, height: Str = "480") -> Text {
  "f(TUNE_INT(\"startup.w\", {width}), TUNE_INT(\"startup.h\", {height}));"
}

fn save_window_and_wait(width: Str, height: Str = "480") {
  save_and_wait("a.c", window(width, height))
}

fn use_window() {
  use_two_files()
  Fs.files["src/a.c"] = window("640").into_bytes()
}

fn restart_lines() -> List<Text> { Log.lines.filter(line => line.starts_with("restarting")) }

test "a startup number restarts the game with no build, and so does undoing it" {
  use_window()
  while_playing(() => {
    expect logged(() => save_window_and_wait("800")).first_items(3)
      == ["restarting for startup.w", "the game was stopped", "starting the game"]
    save_b_and_wait(2)
    expect logged(() => save_and_wait("a.c", window("0x320") + " // wider")) == []
    save_window_and_wait("640")
  })

  expect commands_run() == ["make", "./game", "./game", "./game"]
  expect batches_of(2) == ["b 1, startup.h 480, startup.w 800", "b 2"]
  expect batches_of(3) == ["b 2, startup.h 480, startup.w 640"]
  expect restart_lines() == ["restarting for startup.w", "restarting for startup.w"]
}

test "a name that only looks like a startup number's is tuned as usual" {
  names = ["startup", "startups.x", "Startup.x", "my.startup.x"]
  marks = names.map(name => "TUNE_INT(\"{name}\", 1)")
  use_window()
  Fs.files["src/b.c"] = marks.join(" ").into_bytes()
  while_playing(() => {
    for at, name in names {
      edited = marks.first_items(at + 1).map(mark => mark.replace("1", "2"))
      expect logged(() => save_and_wait("b.c", (edited + marks[at + 1..]).join(" ")))
        == ["sent {name} = 2"]
    }
  })

  expect commands_run() == ["make", "./game"]
  expect batches_of(1)[1..] == names.map(name => "{name} 2")
}

test "any startup number's name is logged as it's written" {
  name = each("startup.", "startup.ui/menu:x-1", "startup.".repeat(20)[..])
  Fs.files["src/a.c"] = "TUNE_FLOAT(\"{name}\", 1)".into_bytes()
  while_playing(() => save_and_wait("a.c", "TUNE_FLOAT(\"{name}\", 1.5)"))
  expect restart_lines() == ["restarting for {name}"]
}

test "saves made while the old game is stopping go to the new one, and add no restart" {
  (width, delay) = (each("900", "640"), each(1s, 2.9s, 3.05s, 3.099s))  // It's killed at 3.1 s.
  make_next_game_stubborn()
  use_window()
  while_playing(() => {
    save_at_once("a.c", window("800", "600"))
    wait(delay)
    save_window_and_wait(width, "600")
    wait(1m)
  })

  expect restart_lines() == ["restarting for startup.h"]
  expect commands_run() == ["make", "./game", "./game"]
  expect batches_of(2) == ["b 1, startup.h 600, startup.w {width}"]
}

test "a startup number adds nothing while the game lacks the current code" {
  use_window()
  while_playing(() => {
    save_b_code_and_wait("k")
    expect logged(() => save_window_and_wait("800")) == ["sent startup.w = 800"]
    wait_for_build()
  })

  expect commands_run() == ["make", "./game", "make", "./game"] and restart_lines() == []
  expect batches_of(3) == ["b 1, startup.h 480, startup.w 800"]
}

test "a held game isn't stopped for a startup number until restart is typed" {
  use_window()
  Env.arguments.push("--hold")
  while_playing(() => {
    expect logged(() => save_window_and_wait("800")) == ["sent startup.w = 800"]
    expect logged(wait_for_build) == []
    _ = enter("restart")
  })

  expect commands_run() == ["make", "./game", "./game"] and restart_lines() == []
  expect batches_of(2) == ["b 1, startup.h 480, startup.w 800"]
}

// Leaves the first game with the current code and an old startup.w, a second into the third build.
fn widen_during_undone_build() {
  save_b_code_and_wait("k")
  save_window_and_wait("800")
  expect logged(() => save_b_code_and_wait("g"))
    == ["code changed in b.c", "the build was stopped", "building"]
}

test "a startup number's restart waits for a build if another has started, and tuning goes on" {
  use_window()
  while_playing(() => {
    widen_during_undone_build()
    expect logged(() => save_b_and_wait(2)) == ["sent b = 2"]
    expect logged(wait_for_build).first_items(2)
      == ["the build finished", "restarting for startup.w"]
  })

  expect commands_run() == ["make", "./game", "make", "make", "./game"]
  expect batches_of(4) == ["b 2, startup.h 480, startup.w 800"]
}

test "the game stays if its startup numbers are back when the build ends, and that build serves" {
  use_window()
  while_playing(() => {
    widen_during_undone_build()
    save_b_and_wait(2)
    save_window_and_wait("640")
    expect logged(wait_for_build) == ["the build finished"]
    expect batches_of(1)[1..] == ["startup.w 800", "b 2", "startup.w 640"]
    save_window_and_wait("900")
  })

  expect commands_run() == ["make", "./game", "make", "make", "./game"]
}

// The second build will be stopped, and the third will fail.
fn fail_third_build() {
  set_next_build(usual_build_time)
  fail_next_build()
}

test "after the restart's build has failed, only a change of a startup number tries again" {
  use_window()
  while_playing(() => {
    fail_third_build()
    widen_during_undone_build()
    expect logged(wait_for_build) == ["the build failed with exit code 2"]
    expect logged(() => save_b_and_wait(2)) == ["sent b = 2"]
    expect logged(() => save_and_wait("a.c", window("0x320") + " // wider")) == []
    expect logged(() => save_window_and_wait("900")) == ["building", "sent startup.w = 900"]
    wait_for_build()
  })

  expect commands_run() == ["make", "./game", "make", "make", "make", "./game"]
  expect batches_of(5) == ["b 2, startup.h 480, startup.w 900"]
}

test "a startup number only tries a failed build again if a restart is still needed" {
  use_window()
  while_playing(() => {
    fail_third_build()
    widen_during_undone_build()
    wait_for_build()
    expect logged(() => save_window_and_wait("640")) == ["sent startup.w = 640"]
    expect logged(() => save_window_and_wait("800", "600")).first() == "building"
    expect logged(() => save_window_and_wait("800")) == ["sent startup.h = 480"]
    wait_for_build()
  })

  expect restart_lines() == ["restarting for startup.w"]
}

test "undoing one of two startup numbers tries a failed build again, for the other" {
  use_window()
  while_playing(() => {
    for _ in 0..2 { fail_next_build() }
    save_b_code_and_wait("k")
    save_window_and_wait("800", "600")
    save_b_code_and_wait("g")
    wait_for_build()
    expect logged(() => save_window_and_wait("800")) == ["building", "sent startup.h = 480"]
  })
}

test "a startup number doesn't try a failed build of new code again" {
  use_window()
  while_playing(() => {
    fail_next_build()
    save_b_code_and_wait("k")
    wait_for_build()
    expect logged(() => save_window_and_wait("800")) == ["sent startup.w = 800"]
  })
}

test "quitting during the build for a startup number doesn't call off the new game" {
  let_game_quit()
  use_window()
  while_playing(() => {
    widen_during_undone_build()
    save_b_and_wait(9)
    expect logged(wait_for_build).first_items(2) == ["the build finished", "starting the game"]
  })

  expect batches_of(4) == ["b 9, startup.h 480, startup.w 800"]
}

test "however the saves fall, each restarts once at most, and the last game starts with the number" (
  actions: Actions,
  is_slow_to_stop: Bool,
) {
  if is_slow_to_stop { make_games_stubborn() }

  var designer = Designer { name: "startup.jump" }
  first: Action = Action { change: :comment, way: :by_rename, pause: :whole_build }
  simulate(only: [], () => designer.work(as_turns([first] + actions)))

  commands = commands_run()
  game = commands.find_last_where(command => command == "./game") else panic("no game started")
  build = commands[..game].find_last_where(command => command == "make") else panic("no build")
  expect designer.logic_seen[build].keys() == [designer.logic]
  expect batches_of(game).first() == "startup.jump {designer.jump}"
  expect commands.count(command => command == "./game")
    <= 1 + actions.count(action => action.change is not :comment)
}

// The startup numbers are in a.c, and the code and the other number in b.c.
data Knobs { width: Few = 0, height: Few = 0, logic: Few = 0, b: Few = 0 }
type Move = width(Few) | height(Few) | logic(Few) | b(Few) | let_builds_end | builds_fail(Bool)
type Moves = List<Move> where it.size <= 16
type Program = unbuilt | building(will_fail: Bool) | built | broken

// The rules for startup numbers, for saves that are made one at a time and by rename.
data Model {
  files: Knobs = Knobs {},
  game: Knobs = Knobs {},  // as it started
  program: Program = :built,
  builds_fail: Bool = false,
  may_be_mended: Bool = false,  // New code was saved again during the build.
  runs: List<Text> = ["make", "b 0, startup.h 0, startup.w 0"],  // A game is its first batch.
  restart_lines: List<Text> = [],
}

fn Model.play(edit self, move: Move) {
  before = @files
  match move {
    :width(width) => @files.width = width
    :height(height) => @files.height = height
    :logic(logic) => @files.logic = logic
    :b(b) => @files.b = b
    :builds_fail(they_do) => @builds_fail = they_do
    :let_builds_end => while @program is :building(will_fail) {
      @program = if not will_fail { :built } else if @may_be_mended { :unbuilt } else { :broken }
      @react()
    }
  }

  has_code = @game.logic == @files.logic
  is_retry = if has_code {
    (before.width, before.height) != (@files.width, @files.height)
  } else {
    move is :logic(_) | :b(_)
  }

  if is_retry and not has_code { @may_be_mended = true }
  if before.logic != @files.logic or (is_retry and @program is :broken) { @program = :unbuilt }
  @react()
}

fn Model.react(edit self) {
  if @files == (Knobs { ..@game, b: @files.b }) { return }
  if @program is :unbuilt {
    @program = :building(@builds_fail)
    @may_be_mended = false
    @runs.push("make")
  } else if @program is :built {
    if @game.logic == @files.logic {
      name = if @game.height != @files.height { "startup.h" } else { "startup.w" }
      @restart_lines.push("restarting for {name}")
    }

    @game = @files
    @runs.push("b {@files.b}, startup.h {@files.height}, startup.w {@files.width}")
  }
}

fn Knobs.a_text(self) -> Text { window("{@width}", "{@height}") }
fn Knobs.b_text(self) -> Text { "g{@logic}(TUNE_INT(\"b\", {@b}));" }

test "builds and restarts for startup numbers are just those of a model" (moves: Moves) {
  Fs.files.clear()
  Fs.files["src/a.c"] = Knobs {}.a_text().into_bytes()
  Fs.files["src/b.c"] = Knobs {}.b_text().into_bytes()
  while_playing(() => {
    var model = Model {}
    for move in moves + [:let_builds_end] {
      model.play(move)
      match move {
        :width(_) | :height(_) => save_and_wait("a.c", model.files.a_text())
        :logic(_) | :b(_) => save_and_wait("b.c", model.files.b_text())
        :let_builds_end => wait(5m)
        :builds_fail(they_do) =>
          set_builds(usual_build_time, exit_code: if they_do { 2 } else { 0 })
      }

      wait(5s)  // for any pause after spoiled builds
      commands = commands_run()
      expect model.runs == List.filled_by(commands.size, at => {
        if commands[at] == "make" { "make" } else { batches_of(at)[0] }
      })

      expect restart_lines() == model.restart_lines
    }
  })
}
