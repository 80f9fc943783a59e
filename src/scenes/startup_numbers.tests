// A number whose name begins with `startup.` restarts the game.
import /src/main {
  batches_of, commands_run, enter, fail_next_build, logged, make_games_stubborn,
  make_next_game_stubborn, set_builds, set_next_build, usual_build_time, wait, wait_for_build,
  while_playing,
}
import ./helpers/designer { Action, Actions, Designer, Few, as_turns }
import ./helpers/projects { let_game_quit, save_b_and_wait, save_b_code_and_wait, use_two_files }
import ./helpers/saves { save_and_wait, save_at_once }

with main

fn window(width: Str, height: Str = "480") -> Text {
  "f(TUNE_INT(\"startup.w\", {width}), TUNE_INT(\"startup.h\", {height}));"
}

fn save_window_and_wait(width: Str, height: Str = "480") {
  save_and_wait("a.c", window(width, height))
}

fn use_window() { use_two_files(window("640")) }

fn restart_lines() -> List<Text> { Log.lines.filter(line => line.starts_with("restarting")) }

// Leaves the first game with the current code and an old startup.w, a second into the third build.
fn widen_during_undone_build() {
  save_b_code_and_wait("k")
  save_window_and_wait("800")
  expect logged(() => save_b_code_and_wait("g"))
    == ["code changed in b.c", "the build was stopped", "building"]
}

// The second build will be stopped, and the third will fail.
fn fail_third_build() {
  set_next_build(usual_build_time)
  fail_next_build()
}

test "a startup number restarts the game with no build, and so does undoing it" {
  use_window()
  while_playing(() => {
    expect logged(() => save_window_and_wait("800")).first_items(3)
      == ["restarting for startup.w", "the game was stopped", "starting the game"]
    save_b_and_wait(2)
    expect logged(() => save_and_wait("a.c", window("0x320") + " // wider")) == []
    save_window_and_wait("640")
  })

  expect commands_run() == ["make", "./game", "./game", "./game"]
  expect batches_of(2) == ["b 1, startup.h 480, startup.w 800", "b 2"]
  expect batches_of(3) == ["b 2, startup.h 480, startup.w 640"]
  expect restart_lines() == ["restarting for startup.w", "restarting for startup.w"]
}

test "a name that only looks like a startup number's is tuned as usual" {
  names = ["startup", "startups.x", "Startup.x", "my.startup.x"]
  marks = names.map(name => "TUNE_INT(\"{name}\", 1)")
  use_window()
  Fs.files["src/b.c"] = marks.join(" ").into_bytes()
  while_playing(() => {
    for at, name in names {
      edited = marks.first_items(at + 1).map(mark => mark.replace("1", "2"))
      expect logged(() => save_and_wait("b.c", (edited + marks[at + 1..]).join(" ")))
        == ["sent {name} = 2"]
    }
  })

  expect commands_run() == ["make", "./game"]
  expect batches_of(1)[1..] == names.map(name => "{name} 2")
}

test "any startup number's name is logged as it's written" {
  name = each("startup.", "startup.ui/menu:x-1", "startup.".repeat(20)[..])
  Fs.files["src/a.c"] = "TUNE_FLOAT(\"{name}\", 1)".into_bytes()
  while_playing(() => save_and_wait("a.c", "TUNE_FLOAT(\"{name}\", 1.5)"))
  expect restart_lines() == ["restarting for {name}"]
}

test "saves made while the old game is stopping go to the new one, and add no restart" {
  (width, delay) = (each("900", "640"), each(1s, 2.9s, 3.05s, 3.099s))  // It's killed at 3.1 s.
  make_next_game_stubborn()
  use_window()
  while_playing(() => {
    save_at_once("a.c", window("800", "600"))
    wait(delay)
    save_window_and_wait(width, "600")
    wait(1m)
  })

  expect restart_lines() == ["restarting for startup.h"]
  expect commands_run() == ["make", "./game", "./game"]
  expect batches_of(2) == ["b 1, startup.h 600, startup.w {width}"]
}

test "a startup number adds nothing while the game lacks the current code" {
  use_window()
  while_playing(() => {
    save_b_code_and_wait("k")
    expect logged(() => save_window_and_wait("800")) == ["sent startup.w = 800"]
    wait_for_build()
  })

  expect commands_run() == ["make", "./game", "make", "./game"] and restart_lines() == []
  expect batches_of(3) == ["b 1, startup.h 480, startup.w 800"]
}

test "a held game isn't stopped for a startup number until restart is typed" {
  use_window()
  Env.arguments.push("--hold")
  while_playing(() => {
    expect logged(() => save_window_and_wait("800")) == ["sent startup.w = 800"]
    expect logged(wait_for_build) == []
    _ = enter("restart")
  })

  expect commands_run() == ["make", "./game", "./game"] and restart_lines() == []
  expect batches_of(2) == ["b 1, startup.h 480, startup.w 800"]
}

test "a startup number's restart waits for a build if another has started, and tuning goes on" {
  use_window()
  while_playing(() => {
    widen_during_undone_build()
    expect logged(() => save_b_and_wait(2)) == ["sent b = 2"]
    expect logged(wait_for_build).first_items(2)
      == ["the build finished", "restarting for startup.w"]
  })

  expect commands_run() == ["make", "./game", "make", "make", "./game"]
  expect batches_of(4) == ["b 2, startup.h 480, startup.w 800"]
}

test "the game stays if its startup numbers are back when the build ends, and that build serves" {
  use_window()
  while_playing(() => {
    widen_during_undone_build()
    save_b_and_wait(2)
    save_window_and_wait("640")
    expect logged(wait_for_build) == ["the build finished"]
    expect batches_of(1)[1..] == ["startup.w 800", "b 2", "startup.w 640"]
    save_window_and_wait("900")
  })

  expect commands_run() == ["make", "./game", "make", "make", "./game"]
}

test "after the restart's build has failed, only a change of a startup number tries again" {
  use_window()
  while_playing(() => {
    fail_third_build()
    widen_during_undone_build()
    expect logged(wait_for_build) == ["the build failed with exit code 2"]
    expect logged(() => save_b_and_wait(2)) == ["sent b = 2"]
    expect logged(() => save_and_wait("a.c", window("0x320") + " // wider")) == []
    expect logged(() => save_window_and_wait("900")) == ["building", "sent startup.w = 900"]
    wait_for_build()
  })

  expect commands_run() == ["make", "./game", "make", "make", "make", "./game"]
  expect batches_of(5) == ["b 2, startup.h 480, startup.w 900"]
}

test "a startup number only tries a failed build again if a restart is still needed" {
  use_window()
  while_playing(() => {
    fail_third_build()
    widen_during_undone_build()
    wait_for_build()
    expect logged(() => save_window_and_wait("640")) == ["sent startup.w = 640"]
    expect logged(() => save_window_and_wait("800", "600")).first() == "building"
    expect logged(() => save_window_and_wait("800")) == ["sent startup.h = 480"]
    wait_for_build()
  })

  expect restart_lines() == ["restarting for startup.w"]
}

test "undoing one of two startup numbers tries a failed build again, for the other" {
  use_window()
  while_playing(() => {
    for _ in 0..2 { fail_next_build() }
    save_b_code_and_wait("k")
    save_window_and_wait("800", "600")
    save_b_code_and_wait("g")
    wait_for_build()
    expect logged(() => save_window_and_wait("800")) == ["building", "sent startup.h = 480"]
  })
}

test "a startup number doesn't try a failed build of new code again" {
  use_window()
  while_playing(() => {
    fail_next_build()
    save_b_code_and_wait("k")
    wait_for_build()
    expect logged(() => save_window_and_wait("800")) == ["sent startup.w = 800"]
  })
}

test "quitting during the build for a startup number doesn't call off the new game" {
  let_game_quit()
  use_window()
  while_playing(() => {
    widen_during_undone_build()
    save_b_and_wait(9)
    expect logged(wait_for_build).first_items(2) == ["the build finished", "starting the game"]
  })

  expect batches_of(4) == ["b 9, startup.h 480, startup.w 800"]
}

test "however the saves fall, each restarts once at most, and the last game starts with the number" (
  actions: Actions,
  is_slow_to_stop: Bool,
) {
  if is_slow_to_stop { make_games_stubborn() }

  var designer = Designer { name: "startup.jump" }
  first: Action = Action { change: :comment, way: :by_rename, pause: :whole_build }
  simulate(only: [], () => designer.work(as_turns([first] + actions)))

  commands = commands_run()
  game = commands.find_last_where(command => command == "./game") else panic("no game started")
  build = commands[..game].find_last_where(command => command == "make") else panic("no build")
  expect designer.logic_seen[build].keys() == [designer.logic]
  expect batches_of(game).first() == "startup.jump {designer.jump}"
  expect commands.count(command => command == "./game")
    <= 1 + actions.count(action => action.change is not :comment)
}

// The startup numbers are in a.c, and the code and the other number in b.c.
data Knobs { width: Few = 0, height: Few = 0, logic: Few = 0, b: Few = 0 }
type Move = width(Few) | height(Few) | logic(Few) | b(Few) | let_builds_end | builds_fail(Bool)
type Moves = List<Move> where it.size <= 16
type Program = unbuilt | building(will_fail: Bool) | built | broken

// The rules for startup numbers, for saves that are made one at a time and by rename.
data Model {
  files: Knobs = Knobs {},
  game: Knobs = Knobs {},  // as it started
  program: Program = :built,
  builds_fail: Bool = false,
  may_be_mended: Bool = false,  // New code was saved again during the build.
  runs: List<Text> = ["make", "b 0, startup.h 0, startup.w 0"],  // A game is its first batch.
  restart_lines: List<Text> = [],
}

fn Model.play(edit self, move: Move) {
  before = @files
  match move {
    :width(width) => @files.width = width
    :height(height) => @files.height = height
    :logic(logic) => @files.logic = logic
    :b(b) => @files.b = b
    :builds_fail(they_do) => @builds_fail = they_do
    :let_builds_end => while @program is :building(will_fail) {
      @program = if not will_fail { :built } else if @may_be_mended { :unbuilt } else { :broken }
      @react()
    }
  }

  has_code = @game.logic == @files.logic
  is_retry = if has_code {
    (before.width, before.height) != (@files.width, @files.height)
  } else {
    move is :logic(_) | :b(_)
  }

  if is_retry and not has_code { @may_be_mended = true }
  if before.logic != @files.logic or (is_retry and @program is :broken) { @program = :unbuilt }
  @react()
}

fn Model.react(edit self) {
  if @files == (Knobs { ..@game, b: @files.b }) { return }
  if @program is :unbuilt {
    @program = :building(@builds_fail)
    @may_be_mended = false
    @runs.push("make")
  } else if @program is :built {
    if @game.logic == @files.logic {
      name = if @game.height != @files.height { "startup.h" } else { "startup.w" }
      @restart_lines.push("restarting for {name}")
    }

    @game = @files
    @runs.push("b {@files.b}, startup.h {@files.height}, startup.w {@files.width}")
  }
}

fn Knobs.a_text(self) -> Text { window("{@width}", "{@height}") }
fn Knobs.b_text(self) -> Text { "g{@logic}(TUNE_INT(\"b\", {@b}));" }

test "builds and restarts for startup numbers are just those of a model" (moves: Moves) {
  Fs.files.clear()
  Fs.files["src/a.c"] = Knobs {}.a_text().into_bytes()
  Fs.files["src/b.c"] = Knobs {}.b_text().into_bytes()
  while_playing(() => {
    var model = Model {}
    for move in moves + [:let_builds_end] {
      model.play(move)
      match move {
        :width(_) | :height(_) => save_and_wait("a.c", model.files.a_text())
        :logic(_) | :b(_) => save_and_wait("b.c", model.files.b_text())
        :let_builds_end => wait(5m)
        :builds_fail(they_do) =>
          set_builds(usual_build_time, exit_code: if they_do { 2 } else { 0 })
      }

      wait(5s)  // for any pause after spoiled builds
      commands = commands_run()
      expect model.runs == List.filled_by(commands.size, at => {
        if commands[at] == "make" { "make" } else { batches_of(at)[0] }
      })

      expect restart_lines() == model.restart_lines
    }
  })
}
