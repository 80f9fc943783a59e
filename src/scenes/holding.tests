// With --hold, the game runs on after a rebuild, and commands are read.
import tasks
import /src/main {
  Keyboard, enter, history, logged, offers, player, set_next_build, wait, wait_for_build,
  while_playing,
}
import ./helpers/bustle { Bustle, Tenths, fill_folder }
import ./helpers/projects {
  let_game_quit, lines_for_marks, many_marks, save_a_and_wait, save_b_and_wait, while_holding,
}
import ./helpers/saves { Way, rename, save_and_wait, save_at_once }

with main

test "a held game runs on, and is only tuned in the files whose code it has" {
  while_holding(() => {
    save_a_and_wait("h", 1)
    expect logged(wait_for_build) == ["the build finished", "ready: type restart"]
    expect logged(() => save_b_and_wait(2)) == ["sent b = 2"]
    expect logged(() => save_a_and_wait("h", 5)) == ["waiting: a = 5 in a.c"]
    expect logged(() => save_and_wait("a.c", `h(TUNE_INT("a", 5)); // higher`)) == []
    save_a_and_wait("k", 5)
    expect logged(wait_for_build) == ["the build finished", "ready: type restart"]
  })

  expect history() == "make() ./game(a 1\nb 1;b 2;) make() make()"
}

test "quitting a held game brings up its replacement, during the build or after it" {
  is_built = each(false, true)
  let_game_quit()
  while_holding(() => {
    save_a_and_wait("h", 5)
    if is_built { wait_for_build() }
    save_b_and_wait(9)
    if not is_built { wait_for_build() }
  })

  expect history() == "make() ./game(a 1\nb 1;b 9;) make() ./game(a 5\nb 9;)"
  expect offers() == if is_built { 1 } else { 0 }
}

test "without --hold, nothing is read" {
  while_playing(() => { expect enter("restart") == [] })
  expect Stdin.read never called
}

test "spaces and empty lines are ignored, and holding goes on when the input ends" {
  while_holding(() => {
    expect enter("  status  ") == ["status: game current, build ready"]
    expect enter("") == []
    expect enter("restrat") == ["commands: restart, cancel, status"]
    expect logged(() => {
      Keyboard.press("status")
      Keyboard.end_input()
      wait(1s)
    }) == ["status: game current, build ready"]

    reads = Stdin.read.calls.size
    save_a_and_wait("f", 2)
    save_a_and_wait("h", 2)
    wait_for_build()
    expect Stdin.read.calls.size == reads
  })

  expect history() == "make() ./game(a 1\nb 1;a 2;) make()" and offers() == 1
}

test "an input that can't be read gets one warning, and holding goes on" {
  Stdin.read.answer_next(:failed(:denied))
  while_holding(() => {
    save_a_and_wait("h", 1)
    wait_for_build()
  })

  expect Log.lines.count(line => line.starts_with("warning: taking no more commands")) == 1
  expect Stdin.read.calls.size == 1 and offers() == 1
}

test "the status follows the game and the build, and lists every waiting value" {
  while_holding(() => {
    save_and_wait("c.c", many_marks(12))
    expect enter("status") == ["status: game old, build running"] + lines_for_marks(12)
    wait_for_build()
    expect enter("status") == ["status: game old, build ready"] + lines_for_marks(12)
    set_next_build(0s, exit_code: 2)
    save_and_wait("c.c", "oops")
    expect enter("status") == ["status: game old, build failed"]
    rename("c.c", ".c.c")
    expect enter("status") == ["code changed in c.c", "status: game current, build needed"]
  })
}

test "a command comes after a save that was finished just before it" {
  way = each(Way.all)
  Env.arguments.push("--hold")
  while_playing(() => {
    save_at_once("player.c", player("5", "z"), way)
    expect enter("status").last_items(2)
      == ["status: game old, build running", "waiting: jump = 5 in player.c"]
  })
}

test "in a busy folder, a command still comes after an earlier save, and within ten seconds" (
  bustle: Bustle,
  delay: Tenths,
  way: Way,
) {
  set_time_limit(120s)
  if bustle is :removals | :formatter { fill_folder() }
  Env.arguments.push("--hold")
  while_playing(
    () => tasks.all(
      () => bustle.keep_up(),
      () => {
        wait(100ms * delay)
        save_at_once("player.c", player("5", "z"), way)
        Keyboard.press("status\n")
        wait(10s)
        at = Log.lines.find_where(line => line.starts_with("status")) else panic("no answer")
        expect Log.lines[at + 1] == "waiting: jump = 5 in player.c"
      },
    )
  )
}

test "asking for the status again and again holds up neither the answers nor the tuning" {
  while_holding(() => {
    for n in 0..40 {
      if n == 10 { save_at_once("b.c", `g(TUNE_INT("b", 2));`) }
      Keyboard.press("status\n")
      wait(30ms)
      if n == 14 { expect history().ends_with("b 2;)") }

      // An answer takes up to two quiet times, and a third for the save.
      expect Log.lines.count(line => line.starts_with("status")) >= n - 10
    }
  })
}
