// What `restart` and `cancel` do.
import exec { Script }
import /src/main {
  Keyboard, commands_run, enter, fail_next_build, history, logged, make_next_game_stubborn, offers,
  player, set_next_build, wait, wait_for_build, wait_for_line, while_playing,
}
import ./helpers/designer { Designer, Turn, Turns, Word }
import ./helpers/projects { let_game_quit, save_a_and_wait, save_b_and_wait, while_holding }
import ./helpers/saves { Way, save_at_once }

with main

test "restart replaces a held game with no further build" {
  while_holding(() => {
    save_a_and_wait("h", 1)
    wait_for_build()
    save_b_and_wait(2)
    save_a_and_wait("h", 5)
    expect enter("status") == ["status: game old, build ready", "waiting: a = 5 in a.c"]
    _ = enter("restart")
    expect enter("status") == ["status: game current, build ready"]
  })

  // A batch has no set order. The file that was saved last comes last.
  expect history() == "make() ./game(a 1\nb 1;b 2;) make() ./game(b 2\na 5;)" and offers() == 1
}

test "restart replaces a current game, and the new one has a value that was saved just before" {
  way = each(Way.all)
  Env.arguments.push("--hold")
  while_playing(() => {
    save_at_once("player.c", player("20"), way)
    _ = enter("restart")
  })

  expect commands_run() == ["make", "./game", "./game"] and Exec.stdin_of(2) == "jump 20\n\n"
}

test "restart needs a build if the last was of other code, and the game can be tuned meanwhile" {
  while_holding(() => {
    save_a_and_wait("h", 1)
    wait_for_build()
    expect logged(() => save_a_and_wait("f", 3)) == ["code changed in a.c", "sent a = 3"]
    expect enter("status") == ["status: game current, build needed"]
    expect enter("restart") == ["building"]
    for number in [2, 1] { save_b_and_wait(number) }
    wait(110s)
    expect enter("status") == ["status: game current, build running, restart asked"]
    wait_for_build()
  })

  expect history() == "make() ./game(a 1\nb 1;a 3;b 2;b 1;) make() make() ./game(a 3\nb 1;)"
}

test "restart tries a failed build again, and is canceled if that fails too" {
  while_holding(() => {
    for _ in 0..2 { fail_next_build() }
    save_a_and_wait("h", 1)
    wait_for_build()
    expect enter("status") == ["status: game old, build failed"]
    expect enter("restart") == ["building"]
    expect logged(wait_for_build)
      == ["the build failed with exit code 2", "restart canceled: the build failed"]
    save_a_and_wait("k", 1)
    expect logged(wait_for_build) == ["the build finished", "ready: type restart"]
  })

  expect history() == "make() ./game(a 1\nb 1;) make() make() make()"
}

test "a request outlasts a failure that's tried again at once" {
  while_holding(() => {
    fail_next_build()
    save_a_and_wait("h", 1)
    _ = enter("restart")
    save_a_and_wait("h", 2)
    wait_for_build()
  })

  expect history() == "make() ./game(a 1\nb 1;) make() make() ./game(b 1\na 2;)"
  expect not Log.lines.any(line => line.starts_with("restart canceled")) and offers() == 0
}

test "a request outlasts spoiled builds, and doesn't skip their pause" {
  while_holding(() => {
    save_a_and_wait("h", 1)
    _ = enter("restart")
    for n in 0..5 { save_a_and_wait("h{n}", 1) }
    expect enter("restart\nstatus") == ["status: game old, build needed, restart asked"]
    wait_for_build()
  })

  expect commands_run() == ["make", "./game"] + List<Text>.filled(6, "make") + ["./game"]
}

test "restart starts a game that has quit" {
  let_game_quit()
  Exec.register_once("sh", Script { steps: [:sleep(10s)] }, ["./game"])
  while_holding(() => {
    save_a_and_wait("h", 1)
    wait_for_build()
    save_b_and_wait(9)
    expect commands_run() == ["make", "./game", "make", "./game"]
    wait(1m)
    expect enter("status") == ["status: game none, build ready"]
    _ = enter("restart")
  })

  expect commands_run() == ["make", "./game", "make", "./game", "./game"]
  expect Exec.stdin_of(4) == "a 1\nb 9\n\n"
}

test "asking again adds nothing, and a canceled request leaves the game held" {
  while_holding(() => {
    save_a_and_wait("h", 1)
    for _ in 0..3 { expect enter("restart") == [] }
    expect enter("status") == ["status: game old, build running, restart asked"]
    save_a_and_wait("k", 1)
    wait_for_build()
    expect commands_run() == ["make", "./game", "make", "make", "./game"] and offers() == 0

    save_a_and_wait("m", 1)
    expect enter("restart\ncancel\ncancel") == ["restart canceled", "nothing to cancel"]
    expect logged(wait_for_build) == ["the build finished", "ready: type restart"]
    expect enter("status") == ["status: game old, build ready"]
  })

  expect commands_run() == ["make", "./game", "make", "make", "./game", "make"]
}

test "it's too late to cancel once the old game has been told to stop, even after it has gone" {
  make_next_game_stubborn()
  while_holding(() => {
    _ = enter("restart")
    expect enter("cancel\nrestart\nstatus")
      == ["nothing to cancel", "status: game none, build ready, restart asked"]
    save_a_and_wait("h", 1)
    wait(5s)
    expect enter("cancel\nstatus")
      == ["nothing to cancel", "status: game none, build running, restart asked"]
    wait_for_build()
  })

  expect commands_run() == ["make", "./game", "make", "./game"]
}

test "a game that had quit stays closed if its restart is canceled, and the build goes on" {
  let_game_quit()
  while_holding(() => {
    for function in ["h", "f"] { save_a_and_wait(function, 1) }
    save_b_and_wait(9)
    expect enter("restart") == ["building"]
    expect enter("cancel") == ["restart canceled"]
    expect logged(wait_for_build) == ["the build finished"]
    expect enter("status") == ["status: game none, build ready"]
  })
}

test "requests that are typed in quick succession start one game" {
  gap = Duration.from_ms(each(0, 1, 20, 50))
  has_quit = each(false, true)
  let_game_quit()
  while_holding(() => {
    if has_quit { save_b_and_wait(9) }
    for _ in 0..3 {
      Keyboard.press("restart\n")
      if gap > 0s { wait(gap) }
    }

    wait(1s)
  })

  expect commands_run() == ["make", "./game", "./game"]
}

test "a save and a restart just after it start one game, if the last has quit" {
  let_game_quit()
  while_holding(() => {
    save_b_and_wait(9)
    save_at_once("b.c", `g(TUNE_INT("b", 2));`)
    wait(Duration.from_ms(each(0, 50)))
    _ = enter("restart")
  })

  expect history() == "make() ./game(a 1\nb 1;b 9;) ./game(a 1\nb 2;)"
}

test "a cancel that's typed before the game is told to stop keeps it running" {
  delay = Duration.from_ms(each(-150, -50, 0, 50))  // from the build's end
  while_holding(() => {
    set_next_build(10s)
    save_at_once("a.c", `h(TUNE_INT("a", 1));`)
    Keyboard.press("restart\n")
    wait_for_line("building", 2)
    wait(10s + delay)
    expect enter("cancel").has("restart canceled")
    expect enter("restart\ncancel") == ["restart canceled"]
  })

  expect commands_run() == ["make", "./game", "make"] and offers() == 1
}

test "a restart that's typed just before a build fails ends with it" {
  while_holding(() => {
    fail_next_build()
    save_at_once("a.c", `h(TUNE_INT("a", 1));`)
    wait_for_line("building", 2)
    wait(9.95s)
    expect enter("restart")
      == ["the build failed with exit code 2", "restart canceled: the build failed"]
  })
}

test "a request is fulfilled even if it's repeated without end" {
  while_holding(() => {
    for _ in 0..20 {
      Keyboard.press("restart\n")
      wait(30ms)
    }

    expect commands_run() == ["make", "./game", "./game"]
  })
}

test "a canceled restart's build isn't said to be tried again, if the game has the code" {
  while_holding(() => {
    for function in ["h", "f"] { save_a_and_wait(function, 1) }
    fail_next_build()
    _ = enter("restart\ncancel")
    save_at_once("b.c", `g(TUNE_INT("b", 1));`)
    expect logged(wait_for_build) == ["the build failed with exit code 2"]
    expect enter("status") == ["status: game current, build needed"]
  })
}

test "whatever is saved and typed, games are only stopped on request, and come from good builds" (
  turns: Turns,
) {
  var designer = Designer {}
  Env.arguments.push("--hold")
  last_turns: List<Turn> = [:enter(:status, :whole_build), :enter(:restart, :no_time)]
  simulate(only: [], () => designer.work(turns + last_turns, settling_time: 5m))

  commands = commands_run()
  for at, command in commands {
    if command != "./game" { continue }
    build = commands[..at].find_last_where(other => other == "make") else panic("no build")
    expect designer.logic_seen[build].size == 1 and Exec.stdin_of(at).starts_with("jump ")
    if at == commands.size - 1 { expect designer.logic_seen[build].keys() == [designer.logic] }
  }

  expect Exec.stdin_of(commands.size - 1) == "jump {designer.jump}\n\n"

  restarts = turns.count(turn => turn is :enter(:restart, _)) + 1
  canceled = Log.lines.count(line => line == "restart canceled")
  expect 1 <= Log.lines.count(line => line == "the game was stopped") <= restarts - canceled

  // Each of the other commands has one answer, in the order that they were typed.
  answers = Log.lines.filter_map(line => match line.cut(':').0 {
    "restart canceled" | "nothing to cancel" => Word.cancel
    "status" => Word.status
    "commands" => Word.restrat
    else => none
  })

  expect answers
    == turns.filter_map(turn => {
      if turn is :enter(word, _) and word is not :restart { word } else { none }
    }) + [:status]
}
