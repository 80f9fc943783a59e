// A game only comes of a build whose code didn't change while it ran.
import /src/main {
  commands_run, history, is_building, logged, make_next_game_stubborn, player, wait, wait_for_build,
  while_playing,
}
import ./helpers/designer { Actions, Designer, as_turns }
import ./helpers/projects { use_two_files }
import ./helpers/saves { Way, close, rename, save_and_wait, save_at_once, save_without_closing }

with main

test "a change of code rebuilds, and tuning during the build is replayed" {
  while_playing(() => {
    save_and_wait("player.c", player("4", "z"))
    save_and_wait("player.c", player("6", "z"))
    wait_for_build()
  })

  expect history() == "make() ./game(jump 4;) make() ./game(jump 6;)"
}

test "renaming a folder changes each file under both names, and takes one build" {
  use_two_files("f();")
  for file in ["c.c", "d.c"] { Fs.files["src/ai/{file}"] = copy "think();".bytes }
  while_playing(() => {
    expect logged(() => {
      rename("ai", "brain")
      wait_for_build()
    }).first() == "code changed in ai/c.c and 3 more"
  })

  expect commands_run() == ["make", "./game", "make", "./game"]
}

test "a change of code at any moment near the build's end makes it run again" {
  delay = each(1m, 118.95s, 119.05s, 119.099s, 119.15s)
  while_playing(() => {
    save_and_wait("player.c", player("4", "z"))
    wait(delay)
    save_and_wait("player.c", player("7", "w"))
    wait_for_build()
  })

  expect history() == "make() ./game(jump 4;) make() make() ./game(jump 7;)"
}

test "an edit that's undone at once makes the build run again" {
  way = each(Way.all)
  gap = Duration.from_ms(each(0, 1, 2, 4, 6, 8, 50))
  while_playing(() => {
    save_and_wait("player.c", player("4", "z"))
    save_at_once("player.c", player("4", "oops"), way)
    if gap > 0s { wait(gap) }
    save_at_once("player.c", player("4", "z"), way)
    wait_for_build()
  })

  expect history() == "make() ./game(jump 4;) make() make() ./game(jump 4;)"
}

test "quick tuning doesn't make the build run again" {
  way = each(Way.all)
  while_playing(() => {
    save_and_wait("player.c", player("4", "z"))
    for jump in ["5", "6", "5"] {
      save_at_once("player.c", player(jump, "z"), way)
      wait(30ms)
    }

    wait_for_build()
  })

  expect history() == "make() ./game(jump 4;) make() ./game(jump 5;)"
}

test "no game is started while a save is under way" {
  make_next_game_stubborn()
  while_playing(() => {
    save_and_wait("player.c", player("4", "z"))
    wait(2m)  // The build has ended, and the old game is killed about 2 s from now.
    opened = save_without_closing("player.c", player("4", "w"))
    wait(4s)
    close(opened)
    wait_for_build()
  })

  expect commands_run() == ["make", "./game", "make", "make", "./game"]
}

test "a build's end gives a save that's under way its full time again" {
  while_playing(() => {
    save_and_wait("player.c", player("4", "z"))
    wait(115s)  // The build ends in about 4 s.
    opened = save_without_closing("player.c", player("5", "z"))
    wait(7s)
    expect is_building()
    close(opened)
    wait(1s)
  })

  expect history() == "make() ./game(jump 4;) make() ./game(jump 5;)"
}

test "however the saves fall, the game ends up with what's in the file" (actions: Actions) {
  var designer = Designer {}
  simulate(only: [], () => designer.work(as_turns(actions)))

  commands = commands_run()
  for at, command in commands {
    if command == "./game" {
      expect commands[at - 1] == "make" and designer.logic_seen[at - 1].size == 1
    }
  }

  game = commands.find_last_where(command => command == "./game") else panic("no game started")
  expect designer.logic_seen[game - 1].keys() == [designer.logic]
  expect Exec.stdin_of(game).ends_with("jump {designer.jump}\n\n")
}
