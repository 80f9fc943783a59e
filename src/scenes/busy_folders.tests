// However busy the folder is, finished saves get through.
import tasks
import /src/main {
  commands_run, history, is_building, player, set_builds, wait, wait_for_build, while_playing,
}
import ./helpers/bustle { Bustle, Tenths, fill_folder }
import ./helpers/saves { Way, save_and_wait, save_at_once, save_slowly }

with main

test "a file that never stops changing doesn't hold up the tuning of another" {
  while_playing(() => {
    save_at_once("player.c", player("5"))
    for n in 0..100 {
      save_at_once("game.log", "frame {n}")
      wait(50ms)
    }

    expect Exec.stdin_of(1).ends_with("jump 5\n\n")
  })
}

test "tuning gets through while frames are being recorded" {
  while_playing(() => {
    for n in 0..600 {
      if n == 20 { save_at_once("player.c", player("5")) }
      if n == 210 { expect Exec.stdin_of(1).ends_with("jump 5\n\n") }
      save_slowly("frame{n}.png", "", 50ms)
    }
  })
}

test "a finished save counts within ten seconds, however busy the folder is" (
  bustle: Bustle,
  is_code: Bool,
  delay: Tenths,
  way: Way,
  build_time: Tenths,
) {
  set_time_limit(120s)
  if bustle is :removals | :formatter { fill_folder() }
  while_playing(() => {
    set_builds(100ms * build_time)
    tasks.all(
      () => bustle.keep_up(),
      () => {
        wait(100ms * delay)
        save_at_once("player.c", player("5").repeat(if is_code { 2 } else { 1 }), way)
        wait(10s)
        if is_code {
          expect Log.lines.has("warning: player.c: jump isn't tunable: another mark has that name")
          expect commands_run().size > 2
        } else {
          expect history().contains("jump 5;")
        }
      },
    )
  })
}

test "a formatter that always has a file half written causes no build" {
  fill_folder()
  while_playing(() => {
    tasks.all(() => Bustle.formatter.keep_up(), () => save_and_wait("player.c", player("5")))
    wait_for_build()
  })

  expect history() == "make() ./game(jump 4;jump 5;)"
}

test "new code reaches the game while a formatter is still at work" {
  fill_folder()
  while_playing(() => {
    set_builds(2s)
    tasks.all(
      () => Bustle.formatter.keep_up(),
      () => {
        save_and_wait("player.c", player("5", "z"))
        wait(20s)
        expect history() == "make() ./game(jump 4;) make() ./game(jump 5;)"
      },
    )
  })
}

test "a build that starts in a busy folder doesn't count if it met an edit that was held back" {
  way = each(Way.all)
  fill_folder()
  while_playing(() => {
    tasks.all(
      () => Bustle.formatter.keep_up(),
      () => {
        save_and_wait("enemy.c", "new code")
        wait(3s)
        save_at_once("player.c", player("4", "oops"), way)
        while not is_building() { wait(10ms) }
        save_at_once("player.c", player("4"), way)
      },
    )
    wait_for_build()
  })

  expect history() == "make() ./game(jump 4;) make() make() ./game(jump 4;)"
}

test "an endless run of new files gets one warning" {
  while_playing(() => {
    for n in 0..300 { save_slowly("frame{n}.png", "", 50ms) }
  })

  expect Log.lines.count(line => line.starts_with("warning: waiting for files such as frame")) == 1
}
