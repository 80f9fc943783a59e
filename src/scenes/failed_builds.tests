// When a failed build is tried again. Startup numbers and `restart` have cases of their own.
import /src/main {
  commands_run, fail_next_build, history, player, set_builds, set_next_build, usual_build_time,
  wait, wait_for_build, while_playing,
}
import ./helpers/designer { Actions, Designer, as_turns }
import ./helpers/saves { Way, save_and_wait, save_at_once }

with main

test "the game outlives a failed build, and can be tuned once the edit is undone" {
  while_playing(() => {
    set_builds(0s, exit_code: 2)
    save_and_wait("player.c", player("5", "oops"))
    save_and_wait("player.c", player("6", "oops"))
    save_and_wait("player.c", player("7"))
  })

  expect history() == "make() ./game(jump 4;jump 7;) make() make()"
  expect Log.lines.has("the build failed with exit code 2")
}

test "after a failed build, tuning and comments in a file whose code the game has don't rebuild" {
  way = each(Way.all)
  while_playing(() => {
    set_next_build(0s, exit_code: 2)
    save_and_wait("enemy.c", "oops")
    save_at_once("player.c", player("5") + "// higher", way)
    wait_for_build()
  })

  expect history() == "make() ./game(jump 4;jump 5;) make()"
}

test "mending the spacing, comment or number that broke a build gets it tried again" {
  (mended, jump) = each(
    ("  " + player("1'0", "z"), 10),
    ("// fall through\n" + player("1'0", "z"), 10),
    (player("12", "z"), 12),
  )
  way = each(Way.all)
  delay = each(5s, 1m)  // while the build is still running, or after it
  while_playing(() => {
    fail_next_build()
    save_and_wait("player.c", player("1'0", "z"))
    wait(delay)
    save_at_once("player.c", mended, way)
    wait_for_build()
  })

  expect history() == "make() ./game(jump 4;) make() make() ./game(jump {jump};)"
}

test "a build that fails is tried again if it may have read a half-saved file" {
  way = each(Way.all)
  while_playing(() => {
    fail_next_build()
    save_and_wait("enemy.c", "new code")
    save_at_once("player.c", player("6"), way)
    wait_for_build()
  })

  // A rename replaces the file all at once, and the game has its code, so the failure is enemy.c's.
  retry = if way is :by_rename { "" } else { " make() ./game(jump 6;)" }
  expect history() == "make() ./game(jump 4;jump 6;) make(){retry}"
}

// A compiler can refuse any byte, so a failure says nothing about what was saved after it began.
test "the game only lacks the code if a build of the last save failed" (
  actions: Actions,
  failures: [Bool; 3],
) {
  for has_failed in failures {
    set_next_build(usual_build_time, exit_code: if has_failed { 2 } else { 0 })
  }

  var designer = Designer {}
  designer.work(as_turns(actions))

  commands = commands_run()
  game = commands.find_last_where(command => command == "./game")
  if game is none or game is some(at) and designer.logic_seen[at - 1].keys() != [designer.logic] {
    expect commands.last() == "make" and commands.size > designer.commands_before_last_save
    expect Log.lines.last() == "the build failed with exit code 2"
  }
}
