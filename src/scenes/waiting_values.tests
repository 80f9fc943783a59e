// The log says which values have to wait for a game with new code.
import /src/main { history, logged, player, set_builds, wait, wait_for_build, while_playing }
import ./helpers/projects {
  lines_for_marks, many_marks, save_a_and_wait, save_b_and_wait, use_two_files,
}
import ./helpers/saves { rename, save_and_wait }

with main

fn waiting_lines() -> List<Text> { Log.lines.filter(line => line.starts_with("waiting")) }

test "a value that waits for a build is logged when it begins to wait" {
  use_two_files()
  while_playing(() => {
    save_a_and_wait("h", 1)
    expect logged(() => save_a_and_wait("h", 5)) == ["waiting: a = 5 in a.c"]
    expect logged(() => save_a_and_wait("h", 1)) == []
    expect logged(() => save_a_and_wait("h", 6)) == ["waiting: a = 6 in a.c"]
    expect logged(() => save_b_and_wait(1)) == []
    wait_for_build()
  })

  expect history() == "make() ./game(a 1\nb 1;) make() ./game(a 6\nb 1;)"
}

test "a value is logged again if it changes or waits anew, but not if its file is renamed" {
  use_two_files()
  while_playing(() => {
    for number in [5, 6, 1, 6] { save_a_and_wait("h", number) }
    rename("a.c", "c.c")
    wait(1s)
  })

  expect waiting_lines() == [5, 6, 6].map(number => "waiting: a = {number} in a.c")
}

test "nothing waits while no game is running" {
  set_builds(0s, exit_code: 2)
  while_playing(() => save_and_wait("player.c", player("5", "z")))
  expect waiting_lines() == []
}

test "a waiting value is written as it's sent, whatever its name and file" {
  name = "long.".repeat(20)
  while_playing(() => {
    save_and_wait("my file.c", "TUNE_FLOAT(\"{name}\", 1e30f)")
    wait_for_build()
  })

  expect waiting_lines() == ["waiting: {name} = 1e+30 in my file.c"]
  expect history().contains("{name} 1e+30")
}

test "waiting values are sorted by name, and more than ten at once are only counted" {
  while_playing(() => {
    for count in [10, 21, 22] { save_and_wait("c.c", many_marks(count)) }
  })

  expect waiting_lines() == lines_for_marks(10) + ["waiting: 11 values", "waiting: n21 = 21 in c.c"]
}
