// Tunable numbers are sent, comments and spacing do nothing, and any other edit rebuilds.
import exec { Script }
import /src/main { commands_run, history, logged, player, warnings, while_playing }
import ./helpers/designer { Actions, Designer, as_turns }
import ./helpers/projects { save_b_and_wait, use_two_files }
import ./helpers/saves { save_and_wait }

with main

test "tuning and undoing go down the pipe, and comments and ignored files do nothing" {
  while_playing(() => {
    save_and_wait("player.c", player("5.5f"))
    save_and_wait("player.c", "// higher\n\n" + player("5.5f"))
    save_and_wait("player.o", "junk")
    save_and_wait("player.c", player("4"))
  })

  expect history() == "make() ./game(jump 4;jump 5.5;jump 4;)"
}

test "a header can be tuned, and spacing in it only rebuilds if it changes the meaning" {
  Fs.files["src/moves.h"] = copy `#define DASH(x) TUNE_INT("dash", 1)`.bytes
  while_playing(() => {
    save_and_wait("moves.h", `#define  DASH( x ) TUNE_INT("dash", 2) // far`)
    save_and_wait("moves.h", `#define DASH (x) TUNE_INT("dash", 2)`)
  })

  expect history() == "make() ./game(dash 1\njump 4;dash 2;) make()"
}

test "a space before an escape in a name rebuilds" {
  Fs.files["src/menu.c"] = copy `int caf\u00e9;`.bytes
  while_playing(() => save_and_wait("menu.c", `int caf \u00e9;`))
  expect history() == "make() ./game(jump 4;) make()"
}

test "a number with a misplaced ' isn't sent, but warns and rebuilds" {
  literal = each("9'U", "0x'1")
  while_playing(() => {
    save_and_wait("player.c", player("1'000"))
    save_and_wait("player.c", player(literal))
  })

  expect history() == "make() ./game(jump 4;jump 1000;) make()"
  expect Log.lines.any(line => line.starts_with(`warning: player.c: "jump" isn't tunable`))
}

test "a mark that can't be tuned gets a warning" {
  while_playing(() => save_and_wait("b.c", `TUNE_INT("jump", 2 * 3)`))
  expect warnings() == [
    `warning: b.c: "jump" isn't tunable: TUNE_INT needs a whole number that fits an int`,
    "warning: player.c: jump isn't tunable: another mark has that name",
  ]
}

test "a game with nothing to tune is sent an empty batch, so that it doesn't wait forever" {
  Fs.files["src/player.c"] = copy "y += 4;".bytes
  while_playing(() => save_and_wait("player.c", "y += 4; // higher?"))
  expect history() == "make() ./game(\n)"
}

test "a game that quits is started again by the next tuning" {
  Exec.register_once("sh", Script { steps: [:read_until("\n\n")] }, ["./game"])
  while_playing(() => {
    save_and_wait("player.c", player("4") + "// again?")
    expect commands_run() == ["make", "./game"]
    save_and_wait("player.c", player("5"))
  })

  expect history() == "make() ./game(jump 4;) ./game(jump 5;)"
}

test "a game that fails is only started again by tuning, with no build" {
  use_two_files("f();")
  Exec.register("sh", Script { steps: [:read_until("\n")], code: 3 }, ["./game"])
  failure = "the game failed with exit code 3"
  while_playing(() => {
    expect Log.lines.last() == failure and commands_run() == ["make", "./game"]
    expect logged(() => save_b_and_wait(2)) == ["starting the game", "sent b = 2", failure]
  })

  expect commands_run() == ["make", "./game", "./game"]
}

// Marks named n0, n1 and so on.
fn marks_with(values: [Int]) -> Text {
  List.filled_by(values.size, n => "TUNE_INT(\"n{n}\", {values[n]})").join(" ")
}

test "ten values that are sent together are listed, and more are only counted" {
  use_two_files("f();")
  Fs.files["src/c.c"] = marks_with([1; 11]).into_bytes()
  while_playing(() => {
    expect logged(() => save_and_wait("c.c", marks_with(List.filled(10, 2) + [1]))).sorted()
      == List.filled_by(10, n => "sent n{n} = 2")
    expect logged(() => save_and_wait("c.c", marks_with([3; 11]))) == ["sent 11 values"]
  })
}

test "tuning and comments never cause a build, if each save can be read" (actions: Actions) {
  var readable = actions.filter(action => action.change is not :logic(_))
  for edit action in readable {
    if action.pause is :no_time | :instant { action.pause = :moment }
  }

  var designer = Designer {}
  designer.work(as_turns(readable))
  expect commands_run() == ["make", "./game"]
  expect Exec.stdin_of(1).ends_with("jump {designer.jump}\n\n")
}
