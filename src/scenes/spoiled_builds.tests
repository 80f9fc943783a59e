// The pause after too many spoiled builds, and the file that gets the blame.
import io
import /src/main {
  commands_run, history, player, set_next_build, wait, wait_for_build, wait_for_line, warnings,
  while_playing,
}
import ./helpers/designer { Few }
import ./helpers/saves { date_of, save_and_wait, save_at_once, save_slowly }

with main

const speed = `TUNE_INT("speed", 1)`
type Round = Int where 0 <= it < 14

// What happens during a build, and the file that's to blame if that spoils it.
table Mishap         | file: Str {
  new_contents       | "log"
  undone_edit        | "table.h"
  passing_source     | "conftest.c"
  shared_name        | "shadow.h"
  number_and_failure | "version.c"
}

fn Mishap.happen(self, round: Int) {
  match self {
    :new_contents => save_at_once(@file, "{round}")
    :undone_edit => for text in ["half", "whole"] { save_slowly(@file, text, 10ms) }
    :passing_source => {
      save_slowly(@file, "int a;", 10ms)
      io.remove("src/{@file}") catch e { panic("{e}") }
    }
    // That changes enemy.c's code too, but ignoring enemy.c wouldn't help.
    :shared_name => save_at_once(@file, if Fs.files["src/{@file}"].is_empty() { speed } else { "" })
    :number_and_failure => save_slowly(@file, "TUNE_INT(\"version\", {round + 1})", 10ms)
  }
}

test "after five spoiled builds in a row, each waits five seconds and names a file to ignore" (
  mishaps: [Mishap; 14],
  unspoiled: [Round; 2],
  exit_code: Few,
) {
  for (file, text) in [
    ("table.h", "whole"),
    ("enemy.c", speed),
    ("shadow.h", ""),
    ("version.c", `TUNE_INT("version", 0)`),
  ] {
    Fs.files["src/{file}"] = copy text.bytes
  }

  while_playing(() => {
    for round, mishap in mishaps {
      code = if unspoiled.has(round) {
        exit_code
      } else if mishap is :number_and_failure {
        1
      } else {
        0
      }

      set_next_build(1s, exit_code: code)
    }

    var in_a_row = 0, blamed = List<Text>()
    for round, mishap in mishaps {
      start = Clock.monotonic()
      if in_a_row == 0 { save_at_once("story.txt", "{round}") }
      if in_a_row >= 5 {
        save_and_wait("player.c", player("1{round}"))
        expect history().contains("jump 1{round};")
      }

      wait_for_line("building", round + 2)
      waited = Clock.monotonic() - start
      if in_a_row >= 5 {
        expect 4.98s < waited < 5.5s  // The last build's end was seen up to 10 ms late.
        blamed.push("/{mishaps[round - 1].file}")
      } else {
        expect waited < 0.5s
      }

      expect Log.lines.filter_map(line => line.cut_text("--ignore ").1.map(rest => "{rest}"))
        == blamed
      if unspoiled.has(round) {
        in_a_row = 0
      } else {
        mishap.happen(round)
        in_a_row += 1
      }

      wait_for_line("the build ", round + 2)
      if in_a_row == 0 { wait(1s) }  // for the new game to start
    }
  })
}

test "a loss of events starts a build over once, and gives no untouched file a new time or the blame" {
  Fs.files["src/b.c"] = copy "think();".bytes
  while_playing(() => {
    dates = ["player.c", "b.c"].map(date_of)
    save_and_wait("enemy.c", "new code")
    for losses in 1..=6 {
      Watch.emit(-1, :events_lost, false, 0, [])
      wait(10s)
      expect commands_run().size == 3 + losses
    }

    wait_for_build()
    expect ["player.c", "b.c"].map(date_of) == dates and commands_run().last() == "./game"
  })

  expect warnings().size == 2 and not Log.lines.any(line => line.contains("--ignore"))
}
