// Files for the tests that need more than player.c.
import exec { Script }
import /src/main { while_playing }
import ./saves { save_and_wait }

with main

pub fn use_two_files(a_text: Str = `f(TUNE_INT("a", 1));`) {
  Fs.files.clear()
  Fs.files["src/a.c"] = copy a_text.bytes
  Fs.files["src/b.c"] = copy `g(TUNE_INT("b", 1));`.bytes
}

pub fn save_a_and_wait(function: Str, number: Int) {
  save_and_wait("a.c", "{function}(TUNE_INT(\"a\", {number}));")
}

pub fn save_b_and_wait(number: Int) { save_and_wait("b.c", "g(TUNE_INT(\"b\", {number}));") }

// Changes the function that b.c calls.
pub fn save_b_code_and_wait(function: Str) {
  save_and_wait("b.c", "{function}(TUNE_INT(\"b\", 1));")
}

pub fn while_holding(edits: concurrent fn()) {
  use_two_files()
  Env.arguments.push("--hold")
  while_playing(edits)
}

// The next game that starts will quit when it's sent `b 9`.
pub fn let_game_quit() {
  Exec.register_once("sh", Script { steps: [:read_until("b 9\n\n")] }, ["./game"])
}

// Marks named n00, n01 and so on, last first.
pub fn many_marks(count: Int) -> Text {
  List.filled_by(count, n => "TUNE_INT(\"n{n.zero_pad(2)}\", {n})").reversed().join(" ")
}

pub fn lines_for_marks(count: Int) -> List<Text> {
  List.filled_by(count, n => "waiting: n{n.zero_pad(2)} = {n} in c.c")
}
