// A save counts once it has finished, and never when it's half done.
import file_details
import io
import system { Disk }
import /src/main { commands_run, history, player, wait, wait_for_build, while_playing }
import ./helpers/designer { Few }
import ./helpers/saves {
  Way, close, link, move, save_and_wait, save_at_once, save_slowly, save_without_closing,
}

with main

test "with no build running, an edit that's undone at once does nothing" {
  way = each(Way.all)
  while_playing(() => {
    save_at_once("player.c", player("4", "oops"), way)
    wait(50ms)
    save_at_once("player.c", player("4"), way)
    wait_for_build()
  })

  expect history() == "make() ./game(jump 4;)"
}

test "a save that's never closed counts after five seconds" {
  while_playing(() => {
    opened = save_without_closing("player.c", player("8"))
    wait(4.5s)
    expect history() == "make() ./game(jump 4;)"
    wait(1s)
    expect history() == "make() ./game(jump 4;jump 8;)"
    close(opened)
  })
}

test "an asset that's emptied as it's being read is waited for" {
  Fs.files["src/art.pak"] = copy "art".bytes
  while_playing(() => {
    Disk.read_at_yielding.answer_next(:failed(:busy))  // as when the file has become shorter
    save_at_once("art.pak", "art")
    wait(1s)
    save_slowly("art.pak", "art", 1s)
    wait_for_build()
  })

  expect history() == "make() ./game(jump 4;)"
}

test "a save whose events were lost is found" {
  while_playing(() => {
    Fs.files["src/player.c"] = player("8").into_bytes()
    Watch.emit(-1, :events_lost, false, 0, [])
    wait(1s)
  })

  expect history() == "make() ./game(jump 4;jump 8;)"
}

type Entry = link | broken_link | hard_link | pipe | folder | empty_file

fn Entry.make(self, at: Path) {
  match self {
    :link => link("player.c", at)
    :broken_link => link("missing.c", at)
    :hard_link => file_details.make_hard_link("src/art.pak", at)
    :pipe => file_details.make_pipe(at, 0o600)
    :folder => io.make_folders(at)
    :empty_file => close(io.open_to_write(at))
  }
}

test "tuning only waits for a file that's being written, whatever else is made" {
  (entry, is_during_build, is_in_new_folder) =
    (each(Entry.all), each(false, true), each(false, true))
  Fs.files["src/art.pak"] = copy "art".bytes
  while_playing(() => {
    if is_during_build { save_and_wait("enemy.c", "new code") }
    {
      if is_in_new_folder { io.make_folders("src/ai") }
      entry.make(if is_in_new_folder { "src/ai/new" } else { "src/new" })
    } catch e {
      panic("{e}")
    }

    save_at_once("player.c", player("5"))
    wait(200ms)
    expect Exec.stdin_of(1).ends_with("jump 5\n\n")
  })
}

test "a formatter that works for more than five seconds causes no build" {
  for n in 0..100 { Fs.files["src/{n}.c"] = copy "int a=1;".bytes }
  while_playing(() => {
    for n in 0..100 { save_slowly("{n}.c", "int a = 1;", 70ms) }
    wait_for_build()
  })

  expect history() == "make() ./game(jump 4;)"
}

// The moments between a save's steps are too short to count as quiet.
type Millis = Int where 20 <= it <= 90
data SlowSave { file: Few, way: Way, step: Millis, pause: Millis }

test "tuning and comments never cause a build, however long they go on" (
  plan: [SlowSave; 3],
  is_during_build: Bool,
) {
  for n in 0..3 {
    Fs.files["src/{n}.c"] = "f(TUNE_INT(\"n{n}\", 0));".into_bytes()
  }

  while_playing(() => {
    if is_during_build { save_and_wait("player.c", player("4", "z")) }
    for jump in 0..150 {
      SlowSave { file, way, step, pause } = plan[jump % 3]
      text = "f(TUNE_INT(\"n{file}\", {jump})); // {jump}"
      save_slowly("{file}.c", text, Duration.from_ms(step), way)
      wait(Duration.from_ms(pause))
    }

    wait_for_build()
  })

  expect commands_run().count(command => command == "make") == if is_during_build { 2 } else { 1 }
  expect Exec.stdin_of(Exec.calls.size - 1).contains("n{plan[2].file} 149\n")
}

test "a folder that's moved out and straight back causes no build, even as a long burst ends" {
  Fs.files["src/ai/b.c"] = copy "think();".bytes
  while_playing(() => {
    start = Clock.monotonic()
    for jump in 0..350 {
      wait(start + 20ms * jump - Clock.monotonic())
      if jump == 248 { move("src/ai", "ai") }  // at 4.96 s
      if jump == 252 { move("ai", "src/ai") }  // at 5.04 s
      save_at_once("player.c", player("{jump}"), :by_rename)
    }

    wait_for_build()
  })

  expect commands_run() == ["make", "./game"]
  expect Exec.stdin_of(1).ends_with("jump 349\n\n")
}
