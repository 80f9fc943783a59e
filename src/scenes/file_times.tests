// New code is kept newer than its object, so that make doesn't skip it.
import unix
import /src/main {
  Keyboard, commands_run, enter, fail_next_build, is_building, logged, player, run_during,
  set_builds, wait, wait_for_build, wait_for_line, while_playing,
}
import ./helpers/projects { use_two_files }
import ./helpers/saves {
  date_of, link, move, rename, save_and_wait, save_at_once, save_with_date, set_date, stat_of,
}

with main

test "a file that's copied in with an old date gets a new one, even before the first build" {
  code = run_during(() => {
    wait_for_line("watching", 1)
    start = Clock.now()
    save_with_date("player.c", player("4", "z"), start - 24h)
    expect not is_building()
    wait_for_build()
    expect date_of("player.c") > start
  })

  expect code == 0 and commands_run() == ["make", "./game"]
}

test "new code only gets a new time once, however many of its builds fail" {
  while_playing(() => {
    for _ in 0..2 { fail_next_build() }
    save_with_date("player.c", player("4", "z"), Clock.now() - 24h)
    wait(1s)
    mended = date_of("player.c")
    for text in ["oops", "mended"] {
      wait(1m)
      save_and_wait("enemy.c", text)
    }

    wait_for_build()
    expect date_of("player.c") == mended and commands_run().size == 6
  })
}

test "an old date on new code starts its build over, and the file gets a new one" {
  use_two_files("f();")
  set_builds(2s)
  while_playing(() => {
    save_and_wait("a.c", "h();")
    yesterday = Clock.now() - 24h
    expect logged(() => {
      set_date("a.c", yesterday)
      wait_for_build()
    }).first_items(4)
      == [
        "the build may skip a.c, since it was given an old date",
        "the build was stopped",
        "building",
        "the build finished",
      ]

    expect date_of("a.c") > yesterday + 24h
  })

  expect commands_run() == ["make", "./game", "make", "make", "./game"]
}

test "once a file's code has been built, an old date is left on it and spoils nothing" {
  while_playing(() => {
    save_and_wait("player.c", player("4", "z"))
    wait_for_build()
    save_and_wait("enemy.c", "new code")
    yesterday = Clock.now() - 24h
    set_date("player.c", yesterday)
    wait_for_build()
    expect date_of("player.c") == yesterday
  })

  expect commands_run() == ["make", "./game", "make", "./game", "make", "./game"]
}

test "tuning during a build that succeeds leaves the file's time alone" {
  while_playing(() => {
    save_and_wait("player.c", player("4", "z"))
    save_at_once("player.c", player("5", "z"))
    saved = stat_of("player.c")
    wait_for_build()
    expect stat_of("player.c") == saved
  })
}

test "the build that restart starts doesn't skip a file that the failed one may have misread" {
  Env.arguments.push("--hold")
  while_playing(() => {
    for _ in 0..4 { fail_next_build() }
    save_and_wait("enemy.c", "oops")
    for _ in 0..4 {
      save_at_once("player.c", player("4"))
      wait(10s)
    }

    expect enter("status") == ["status: game old, build failed"]
    saved = stat_of("player.c")
    expect enter("restart") == ["building"] and stat_of("player.c") != saved
  })
}

// Ways for many files to need new times at once.
type Influx = folder_moved_in | folder_renamed | link_repointed | restart_after_failure

fn changes_read() -> List<List<unix.Change>> {
  Watch.read.calls.filter_map(call => {
    if call.result is some(:ok(changes)) { copy changes } else { none }
  })
}

test "whatever times the watcher sets, their events don't pile up, and none meets the build" {
  set_time_limit(120s)
  influx = each(Influx.all)
  folder = if influx is :folder_renamed | :link_repointed { "src/art" } else { "art" }
  for n in 0..1100 { Fs.files["{folder}/{n}.png"] = [] }
  Env.arguments.push("--hold")
  while_playing(() => {
    match influx {
      :folder_moved_in => move("art", "src/art")
      :folder_renamed => rename("art", "pictures")
      :link_repointed => link("art", "src/skin")
      :restart_after_failure => {
        fail_next_build()
        move("art", "src/art")
        wait(1m)
        for n in 0..1100 { set_date("art/{n}.png", Clock.now() - 24h) }
        wait(1m)
        Keyboard.press("restart\n")
      }
    }

    reads_before = changes_read().size
    while not is_building() { wait(1ms) }
    reads = changes_read()
    for changes in reads[reads_before..] {
      expect changes.count(change => change.kind is :metadata_changed) < 1100
    }

    wait_for_build()
    expect changes_read().size == reads.size
  })
}
