// Which files aren't watched.
import /src/main { commands_run, history, logged, set_builds, wait, wait_for_build, while_playing }
import ./helpers/bustle { Tenths }
import ./helpers/projects { save_a_and_wait, use_two_files }
import ./helpers/saves { rename, save_and_wait, save_at_once }

with main

fn tune_b_by_way_of(temporary: Str, lingering: Duration) {
  save_at_once(temporary, `g(TUNE_INT("b", 2));`)
  wait(lingering)
  rename(temporary, "b.c")
}

test "tuning by way of a .tmp file that lingers starts no build, and leaves a running one alone" {
  is_during_build = each(true, false)
  use_two_files("f();")
  set_builds(2s)
  while_playing(() => {
    if is_during_build { save_and_wait("a.c", "h();") }
    tune_b_by_way_of("b.c.tmp", 300ms)
    wait_for_build()
  })

  rebuild = if is_during_build { " make() ./game(b 2;)" } else { "" }
  expect history() == "make() ./game(b 1;b 2;){rebuild}"
}

table Temporary | file: Str     | is_ignored: Bool {
  suffixed      | "b.c.tmp"     | true
  unrelated     | "save-81.tmp" | true
  hidden        | ".b.c.swp"    | true
  backup        | "b.c~"        | true
  autosave      | "#b.c#"       | true
  numbered      | "b.c.tmp.81"  | false
  no_dot        | "b.c_tmp"     | false
}

test "a temporary file that lingers counts as code just if it isn't ignored by default" (
  temporary: Temporary,
  lingering: Tenths,
  is_during_build: Bool,
) {
  use_two_files()
  while_playing(() => {
    if is_during_build { save_a_and_wait("h", 1) }
    before = commands_run()
    tune_b_by_way_of(temporary.file, 200ms + 100ms * lingering)
    wait(1s)
    expect (commands_run() == before) == temporary.is_ignored
    expect Exec.stdin_of(1).ends_with("b 2\n\n")
  })
}

test "a folder that ends in .tmp is ignored too, and a pattern with ! brings a file back" {
  use_two_files("f();")
  Fs.files["src/cache.tmp/c.c"] = copy "h();".bytes
  Fs.files["src/keep.tmp"] = copy "one".bytes
  Env.arguments.append(["--ignore", "!keep.tmp"])
  while_playing(() => {
    expect logged(() => save_and_wait("cache.tmp/c.c", "k();")) == []
    expect logged(() => save_and_wait("keep.tmp", "two"))
      == ["code changed in keep.tmp", "building"]
    wait_for_build()
  })

  expect commands_run() == ["make", "./game", "make", "./game"]
}
