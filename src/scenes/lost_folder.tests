// The watcher stops once FOLDER no longer leads to the folder that it's watching.
import io
import /src/main { commands_run, make_games_stubborn, player, run_during, wait, wait_for_build }
import ./helpers/saves { link, move }

with main

// FOLDER is work/now/src, where work/now is a link to p, and work/p/src is a link to v1.
fn lay_out_work(top: Path) {
  {
    for folder in ["p/v1", "p/v2", "q/src"] {
      io.make_folders(top.inside(folder) else panic("it's below the top"))
      io.save(top.inside("{folder}/player.c") else panic("it's below the top"), player("4"))
    }
  } catch e {
    panic("{e}")
  }

  link("p", "{top}/now")
  link("v1", "{top}/p/src")
}

fn repoint(at: Path, target: Path) {
  link(target, "new_link")
  move("new_link", at)
}

table Upheaval   | is_lost: Bool {
  top_moved      | true
  top_replaced   | true
  parent_moved   | true
  folder_moved   | true
  first_link     | true
  last_link      | true
  link_to_none   | true
  link_to_file   | true
  link_to_itself | true
  same_folder    | false
  renamed_parent | false
}

fn Upheaval.happen(self) {
  match self {
    :top_moved => move("work", "old")
    :top_replaced => {
      move("work", "old")
      move("copy", "work")
    }
    :parent_moved => move("work/p", "work/old")
    :folder_moved => move("work/p/v1", "work/p/old")
    :first_link => repoint("work/now", "q")
    :last_link => repoint("work/p/src", "v2")
    :link_to_none => repoint("work/p/src", "v3")
    :link_to_file => repoint("work/p/src", "v1/player.c")
    :link_to_itself => repoint("work/p/src", "src")
    :same_folder => repoint("work/p/src", "../p/v1")
    :renamed_parent => {
      move("work/p", "work/r")
      repoint("work/now", "r")
    }
  }
}

test "the watcher stops within ten seconds just if FOLDER no longer leads to its folder" {
  upheaval = each(Upheaval.all)
  delay = each(50ms, 1m, 120.05s, 3m)  // before the first build, during it, as it ends and after it
  if each(false, true) { Env.arguments.push("--hold") }
  make_games_stubborn()
  lay_out_work("work")
  lay_out_work("copy")
  Env.arguments[0] = "work/now/src"
  start = Clock.monotonic()
  code = run_during(() => {
    wait(delay)
    upheaval.happen()
    wait_for_build()
    if not upheaval.is_lost {
      io.save("work/now/src/player.c", player("5")) catch e { panic("the save failed: {e}") }
      wait(1s)
    }
  })

  if upheaval.is_lost {
    expect code == 1 and Clock.monotonic() - start < delay + 10s
    expect commands_run().size == if delay < 1s { 0 } else if delay < 3m { 1 } else { 2 }
    expect Exec.signals.has(:term) or delay < 1s or delay == 120.05s
  } else {
    expect code == 0 and Log.lines.has("sent jump = 5")
  }
}
