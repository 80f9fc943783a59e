// How the program starts and ends. Its other rules are tested in scenes/, with a file for each.
import ./scenes/helpers/projects { use_two_files }

with main

test "a signal stops whichever command is running" {
  Signals.after(each(1m, 5m), each(:int, :term, :hup))
  _ = main()
  expect Exec.signals.has(:term)
}

test "a missing folder is reported" {
  Fs.files.clear()
  expect main() == 1 and history() == ""
}

test "a FOLDER that's a file is reported" {
  use_two_files("f();")
  Env.arguments[0] = "src/a.c"
  expect main() == 1 and history() == ""
  expect Log.lines == [`retune: "src/a.c": it isn't a folder`]
}
