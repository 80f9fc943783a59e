// Other programs that keep the watched folder busy.
import io
import /src/main { wait }
import ./saves { begin_save, finish_save, save_at_once }

with main

// Ways to keep the folder from ever being quiet. The formatter always has some file half written.
pub type Bustle = new_files | new_folders | removals | one_log | formatter

pub fn fill_folder() {
  for n in 0..600 { Fs.files["src/old/{n}.c"] = copy "int a=1;".bytes }
}

// Goes on for about 30 s, in a folder that has been filled.
pub fn Bustle.keep_up(self) {
  formatted = "int a = 1;"
  {
    var last: io.File? = none
    for n in 0..600 {
      match self {
        :new_files => save_at_once("frame{n}.png", "")
        :new_folders => io.make_folders("src/take{n}")
        :removals => io.remove("src/old/{n}.c")
        :one_log => save_at_once("game.log", "frame {n}")
        :formatter => if replace(edit last, begin_save("old/{n}.c")) is some(done) {
          finish_save(done, formatted)
        }
      }

      wait(50ms)
    }

    if take last is some(done) { finish_save(done, formatted) }
  } catch e {
    panic("the change failed: {e}")
  }
}

pub type Tenths = Int where 0 <= it <= 150
