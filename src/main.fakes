// The machine that the tests of the whole program run on. They say `with main`, and get the real
// main with a fake disk, fake commands, a keyboard and simulated time.
import clock { FakeRandom }
import exec { FakeExec, FakeStreams, Script, Scripts }
import net
import sockets { FakeSignals }
import system { Disk, Disks, FakeDisk, FakeEnv, FakeLog }
import tasks
import unix { FakeWatch }

with Env = FakeEnv {
  vars: Map(),
  arguments: ["src", "--build", "make", "--game", "./game", "--ignore", "*.o"],
},
  Fs, Disk, Disks, FileInfo, FileControl = first_files(),
  Watch = FakeWatch.new(),
  Exec, Scripts = programs(),
  Net = FakeStreams.new(),
  Signals = FakeSignals.new(),
  Random = FakeRandom.new(),
  Keyboard = Keys {},
  Stdin = Typist {},
  Log = FakeLog.new()

// Returns a text for player.c, which at first is the only file.
pub fn player(jump: Str, logic: Str = "y") -> Text { "{logic} += TUNE_FLOAT(\"jump\", {jump});\n" }

fn first_files() -> FakeDisk {
  var disk = FakeDisk.new()
  disk.files["src/player.c"] = player("4").into_bytes()
  disk
}

pub const usual_build_time = 2m

fn programs() -> FakeExec {
  var fake = FakeExec.new()
  fake.register("sh", Script { steps: [:sleep(usual_build_time)] }, ["make"])
  fake.register("sh", Script { steps: [:read_to_end] }, ["./game"])
  fake
}

// Says what every build does from now on.
pub fn set_builds(time: Duration, exit_code: Int = 0) {
  Exec.register("sh", build_script(time, exit_code), ["make"])
}

// Says what just one build does. Several calls apply to the coming builds in order.
pub fn set_next_build(time: Duration, exit_code: Int = 0) {
  Exec.register_once("sh", build_script(time, exit_code), ["make"])
}

pub fn fail_next_build() { set_next_build(10s, exit_code: 2) }

fn build_script(time: Duration, code: Int) -> Script {
  Script { steps: if time > 0s { [:sleep(time)] } else { [] }, code }
}

// Such a game only ends when it's killed, three seconds after it's told to stop.
fn stubborn_game() -> Script { Script { steps: [:sleep(2h)], ignores_signals: true } }

pub fn make_games_stubborn() { Exec.register("sh", stubborn_game(), ["./game"]) }
pub fn make_next_game_stubborn() { Exec.register_once("sh", stubborn_game(), ["./game"]) }

// FakeStdin can't be typed at while it's being read.
pub shared port Keyboard = Keys { press, end_input, take_typed }
pub type Keys { typed: List<u8> = [], has_ended: Bool = false }
pub type Typist {}
const key_pressed = tasks.Notify.new()

fn Keys.press(edit self, keys: Str) {
  @typed.extend(keys)
  key_pressed.wake_all()
}

fn Keys.end_input(edit self) {
  @has_ended = true
  key_pressed.wake_all()
}

fn Keys.take_typed(edit self, max_bytes: Int) -> Stdin.read? {
  if @typed.is_empty() {
    return if @has_ended { :closed } else { none }
  }

  rest = @typed.split_off(min(max_bytes, @typed.size))
  :ok(replace(edit @typed, rest))
}

pub Typist is Stdin {
  fn read(self, max_bytes: Int) -> Stdin.read {
    :ok(result) =
      key_pressed.wait_for_item(() => Keyboard.take_typed(max_bytes)) else return :canceled
    result
  }

  fn read_into(self, edit _into: [u8]) -> Stdin.read_into { panic("not used") }
  fn open_file(self) -> Stdin.open_file { :stream }
  fn stat_file(self) -> Stdin.stat_file { :stream }
}

pub fn run_main() -> u8 { main() }

// Runs the program until `scene` ends or it exits by itself, and returns its exit code.
pub fn run_during(scene: concurrent fn()) -> u8 { tasks.cancel_when(() => main(), () => scene()) }

// Runs `edits` once the first game has started.
pub fn while_playing(edits: concurrent fn()) {
  code = run_during(() => {
    wait_for_build()
    edits()
  })

  expect code == 0
}

pub fn wait(time: Duration) { _ = tasks.sleep(time) }
pub fn wait_for_build() { wait(usual_build_time + 1m) }

pub fn wait_for_line(start: Str, count: Int) {
  deadline = Clock.monotonic() + 1m
  while Log.lines.count(line => line.starts_with(start)) < count {
    expect Clock.monotonic() < deadline
    wait(10ms)
  }
}

// Types a line, and returns what's logged in the next second.
pub fn enter(line: Str) -> List<Text> {
  logged(() => {
    Keyboard.press("{line}\n")
    wait(1s)
  })
}

// Returns what's logged while `action` runs.
pub fn logged(action: fn()) -> List<Text> {
  start = Log.lines.size
  action()
  copy Log.lines[start..]
}

pub fn warnings() -> List<Text> { Log.lines.filter(line => line.starts_with("warning")) }

pub fn offers() -> Int { Log.lines.count(line => line == "ready: type restart") }

pub fn is_building() -> Bool {
  last = Log.lines.last_where(line => line == "building" or line.starts_with("the build "))
  last == "building"
}

pub fn commands_run() -> List<Text> { Exec.calls.map(call => call[2]) }

// Lists the commands that were run, each with what came down its pipe.
pub fn history() -> Text {
  List
    .filled_by(Exec.calls.size, n => "{Exec.calls[n][2]}({Exec.stdin_of(n).replace("\n\n", ";")})")
    .join(" ")
}

// The batches that a command was sent, each with its lines sorted and joined by commas.
pub fn batches_of(command: Int) -> List<Text> {
  Exec.stdin_of(command).trim().split_text("\n\n").map(batch => batch.lines().sorted().join(", "))
}
