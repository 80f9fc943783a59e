// Files are copied in with any dates, under a model of make.
import /src/main { commands_run, set_builds, wait, while_playing }
import ./helpers/designer { Few }
import ./helpers/saves { Way, date_of, save_with_date, set_date }

with main

// a.c and b.c are compiled. With this code, a.c has a syntax error.
const compiled_files: List<Text> = ["a.c", "b.c"]
const broken_logic = 2

fn text_of(logic: Few) -> Text { "f{logic}();" }

data Object { logic: Few = 0, date: Moment }

const tick = 50ms
const ticks_per_file = 20
const ticks_per_build = 2 * ticks_per_file

// Within a file's turn, the compiler reads it at the one tick and writes its object at the other.
const reading_tick = 2
const writing_tick = 17

// The first build and the first game have started before `Make` begins.
const first_commands = 2

// Does what make would do during each fake build. It takes a second for each file in turn, and only
// compiles one that's newer than its object.
data Make {
  sources: [Few; 2] = [0, 0],
  // A copy that's made just as a game starts comes too late for it, so the game is held to these.
  sources_at_last_tick: [Few; 2] = [0, 0],
  objects: [Object; 2],
  commands_seen: Size = first_commands,
  signals_seen: Size = 0,         // Any more than these have stopped the build.
  ticks: Size = ticks_per_build,  // since the last build started
  compiling: Few? = none,
  game: [Few; 2] = [0, 0],
}

fn Make.run_for(edit self, time: Duration) {
  for _ in 0..time.ms() / tick.ms() {
    wait(tick)
    @ticks += 1
    if Exec.calls.size > @commands_seen { @see_new_command() }
    @sources_at_last_tick = @sources
    is_running = @ticks < ticks_per_build and Exec.signals.size == @signals_seen
    if is_running and @sources[0] != broken_logic { @work() }
  }
}

fn Make.see_new_command(edit self) {
  @commands_seen = Exec.calls.size
  if commands_run().last() == "make" {
    @signals_seen = Exec.signals.size
    @ticks = 0
    @compiling = none
  } else {
    @game = [@objects[0].logic, @objects[1].logic]
    expect @game == @sources_at_last_tick
  }
}

fn Make.work(edit self) {
  (at, file_tick) = (@ticks / ticks_per_file, @ticks % ticks_per_file)
  if file_tick == reading_tick and date_of(compiled_files[at]) > @objects[at].date {
    @compiling = @sources[at]
  } else if file_tick == writing_tick and @compiling.take() is some(logic) {
    @objects[at] = Object { logic, date: Clock.now() }
  }
}

table Date  | age: Duration {
  yesterday | 24h
  recent    | 1500ms
  current   | 0s
  tomorrow  | -24h
}

type Ticks = Int where 0 <= it <= 70

data Delivery {
  is_second_file: Bool,
  logic: Few?,  // With none, the file is copied again as it is.
  date: Date,
  way: Way?,  // With none, only its date is set.
  pause: Ticks,
}

type Deliveries = List<Delivery> where it.size <= 6

fn Make.receive(edit self, delivery: Delivery) {
  at = if delivery.is_second_file { 1 } else { 0 }
  if delivery.way is not none { @sources[at] = delivery.logic else @sources[at] }
  code = if @sources[0] == broken_logic { 2 } else { 0 }
  set_builds(tick * ticks_per_build, exit_code: code)

  file = compiled_files[at]
  date = Clock.now() - delivery.date.age
  match delivery.way {
    some(way) => save_with_date(file, text_of(@sources[at]), date, way)
    none => set_date(file, date)
  }

  @run_for(tick * delivery.pause)
}

test "every game has the folder's code, however files are copied in and dated" (
  deliveries: Deliveries,
) {
  Fs.files.clear()
  for file in compiled_files { Fs.files["src/{file}"] = text_of(0).into_bytes() }
  while_playing(() => {
    var make = Make { objects: [Object { date: Clock.now() - 1m }; 2] }
    for delivery in deliveries { make.receive(delivery) }
    if make.sources[0] == broken_logic {
      make.receive(Delivery {
        is_second_file: false,
        logic: 1,
        date: :yesterday,
        way: :in_place,
        pause: 0,
      })
    }

    make.run_for(15s)
    expect make.game == make.sources
  })
}
