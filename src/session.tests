import ./sources

// A project of two files. `logic` stands for the code in the first.
data Project { logic: Int = 0, jump: Int = 4, speed: Int = 1, comments: Size = 0 }

fn Project.snapshot(self) -> Snapshot {
  player = "// …\n".repeat(@comments) + "f({@logic}, TUNE_INT(\"jump\", {@jump}));"
  var files = Map<Text, sources.Source>()
  files["player.c"] = sources.parse("player.c", player)
  files["enemy.c"] = sources.parse("enemy.c", "g(TUNE_INT(\"speed\", {@speed}));")
  Snapshot.of(files)
}

// Does what the session asks for, and describes that.
fn Session.obey(edit self) -> Text {
  var done = List<Text>()
  if @next_step() is some(step) {
    @begin(step)
    done.push(step.name)
  }

  values = @unsent()
  @sent(values)
  (done + values.map((name, value) => "{name}={value}")).join(" ")
}

fn Session.save(edit self, project: Project) -> Text {
  @observe(project.snapshot())
  @obey()
}

fn Session.end_build(edit self, has_succeeded: Bool, was_disturbed: Bool = false) -> Text {
  @build_ended(has_succeeded, was_disturbed)
  @obey()
}

fn Session.end_game(edit self) -> Text {
  @game_ended()
  @obey()
}

fn playing() -> Session {
  var session = Session.new(Project {}.snapshot())
  expect session.obey() == "start_build"
  expect session.end_build(true) == "start_game jump=4 speed=1"
  session
}

test "tuning and undoing send values, and comments send nothing" {
  var session = playing()
  expect session.save(Project { jump: 5 }) == "jump=5"
  expect session.save(Project { jump: 5, comments: 2 }) == ""
  expect session.save(Project {}) == "jump=4"
}

test "tuning during a build is replayed, and other files can be tuned meanwhile" {
  var session = playing()
  expect session.save(Project { logic: 1, jump: 5 }) == "start_build"
  expect session.save(Project { logic: 1, jump: 6, speed: 2 }) == "speed=2"
  expect session.end_build(true) == "stop_game"
  expect session.end_game() == "start_game jump=6 speed=2"
}

test "a build whose code changed is done again, even if the change was undone" {
  var session = playing()
  expect session.save(Project { logic: 1 }) == "start_build"
  expect session.save(Project { logic: 2 }) == "stop_build"
  expect session.save(Project { logic: 1 }) == "stop_build"
  expect session.end_build(true) == "start_build"
}

test "going back to the game's own code needs no build" {
  var session = playing()
  expect session.save(Project { logic: 1, jump: 5 }) == "start_build"
  expect session.save(Project { jump: 5 }) == "stop_build jump=5"
  expect session.end_build(each(true, false)) == ""

  // But the stopped build may have overwritten the program.
  expect session.end_game() == ""
  expect session.save(Project {}) == "start_build"
}

test "a failed build leaves the game running, and waits for a change of code" {
  var session = playing()
  expect session.save(Project { logic: 1 }) == "start_build"
  expect session.end_build(false) == ""
  expect session.save(Project { logic: 1, jump: 5, speed: 2, comments: 1 }) == "speed=2"
  expect session.save(Project { logic: 2, speed: 2 }) == "start_build"
}

test "a build that fails is tried again for as long as tuning disturbs it" {
  var session = playing()
  expect session.save(Project { logic: 1 }) == "start_build"
  for jump in 0..10 {
    expect session.save(Project { logic: 1, jump }) == ""
    if jump < 4 {
      expect session.end_build(false, was_disturbed: true) == "start_build"
    } else {
      expect session.end_build(false, was_disturbed: true) == "start_pause" and session.obey() == ""
      session.pause_ended()
      expect session.obey() == "start_build"
    }
  }

  expect session.end_build(true, was_disturbed: true) == "stop_game"
}

test "a failing build that disturbs itself is only tried again three times" {
  var session = playing()
  expect session.save(Project { logic: 1 }) == "start_build"
  for next in ["start_build", "start_build", "start_build", ""] {
    expect session.save(Project { logic: 1 }) == ""
    expect session.end_build(false, was_disturbed: true) == next
  }
}

test "a game that quit is started again by tuning, with no build" {
  var session = playing()
  expect session.end_game() == ""
  expect session.save(Project { comments: 1 }) == ""
  expect session.save(Project { speed: 2 }) == "start_game jump=4 speed=2"
}

test "quitting during a build doesn't call off the new game" {
  var session = playing()
  expect session.save(Project { logic: 1 }) == "start_build"
  expect session.end_game() == ""
  expect session.end_build(true) == "start_game jump=4 speed=1"
}

type Few = Int where 0 <= it <= 2
type Event = code(Few) | jump(Few) | speed(Few) | comment | compile | finish_build | quit

// A compiler that reads the project at any moment of its run, and a game that applies what it's
// sent.
data Studio {
  session: Session,
  project: Project = Project {},
  program: Project? = none,
  game: Project? = none,
  is_building: Bool = false,
  builds: Int = 0,
}

fn Studio.react(edit self) {
  @session.observe(@project.snapshot())
  while @session.next_step() is some(step) {
    @session.begin(step)
    match step {
      :start_pause => @session.pause_ended()
      :start_build => {
        expect not @is_building
        @is_building = true
        @program = none
        @builds += 1
      }
      :stop_build => break  // This compiler doesn't listen, and goes on to succeed.
      :start_game => {
        expect not @is_building and @game is none and @program?.logic == @project.logic
        @game = @program
      }
      :stop_game => @happen(:quit)
      :offer_restart => panic("this game isn't held")
    }
  }

  values = @session.unsent()
  @session.sent(values)
  for name, value in values {
    edit game = @game else panic("values were sent with no game running")
    number = value.to_int() else panic("a value isn't a number")
    if name == "jump" { game.jump = number } else { game.speed = number }
  }
}

fn Studio.happen(edit self, event: Event) {
  match event {
    :code(logic) => @project.logic = logic
    :jump(jump) => @project.jump = jump
    :speed(speed) => @project.speed = speed
    :comment => @project.comments += 1
    :compile => if @is_building and @program is none { @program = @project }
    :finish_build => if @is_building {
      @happen(:compile)
      @is_building = false
      @session.build_ended(true, was_disturbed: false)
    }
    :quit => if @game.take() is not none { @session.game_ended() }
  }
}

test "in any order of events, the game ends up with what's in the files" (events: List<Event>) {
  var studio = Studio { session: Session.new(Project {}.snapshot()) }
  studio.react()
  for event in events + [:jump(2), :jump(0), :finish_build, :finish_build] {
    studio.happen(event)
    studio.react()
    if studio.game is some(game) {
      expect game.speed == studio.project.speed
      expect game.logic != studio.project.logic or game.jump == studio.project.jump
    }
  }

  expect studio.game?.logic == studio.project.logic
  expect events.any(event => event is :code(_)) or studio.builds == 1
}

type HeldEvent = code(Few) | jump(Few) | speed(Few) | succeed | fail_build | quit | restart | cancel

// The rules for a held game, with none of the session's states. The game stops at once.
data HeldStudio {
  session: Session,
  project: Project = Project {},
  game: Project? = none,
  is_building: Bool = false,
  is_spoiled: Bool = false,  // The code has changed since the last build started.
  has_succeeded: Bool = false,
  is_asked: Bool = false,
  owes_offer: Bool = false,
}

fn HeldStudio.is_ready(self) -> Bool { @has_succeeded and not @is_spoiled }

fn HeldStudio.happen(edit self, event: HeldEvent) {
  match event {
    :code(logic) => if replace(edit @project.logic, logic) != logic { @is_spoiled = true }
    :jump(jump) => @project.jump = jump
    :speed(speed) => @project.speed = speed
    :succeed | :fail_build => if replace(edit @is_building, false) {
      @has_succeeded = event is :succeed
      @session.build_ended(@has_succeeded, was_disturbed: false)
      if not @has_succeeded and not @is_spoiled { @is_asked = false }
      @owes_offer =
        @is_ready() and not @is_asked and @game is some(game) and game.logic != @project.logic
    }
    :quit => if @game.take() is not none { @session.game_ended() }
    :restart => {
      @session.ask_restart()
      @is_asked = true
    }
    :cancel => {
      expect @session.cancel_restart() == replace(edit @is_asked, false)
    }
  }

  @session.observe(@project.snapshot())
}

fn HeldStudio.react(edit self) {
  while @session.next_step() is some(step) {
    @session.begin(step)
    match step {
      :start_pause => @session.pause_ended()
      :start_build => {
        expect not @is_building and not @is_ready()
        @is_building = true
        @is_spoiled = false
        @has_succeeded = false
      }
      :stop_build => break
      :start_game => {
        expect @is_ready() and @game is none
        @game = Project { logic: @project.logic, jump: -1, speed: -1 }
        @is_asked = false
      }
      :stop_game => {
        expect @is_asked and @is_ready()
        @happen(:quit)
      }
      :offer_restart => { expect replace(edit @owes_offer, false) }
    }
  }

  expect not @owes_offer and (@is_building or not @is_asked)
}

fn HeldStudio.check_values(edit self) {
  values = @session.unsent()
  @session.sent(values)
  edit game = @game else {
    expect values.is_empty() and @session.waiting().is_empty()
    return
  }

  has_code = game.logic == @project.logic
  expect has_code or not values.has("jump")
  for name, value in values {
    number = value.to_int() else panic("a value isn't a number")
    if name == "jump" { game.jump = number } else { game.speed = number }
  }

  expect game.speed == @project.speed and (game.jump == @project.jump or not has_code)
  expect @session.waiting().keys() == if game.jump == @project.jump { [] } else { ["jump"] }
}

test "in any order of events, a held game does as it's told" (events: List<HeldEvent>) {
  var studio = HeldStudio { session: Session.new(Project {}.snapshot(), holds: true) }
  studio.react()
  for event in events + [:restart, :succeed, :succeed] {
    studio.happen(event)
    studio.react()
    studio.check_values()
    expect (studio.session.request is not :absent) == studio.is_asked
    expect (studio.session.build_status() is :ready) == studio.is_ready()
  }

  expect studio.game == studio.project
}
