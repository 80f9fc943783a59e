// Decides when to build, when to restart the game and which values to send. The watcher reports
// what has happened, and then asks what to do.
//
// A running game is one of two things, and `status` uses the same words:
// - *current*, if it was built from the code that's in the files. It's kept, unless it needs a
//   restart for a startup number or one is asked for.
// - *old*, if it wasn't. It still has the code of each file that hasn't changed, so those can be
//   tuned.
//
// A build is:
// - *outdated*, if it's still running and its result can't be used, whatever that is.
// - *disturbed*, if a save may explain its failure.
// - *spoiled*, if it has ended and has to be done again: it was outdated, or it was disturbed and
//   failed with retries left.
part proofs/session

import ./snapshots { Code, Setting, Snapshot }

pub type Build =
  | needed  // Nothing on the disk is known to be built from the current code.
  | running
  | outdated  // It's still running, but it may not be building the code that's in the files.
  | succeeded
  | failed

pub type Game =
  | wanted
  | running(Live)
  | stopping
  | closed  // It quit by itself, and stays closed until there's something new to try.

// A running game.
pub data Live {
  code: Map<Text, Code>,            // what it was built from
  first_batch: Map<Text, Setting>,  // the settings when it started
  values: Map<Text, Text>,          // the last value that it was sent for each name
}

fn Live.has_code_of(self, file: Str, sources: Snapshot) -> Bool {
  @code.get(file) == sources.code.get(file)
}

// The pause before a build, when too many have been spoiled.
type Pause = not_begun | under_way | over

// The designer's request for a new game.
pub type Request =
  | absent
  | asked
  | under_way  // The old game has been told to stop, so it's too late to cancel.

pub type Step = start_pause | start_build | stop_build | start_game | stop_game | offer_restart

// The game and the build, as the designer is told of them.
pub table GameStatus | word: Str {
  current            | "current"
  old_code           | "old"
  absent             | "none"
}

pub type BuildStatus = running | ready | failed | needed

// A build that rewrites a watched file disturbs itself, and mustn't be tried again forever.
const max_retries = 3

// A build's writes can't be told from saves, so one that spoils itself is only slowed down.
const max_spoiled = 5

pub type Session {
  pub readonly sources: Snapshot,
  pub readonly build: Build = :needed,
  build_code: Map<Text, Code> = Map(),  // the code when the last build started
  game: Game = :wanted,
  retries: Size = 0,  // since code or a number last changed, or a save revived a failed build
  pub readonly spoiled: Size = 0,  // builds in a row whose results couldn't be used
  pause: Pause = :not_begun,  // since the last build ended
  holds: Bool,  // A game with other code or other startup numbers is left running.
  pub readonly request: Request = :absent,
  has_offered: Bool = false,  // a restart, since the last build started
}
  claim if @build is :running | :succeeded | :failed { @build_code == @sources.code }

  // A request never waits for a build that won't come.
  claim if @build is :failed { @request is :absent }
  claim if @request is :under_way { @game is :stopping | :wanted }

pub fn Session.new(take sources: Snapshot, holds: Bool = false) -> Session {
  // Whatever is on the disk already, the first game waits for a build.
  claim result.build is :needed and result.game is :wanted and result.spoiled == 0
  claim result.holds == holds and result.request is :absent

  Session { sources, holds }
}

spec fn Session.is_building(self) -> Bool { @build is :running | :outdated }

spec fn Session.has_current_game(self) -> Bool {
  @game is :running(live) and live.code == @sources.code
}

spec fn Session.has_old_game(self) -> Bool {
  @game is :running(live) and live.code != @sources.code
}

// The game is current and isn't held, but was first sent other startup numbers.
spec fn Session.needs_startup_restart(self) -> Bool {
  not @holds
    and @game is :running(live)
    and live.code == @sources.code
    and snapshots.has_startup_change(live.first_batch, @sources.settings)
}

spec fn Session.has_game_to_keep(self) -> Bool {
  @has_current_game() and not @needs_startup_restart()
}

spec fn Session.must_pause(self) -> Bool { @spoiled >= 5 and @pause is not :over }

// Only the end of a build moves the count, so no save can skip a pause or cause one.
spec fn Session.paces_like(self, other: Session) -> Bool {
  @spoiled == other.spoiled and @pause == other.pause
}

pub fn Session.observe(edit self, take sources: Snapshot) {
  claim identical(@sources, old sources)
  claim @paces_like(old self)

  // A change of code makes a build necessary, or spoils one. Tuning never does, except that a
  // startup number tries a failed build again for a game that still needs a restart.
  claim if (old sources).code != (old @sources).code {
    @build is :needed | :outdated
  } else if old @build is :failed
      and @needs_startup_restart()
      and snapshots.has_startup_change((old @sources).settings, @sources.settings) {
    @build is :needed
  } else {
    @build == old @build
  }

  // A build that's under way isn't forgotten, so no second one is started beside it.
  claim @is_building() == (old self).is_building()

  // A save never touches a running game, and anything new opens one that was closed.
  claim if old @game is :closed and old sources != old @sources {
    @game is :wanted
  } else {
    identical(@game, old @game)
  }

  // An outdated build stays so even if the edit is undone, since the compiler may have seen it.
  claim if old @build is :outdated { @build is :outdated }

  // Only something new to build gives back the retries.
  claim @retries == if old sources == old @sources { old @retries } else { 0 }

  if sources.code != @sources.code {
    @build = if @build is :running | :outdated { :outdated } else { :needed }
  }

  if sources != @sources {
    @retries = 0
    if @game is :closed { @game = :wanted }
  }

  has_new_startup_value =
    snapshots.first_startup_change(@sources.settings, sources.settings) is not none
  @sources = sources
  if @build is :failed and has_new_startup_value and @number_to_restart_for() is not none {
    @build = :needed
  }
}

// Returns whether this is one of the project's files, and no running game has its code.
pub fn Session.awaits_build(self, file: Str) -> Bool {
  @sources.code.has(file) and not (@game is :running(live) and live.has_code_of(file, @sources))
}

// A compiler can refuse spacing, a comment or a number, so a save may mend a failed build without
// changing the code.
pub fn Session.note_save(edit self, file: Str) {
  claim if old @build is not :failed { @build == old @build and @retries == old @retries }
  claim @paces_like(old self)

  // A failure only stands if the game has the file's code, so that it can still be tuned in peace.
  claim if old @build is :failed and @sources.code.get(file) is some(code) {
    if @game is :running(live) and live.code.get(file) == code {
      @build is :failed
    } else {
      @build is :needed and @retries == 0
    }
  }

  if @build is :failed and @awaits_build(file) {
    @build = :needed
    @retries = 0
  }
}

// Records that the compiler may have read code that the files no longer have.
pub fn Session.outdate_build(edit self) {
  claim if old @build is :running { @build is :outdated } else { @build == old @build }
  claim @paces_like(old self)
  claim identical(@game, old @game)

  if @build is :running { @build = :outdated }
}

pub fn Session.ask_restart(edit self) {
  // A failed build is tried again, and any other is left to serve. Asking again adds nothing.
  claim if old @request is not :absent {
    identical(self, old self)
  } else if old @build is :failed {
    identical(self, Session { ..old self, request: :asked, build: :needed, retries: 0 })
  } else {
    identical(self, Session { ..old self, request: :asked })
  }

  if @build is :failed {
    @build = :needed
    @retries = 0
  }

  if @request is :absent { @request = :asked }
}

// Returns whether there was a request to withdraw.
pub fn Session.cancel_restart(edit self) -> Bool {
  claim result == (old @request is :asked)
  claim identical(self, if result { Session { ..old self, request: :absent } } else { old self })

  if @request is not :asked { return false }
  @request = :absent
  true
}

// Returns the startup number that calls for a restart, if the game isn't held or old anyway.
pub fn Session.number_to_restart_for(self) -> Text? {
  claim (result is not none) == @needs_startup_restart()

  :running(live) = @game else return none
  if @holds or live.code != @sources.code { return none }
  snapshots.first_startup_change(live.first_batch, @sources.settings)
}

pub fn Session.next_step(self) -> Step? {
  // A game that has the current code is left alone, unless a restart has been asked for or a
  // startup number calls for one.
  claim if @has_game_to_keep() and @request is :absent { result is none or result == :stop_build }

  // A game that lacks it is only left alone while it's being rebuilt, during the pause before that,
  // if that has failed, or if it's held and a restart has been offered.
  claim if @game is :running(live) and live.code != @sources.code and result is none {
    (@build is :running | :failed and @build_code == @sources.code)
      or (@build is :needed and @spoiled >= 5 and @pause is :under_way)
      or (@build is :succeeded and @holds and @has_offered and @request is :absent)
  }

  // A held game is only stopped on request. Until then, a restart is offered once for each build.
  claim if @holds and result == :stop_game { @request is :asked }
  claim (result == :offer_restart)
    == (@holds
      and @has_old_game()
      and @build is :succeeded
      and not @has_offered
      and @request is :absent)

  // A game is only started or replaced after a successful build of the current code.
  claim if result is some(:start_game | :stop_game) {
    @build is :succeeded and @build_code == @sources.code
  }

  // A game that's missing, old, due a startup restart or asked for gets a build, and a new one then
  // takes its place, unless it's held.
  claim if @game is :wanted
      or @has_old_game()
      or @needs_startup_restart()
      or (@request is :asked and @game is not :stopping) {
    match @build {
      :needed if not @must_pause() => result == :start_build
      :needed => result == :start_pause or (result is none and @pause is :under_way)
      :succeeded if @game is :wanted | :closed => result == :start_game
      :succeeded => (@holds and @request is :absent) or result == :stop_game
      else => true
    }
  }

  // A build is only stopped if it's outdated, and there are never two builds or two games.
  claim (result == :stop_build) == (@build is :outdated)
  claim if result == :start_build { @build is :needed }
  claim if result == :start_game {
    @game is :wanted or (@game is :closed and @request is :asked)
  }

  // After five spoiled builds in a row, and only then, each further one waits for one pause.
  claim if result == :start_build { not @must_pause() }
  claim if result == :start_pause { @spoiled >= 5 and @pause is :not_begun }

  // A game that was closed stays closed, unless a restart has been asked for.
  claim if @game is :closed and @request is :absent { result is none or result == :stop_build }

  is_asked = @request is not :absent
  wants_new_game = match @game {
    :running(live) => is_asked or live.code != @sources.code or @number_to_restart_for() is not none
    :wanted => true
    :closed => is_asked
    :stopping => false
  }

  match @build {
    :outdated => :stop_build
    :needed if wants_new_game and (@spoiled < max_spoiled or @pause is :over) => :start_build
    :needed if wants_new_game and @pause is :not_begun => :start_pause
    :succeeded if wants_new_game and @game is not :running(_) => :start_game
    :succeeded if wants_new_game and (is_asked or not @holds) => :stop_game
    :succeeded if wants_new_game and not @has_offered => :offer_restart
    :needed | :succeeded | :running | :failed => none
  }
}

// Records that the watcher is taking the step that `next_step` gave.
pub fn Session.begin(edit self, step: Step) {
  claim if step is :start_game {
    @game is :running(live)
      and live.code == @build_code
      and identical(live.first_batch, @sources.settings)
      and live.values.is_empty()
  }

  claim if step is :start_build { @build is :running } else { @build == old @build }
  claim if step is not :start_game | :stop_game { identical(@game, old @game) }
  claim @has_offered == (step is :offer_restart or (old @has_offered and step is not :start_build))
  claim @retries == old @retries and @spoiled == old @spoiled

  // A request pays for one stop, and the next game to start fulfills it.
  claim @request == match step {
    :start_game => Request.absent
    :stop_game if old @request is :asked => Request.under_way
    else => old @request
  }

  claim @pause == if step is :start_pause { Pause.under_way } else { old @pause }

  match step {
    :start_pause => @pause = :under_way
    :start_build => {
      @build_code = @sources.code
      @build = :running
      @has_offered = false
    }
    :stop_build => {}
    // There's no telling whether the compiler read a file before or after it was tuned, so none of
    // a new game's values is known, and all of them are sent.
    :start_game => {
      @game = :running(Live { code: @build_code, first_batch: @sources.settings, values: Map() })
      @request = :absent
    }
    :stop_game => {
      @game = :stopping
      if @request is :asked { @request = :under_way }
    }
    :offer_restart => @has_offered = true
  }
}

pub fn Session.pause_ended(edit self) {
  claim identical(self, Session { ..old self, pause: :over })

  @pause = :over
}

// A build was disturbed if it may have read a file in the middle of a save, or before the save that
// mended it. Its failure then says nothing about what the files hold now.
pub fn Session.build_ended(edit self, has_succeeded: Bool, was_disturbed: Bool) {
  claim (@build is :succeeded) == (has_succeeded and old @build is :running)
  claim not @is_building() and identical(@game, old @game)

  // The code is only blamed for a failure that no save can explain, or that keeps coming back.
  claim (@build is :failed)
    == (not has_succeeded and old @build is :running and (not was_disturbed or old @retries >= 3))

  // Each retry is counted, so they do come to an end.
  claim @retries == old @retries + if old @build is :running and @build is :needed { 1 } else { 0 }

  // A build that has to be done again was spoiled. Any other resets the count, even if it failed.
  claim @spoiled == if @build is :succeeded | :failed { 0 } else { old @spoiled + 1 }
  claim @pause is :not_begun

  // A request outlasts spoiled builds, and ends with a failure that stands.
  claim @request == if @build is :failed { Request.absent } else { old @request }

  if @build is not :running {
    @build = :needed
  } else if has_succeeded {
    @build = :succeeded
  } else if was_disturbed and @retries < max_retries {
    @retries += 1
    @build = :needed
  } else {
    @build = :failed
    @request = :absent
  }

  @spoiled = if @build is :needed { @spoiled + 1 } else { 0 }
  @pause = :not_begun
}

pub fn Session.game_ended(edit self) {
  claim if (old self).has_game_to_keep() { @game is :closed } else { @game is :wanted }
  claim @paces_like(old self)
  claim @build == old @build

  // Quitting a game that's about to be replaced doesn't call off its replacement.
  was_current = @game is :running(live) and live.code == @sources.code
  @game = if was_current and @number_to_restart_for() is none { :closed } else { :wanted }
}

// Returns the values that the game should be sent, by name.
pub fn Session.unsent(self) -> Map<Text, Text> {
  // A value is only sent to its own name, and only if its file still has the game's code.
  claim every name, value in result {
    @game is :running(live)
      and @sources.settings.get(name) is some(setting)
      and value == setting.value
      and live.values.get(name) != value
      and live.code.get(setting.file) == @sources.code.get(setting.file)
  }

  // In such a file, every value that the game lacks is sent. That covers undoing and replaying.
  claim if @game is :running(live) {
    every name, setting in @sources.settings {
      if live.code.get(setting.file) == @sources.code.get(setting.file) {
        result.has(name) or live.values.get(name) == setting.value
      }
    }
  }

  var values = Map<Text, Text>()
  :running(live) = @game else return values
  for name, setting in @sources.settings {
    has_code = live.has_code_of(setting.file, @sources)
    if has_code and live.values.get(name) != setting.value { values[name] = setting.value }
  }

  values
}

pub fn Session.sent(edit self, values: Map<Text, Text>) {
  claim @paces_like(old self)
  claim @build == old @build
  claim if old @game is :running(before) {
    @game is :running(after)
      and identical(after.code, before.code)
      and identical(after.first_batch, before.first_batch)
      and every name: Text {
        after.values.get(name) == (values.get(name) else before.values.get(name))
      }
  }

  if edit @game is :running(live) {
    for name, value in values { live.values[name] = value }
  }
}

// Returns the settings whose values have to wait for a game with new code, by name.
pub fn Session.waiting(self) -> Map<Text, Setting> {
  claim every name, setting in result {
    @game is :running(live)
      and @sources.settings.get(name) == setting
      and live.code.get(setting.file) != @sources.code.get(setting.file)
      and live.values.get(name) != setting.value
  }

  claim if @game is :running(live) {
    every name, setting in @sources.settings {
      if live.code.get(setting.file) != @sources.code.get(setting.file) {
        result.has(name) or live.values.get(name) == setting.value
      }
    }
  }

  var settings = Map<Text, Setting>()
  :running(live) = @game else return settings
  if live.code == @sources.code { return settings }

  for name, setting in @sources.settings {
    has_code = live.has_code_of(setting.file, @sources)
    if not has_code and live.values.get(name) != setting.value { settings[name] = setting }
  }

  settings
}

pub fn Session.game_status(self) -> GameStatus {
  claim (result is :current) == @has_current_game() and (result is :old_code) == @has_old_game()

  :running(live) = @game else return :absent
  if live.code == @sources.code { :current } else { :old_code }
}

pub fn Session.build_status(self) -> BuildStatus {
  claim (result is :running) == @is_building()
  claim if result is :ready | :failed { @build_code == @sources.code }

  match @build {
    :running | :outdated => :running
    :succeeded => :ready
    :failed => :failed
    :needed => :needed
  }
}
