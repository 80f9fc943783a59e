// The session's rules that take several calls. Nothing calls these functions: each plays the
// watcher, from any state, and its claim says how that ends.
part of session

// Takes a step and sends what's unsent, as the watcher's loop does.
fn Session.take_turn(edit self) {
  if @next_step() is some(step) { @begin(step) }
  @sent(@unsent())
}

// The game is running, and the last value that it was sent for each setting is the one in the
// files.
spec fn Session.has_every_value(self) -> Bool {
  @game is :running(live)
    and every name, setting in @sources.settings { live.values.get(name) == setting.value }
}

// A save that keeps the code, as tuning is proved to, reaches the game with no build or restart.
// That's unless it changes a startup number, and the game isn't held.
pub fn tuning_needs_no_build(take session: Session, take latest: Snapshot) -> ProofOnly<Bool> {
  claim result

  spec applies = session.has_game_to_keep()
    and session.build is not :outdated
    and session.request is :absent
    and latest.code == session.sources.code
    and (session.holds
      or not snapshots.has_startup_change(session.sources.settings, latest.settings))
  session.observe(latest)
  prove if applies { session.has_game_to_keep() }
  step = session.next_step()
  session.sent(session.unsent())
  proof_only(not applies or (step is none and session.has_every_value()))
}

// A save that changes a startup number replaces the game with no build, if the last one serves. The
// new game's first batch has every value, and nothing more happens.
pub fn a_startup_number_restarts_once(
  take session: Session,
  take latest: Snapshot,
) -> ProofOnly<Bool> {
  claim result

  spec applies = not session.holds
    and session.build is :succeeded
    and session.game is :running(live)
    and live.code == session.sources.code
    and latest.code == session.sources.code
    and snapshots.has_startup_change(live.first_batch, latest.settings)
  session.observe(latest)
  prove if applies { session.needs_startup_restart() }
  first_step = session.next_step()
  session.take_turn()
  prove if applies { session.game is :stopping and session.build is :succeeded }
  session.game_ended()
  second_step = session.next_step()
  session.take_turn()
  prove if applies { session.is_settled() and session.build is :succeeded }
  last_step = session.next_step()
  proof_only(
    not applies
      or (first_step == :stop_game
        and second_step == :start_game
        and last_step is none
        and session.is_settled())
  )
}

// Once the saves stop, a game runs with the current code and every value. That's unless this code
// has failed to build, or the game is closed or held and no restart has been asked for.
pub fn a_current_game_runs(take session: Session) -> ProofOnly<Bool> {
  claim result

  spec applies = session.expects_current_game() and session.build is not :failed
  session.settle()
  proof_only(not applies or session.is_settled())
}

// A restart gets there from any state at all. The request is then gone, so a new game has started.
pub fn a_restart_is_fulfilled(take session: Session) -> ProofOnly<Bool> {
  claim result

  session.ask_restart()
  session.settle()
  proof_only(session.is_settled())
}

spec fn Session.expects_current_game(self) -> Bool {
  @request is not :absent
    or @game is :wanted | :stopping
    or @has_current_game()
    or (@has_old_game() and not @holds)
}

spec fn Session.is_settled(self) -> Bool {
  @has_game_to_keep() and @has_every_value() and @request is :absent
}

fn Session.settle(edit self) {
  claim if (old self).expects_current_game() and old @build is not :failed { @is_settled() }

  @let_build_end()
  @let_old_game_end()
  @take_turn()
}

// The code has been built, if it had to be.
spec fn Session.is_built(self) -> Bool {
  @expects_current_game()
    and (@build is :succeeded
      or (@build is :needed and @has_game_to_keep() and @request is :absent))
}

// A command that's being stopped ends, as does a pause, and a build that's left alone succeeds.
fn Session.let_build_end(edit self) {
  claim if (old self).expects_current_game() and old @build is not :failed { @is_built() }

  if @game is :stopping { @game_ended() }
  if @build is :outdated { @build_ended(false, was_disturbed: false) }
  if @next_step() == :start_pause { @begin(:start_pause) }
  if @pause is :under_way { @pause_ended() }
  @take_turn()
  if @build is :running { @build_ended(true, was_disturbed: false) }
}

fn Session.let_old_game_end(edit self) {
  claim if (old self).is_built() {
    @is_built() and (@game is :wanted or (@has_game_to_keep() and @request is :absent))
  }

  @take_turn()
  if @game is :stopping { @game_ended() }
}

// All that the watcher can tell the session, or ask of it.
pub type Happening =
  | observe(Snapshot)
  | note_save(Text)
  | outdate_build
  | pause_ended
  | build_ended(has_succeeded: Bool, was_disturbed: Bool)
  | game_ended
  | sent(Map<Text, Text>)
  | step
  | restart
  | cancel

// Returns the step that was taken, if there was one.
fn Session.undergo(edit self, happening: Happening) -> Step? {
  match happening {
    :observe(latest) => @observe(latest)
    :note_save(file) => @note_save(file)
    :outdate_build => @outdate_build()
    :pause_ended => @pause_ended()
    :build_ended(has_succeeded, was_disturbed) => @build_ended(has_succeeded, was_disturbed)
    :game_ended => @game_ended()
    :sent(values) => @sent(values)
    :step => if @next_step() is some(step) {
      @begin(step)
      return step
    }
    :restart => @ask_restart()
    :cancel => _ = @cancel_restart()
  }

  none
}

// With --hold, whatever happens, each game that's stopped has its own restart that wasn't canceled.
pub fn held_games_only_stop_on_request(take first: Snapshot, happenings: [Happening]) -> Bool {
  claim result

  var session = Session.new(first, holds: true), restarts = 0, cancels = 0, stops = 0
  for happening in happenings {
    invariant stops + cancels + (if session.request is :asked { 1 } else { 0 }) <= restarts

    if happening is :restart { restarts += 1 }
    if happening is :cancel and session.request is :asked { cancels += 1 }
    if session.undergo(happening) == :stop_game { stops += 1 }
  }

  stops <= restarts - cancels
}

// Whatever happens, each game that's stopped has its own save that changed code or a startup
// number, or its own restart. So no save stops two games, and other tuning and comments stop none.
pub fn each_stop_has_its_own_cause(
  take first: Snapshot,
  holds: Bool,
  happenings: [Happening],
) -> ProofOnly<Bool> {
  claim result

  var session = Session.new(first, holds), stops = 0
  spec var causes = 0
  for happening in happenings {
    invariant stops
        + (if session.has_old_game() or session.needs_startup_restart() { 1 } else { 0 })
        + (if session.request is :asked { 1 } else { 0 })
      <= causes

    spec causes += match happening {
      :observe(latest) if latest.code != session.sources.code => 1
      :observe(latest) if snapshots.has_startup_change(session.sources.settings, latest.settings) =>
        1
      :restart => 1
      else => 0
    }

    if session.undergo(happening) == :stop_game { stops += 1 }
  }

  proof_only(stops <= causes)
}

// However often the build has failed, it's tried again if the save of a number may have broken it.
pub fn tuning_is_not_blamed(take session: Session, take latest: Snapshot) -> Bool {
  claim result

  if session.build is not :running or latest.settings == session.sources.settings { return true }
  session.observe(latest)
  session.build_ended(false, was_disturbed: true)
  session.build is :needed
}

// No game comes of a build that may have read other code, whatever is saved and however it ends.
pub fn an_outdated_build_never_counts(
  take session: Session,
  take latest: Snapshot,
  has_succeeded: Bool,
  was_disturbed: Bool,
) -> Bool {
  claim result

  if session.build is not :running { return true }
  session.outdate_build()
  session.observe(latest)
  session.build_ended(has_succeeded, was_disturbed)
  session.build is :needed
}
