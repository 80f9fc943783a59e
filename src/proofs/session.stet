// The session's rules that take several calls. Nothing calls these functions: each plays the
// watcher, from any state, and its claim says how that ends.
part of session

// Takes a step and sends what's unsent, as the watcher's loop does.
fn Session.take_turn(edit self) {
  if @next_step() is some(step) { @begin(step) }
  @sent(@unsent())
}

// The game is running, and the last value that it was sent for each setting is the one in the
// files.
spec fn Session.has_every_value(self) -> Bool {
  @game is :running(live)
    and every name, setting in @sources.settings { live.values.get(name) == setting.value }
}

// A save that keeps the code, as tuning is proved to, reaches the game with no build or restart.
pub fn tuning_needs_no_build(take session: Session, take latest: Snapshot) -> ProofOnly<Bool> {
  claim result

  spec applies = session.has_current_game()
    and session.build is not :outdated
    and session.request is :absent
    and latest.code == session.sources.code
  session.observe(latest)
  prove if applies { session.has_current_game() }
  step = session.next_step()
  session.sent(session.unsent())
  proof_only(not applies or (step is none and session.has_every_value()))
}

// Once the saves stop, a game runs with the current code and every value. That's unless it has been
// closed, this code has failed to build, or an old game is held.
pub fn a_current_game_runs(take session: Session) -> ProofOnly<Bool> {
  claim result

  if session.game is :closed or session.build is :failed { return proof_only(true) }
  if session.holds and session.game is :running(_) { return proof_only(true) }

  session.let_build_end()
  session.let_old_game_end()
  session.take_turn()
  proof_only(session.has_current_game() and session.has_every_value())
}

// The code has been built, if it had to be.
spec fn Session.is_built(self) -> Bool {
  @game is not :closed and (@build is :succeeded or (@build is :needed and @has_current_game()))
}

// A command that's being stopped ends, as does a pause, and a build that's left alone succeeds.
fn Session.let_build_end(edit self) {
  claim if old @game is not :closed and old @build is not :failed { @is_built() }

  if @game is :stopping { @game_ended() }
  if @build is :outdated { @build_ended(false, was_disturbed: false) }
  if @next_step() == :start_pause { @begin(:start_pause) }
  if @pause is :under_way { @pause_ended() }
  @take_turn()
  if @build is :running { @build_ended(true, was_disturbed: false) }
}

fn Session.let_old_game_end(edit self) {
  claim if (old self).is_built() and not (old @holds and old @game is :running(_)) {
    @is_built() and (@game is :wanted or @has_current_game())
  }

  @take_turn()
  if @game is :stopping { @game_ended() }
}

// However often the build has failed, it's tried again if the save of a number may have broken it.
pub fn tuning_is_not_blamed(take session: Session, take latest: Snapshot) -> Bool {
  claim result

  if session.build is not :running or latest.settings == session.sources.settings { return true }
  session.observe(latest)
  session.build_ended(false, was_disturbed: true)
  session.build is :needed
}

// No game comes of a build that may have read other code, whatever is saved and however it ends.
pub fn an_outdated_build_never_counts(
  take session: Session,
  take latest: Snapshot,
  has_succeeded: Bool,
  was_disturbed: Bool,
) -> Bool {
  claim result

  if session.build is not :running { return true }
  session.outdate_build()
  session.observe(latest)
  session.build_ended(has_succeeded, was_disturbed)
  session.build is :needed
}
