// The event loop. It waits for files to change, for commands to end and for the designer to type,
// and does what the session decides.
import error
import exec
import io
import system
import tasks
import unix { ChangeKind }
import ./anchor { Anchor }
import ./blame
import ./burst { Burst, Release }
import ./commands { Commands }
import ./events { Events }
import ./file_times { FileTimes }
import ./input { Input }
import ./overlap { Overlap, Reading, UnderWay }
import ./reporter { Reporter }
import ./session { Session, Step }
import ./snapshots { Snapshot }
import ./sources { Source }
import ./tree { Scope, Tree }

const pause_length = 5s

type Watcher {
  tree: Tree,
  events: Events,
  commands: Commands,
  input: Input,
  session: Session,
  burst: Burst? = none,
  overlap: Overlap? = none,  // from a build's start until the session is told of its end
  // How the build ended. The session isn't told until the saves from before then have been read.
  build_exit: exec.ExitStatus? = none,
  times: FileTimes,
  blamed: Text? = none,  // for the last spoiled build, unless events were lost
  pause_end: MonotonicTime? = none,
  reports: Reporter,
}

// Runs until the task is canceled, or the folder can't be watched any more.
pub fn run(take files: Tree, take runner: Commands, holds: Bool) {
  anchor = Anchor.new(files.top)

  // The watch begins before the first read, so that no save can fall between them.
  watch = Events.new(files)
  var watcher = Watcher {
    tree: files,
    events: watch,
    commands: runner,
    input: Input.new(is_open: holds),
    session: Session.new(Snapshot.of(Map()), holds),
    times: FileTimes.new(Clock.now()),
    reports: Reporter.new(),
  }

  // The folder is checked in a task of its own, since the loop may be reading a huge file.
  tasks.cancel_when(() => watcher.watch(anchor), () => anchor.wait_until_lost()) catch e {
    if not tasks.is_canceled() and anchor.holds() {
      watcher.commands.stop_all()
      fail e
    }
  }

  watcher.commands.stop_all()
  if not tasks.is_canceled() { fail watcher.lost_folder() }
}

fn Watcher.lost_folder(self) -> error.Error {
  error.other("stopping, since {@tree.top.display()} is gone, or leads to another folder")
}

// Returns when the task is canceled, or the folder is lost.
fn Watcher.watch(edit self, anchor: Anchor) {
  @read_folder()
  while not tasks.is_canceled() {
    changes = @wait()
    if not anchor.holds() { return }
    if changes is some(list) { @read_changes(list) }
    @collect_exits()
    if time_until(@pause_end) <= 0s {
      @pause_end = none
      @session.pause_ended()
    }

    is_due = time_until(@burst?.due()) <= 0s
    counted_until = if is_due { @catch_up() } else { none }
    if (is_due or @burst is none) and not tasks.is_canceled() {
      @act()
      if counted_until is some(time) { @obey_commands(time) }
      if edit @burst is some(current) { current.resume(Clock.monotonic()) }
    }

    // The saves from before a command may not have been read yet, so it waits for a release.
    if @burst is none and @input.has_commands() { @burst = Burst.new(Clock.monotonic()) }
  }
}

fn Watcher.read_folder(edit self) {
  _ = @tree.refresh(:everything)
  @refuse_outside_links()
  @burst = Burst.new(Clock.monotonic())
  Log.line("watching {@tree.top.display()}")

  // Nothing says that these files have changed since they were last built, so they keep their
  // times.
  _ = @observe(Snapshot.of(@tree.files))
}

// No edit behind such a link would be seen.
fn Watcher.refuse_outside_links(self) {
  refused = @tree.links.filter((_, destination) => destination is :outside)
  for link, _ in refused { Log.line(reporter.describe_outside_link(link, @tree)) }
  if not refused.is_empty() {
    fail error.other("not starting, since a link leads outside the folder")
  }
}

// Returns when files have changed, a command has ended, something has been typed or a time is up.
fn Watcher.wait(edit self) -> List<unix.Change>? {
  time_left = min(time_until(@burst?.due()), time_until(@pause_end))
  tasks.limit_waits(
    time_left,
    () => tasks.cancel_when_with(
      edit @input,
      () => tasks.cancel_when_with(
        edit @commands,
        () => @events.next(@tree),
        (edit running) => running.wait(),
      ),
      (edit typed) => typed.wait(),
    ),
  )
}

fn time_until(time: MonotonicTime?) -> Duration {
  if time is some(moment) { moment - Clock.monotonic() } else { forever }
}

// Files are read at once, but the session only sees them when the burst releases them. By then a
// read that caught a later save halfway has been put right.
fn Watcher.read_changes(edit self, changes: [unix.Change]) {
  arrival = Clock.monotonic()
  var current = @burst.take() else Burst.new(arrival)
  scope = @note_changes(changes, edit current, arrival)
  replaced = @reread(scope)
  @times.check_floors(replaced.keys(), @tree)

  now = Clock.monotonic()
  for file, before in replaced {
    current.note_reading(file, before, @is_altered(file), now)

    // Linux doesn't report that a file was emptied until it's done, which is slow for a huge one.
    if @tree.cut_short.has(file) { current.note(file, :written, false, now) }
  }

  if current.prolong(now) and changes.last() is some(last) {
    name = system.decode_file_name(last.name)
    Log.line("warning: waiting for files such as {name} to stop changing")
  }

  @burst = current
}

// Tells the burst and any build's overlap of the changes. Returns what has to be read again.
fn Watcher.note_changes(
  edit self,
  changes: [unix.Change],
  edit current: Burst,
  arrival: MonotonicTime,
) -> Scope {
  var paths = Set<Text>(), reads_everything = false
  for change in changes {
    match events.subject_of(change) {
      :lost_folder => fail @lost_folder()
      :top => reads_everything = true
      :lost_events => {
        reads_everything = true
        if edit @overlap is some(saves) { saves.note_lost_events() }
      }
      :entry(path) => {
        paths.add(path)
        if @tree.ignores(path, change.is_folder) { continue }  // A link goes through it.

        // No close will follow a link's creation, unless it was found in a new folder.
        is_whole = change.kind is :created and not change.was_listed and @tree.is_made_whole(path)
        kind = if is_whole { ChangeKind.moved_here } else { change.kind }
        current.note(path, kind, change.is_folder, arrival)
        if edit @overlap is some(saves) { saves.note(path, kind, @session.sources) }
      }
    }
  }

  if reads_everything { return :everything }
  paths.retain(path => not current.open_files.has(path))
  :paths(paths)
}

// Returns whether the file was added, removed or given other code since the session last saw it.
fn Watcher.is_altered(self, file: Str) -> Bool {
  source = @tree.files.get(file) else return @session.sources.code.has(file)
  not @session.sources.has_code(file, source)
}

// Refreshes the tree, and checks the saves that a build may have met.
fn Watcher.reread(edit self, scope: Scope) -> Map<Text, Source?> {
  edit saves = @overlap else return @tree.refresh(scope)
  stats = saves.unread.map(file => ("{file}", @tree.stat(file)))
  replaced = @tree.refresh(scope)
  for (file, before) in stats {
    saves.check(file, steady_reading(@tree, file, before), @session.sources)
  }

  replaced
}

fn steady_reading(files: Tree, file: Str, before: io.Stat?) -> Reading? {
  stat = try files.stat(file)
  if before != stat { return none }
  Reading { source: try files.files.get(file), stat }
}

fn Watcher.collect_exits(edit self) {
  while @commands.next_exit() is some((role, status)) {
    match role {
      :game => {
        Log.line("the game {commands.describe(status)}")
        @session.game_ended()
      }
      :build => {
        @build_exit = status
        @times.build_exited(Clock.now())
        now = Clock.monotonic()
        if edit @burst is some(current) { current.restart(now) } else { @burst = Burst.new(now) }
      }
    }
  }
}

// Tells the session of the saves, and then of what became of the build. Returns the time up to
// which it now knows of every save.
fn Watcher.catch_up(edit self) -> MonotonicTime {
  released = @count_saves()
  @outdate_build_if_in_doubt()
  if released.covers_restart and @build_exit.take() is some(status) {
    @obey_commands(released.complete_until)  // They were typed before the build's end was known.
    @end_build(status)
  }

  @renew_file_times()
  released.complete_until
}

// Tells the session of the saves that the burst no longer holds back.
fn Watcher.count_saves(edit self) -> Release {
  var current = @burst.take() else panic("only a burst can be due")
  released = current.release(Clock.monotonic())
  unclosed = @tree.refresh(:paths(released.unclosed))
  @times.check_floors(unclosed.keys(), @tree)
  changed = @observe(
    if released.is_last {
      Snapshot.of(@tree.files)
    } else {
      Snapshot.of(current.undo_held(@tree.files))
    }
  )
  @times.note_new_code(changed)
  for file in released.saved { @session.note_save(file) }
  @reports.log_newly_waiting(@session.waiting())
  if not released.is_last { @burst = current }
  released
}

// Returns the files whose code has changed.
fn Watcher.observe(edit self, take latest: Snapshot) -> List<Text> {
  changed = snapshots.changed_files(@session.sources.code, latest.code)
  if @session.build is :running and not changed.is_empty() {
    @blamed = blame.for_code_change(changed, @session.sources, latest)
  }

  if not @session.sources.code.is_empty() { reporter.log_code_change(changed) }
  @reports.warn_of_files(changed, latest, @tree)
  @session.observe(latest)
  changed
}

fn Watcher.outdate_build_if_in_doubt(edit self) {
  if @session.build is not :running { return }
  saves = @overlap else panic("a build that's running has started")
  misgiving = blame.first_misgiving(saves, @times) else return
  Log.line(misgiving.message())
  @blamed = misgiving.file()
  @session.outdate_build()
}

fn Watcher.end_build(edit self, status: exec.ExitStatus) {
  Log.line("the build {commands.describe(status)}")
  saves = @overlap.take() else panic("a build that ends has started")
  @times.note_misread(saves, @tree)
  was_outdated = @session.build is not :running
  mended = saves.saved().filter(file => @session.awaits_build(file))
  disturbed = (saves.disturbed.keys() + mended).min()
  was_asked = @session.request is not :absent
  @session.build_ended(status is :exited(0), was_disturbed: disturbed is not none)
  if @session.build is :succeeded { @times.build_succeeded() }
  if was_asked and @session.request is :absent { Log.line("restart canceled: the build failed") }
  if not was_outdated and @session.build is :needed and disturbed is some(file) {
    @blamed = file

    // A build whose restart was canceled may not be wanted any more.
    if @session.next_step() is not none {
      Log.line("trying again, since {file} was saved during the build")
    }
  }
}

// Does nothing unless a build is needed.
fn Watcher.renew_file_times(edit self) {
  if @session.build is not :needed { return }
  files = @times.take_due(@tree)
  for batch in files.chunks(events.max_own) {
    touched = batch.filter(file => @times.renew(file, @tree))
    others = @events.take_own(Set.of(touched), @tree)
    if not others.is_empty() { @read_changes(others) }

    // Linux merges like events, so one of those may have stood for someone else's too.
    @times.check_floors(touched, @tree)
  }
}

fn Watcher.act(edit self) {
  match @session.next_step() {
    // These depend on the request, so they wait for what has been typed, but not for more.
    some(:start_game | :stop_game | :offer_restart) if @input.may_change_request() => @input.pause()
    some(step) => @take_step(step)
    none => {}
  }

  @send_values()
}

fn Watcher.take_step(edit self, step: Step) {
  if step is :stop_game and @session.number_to_restart_for() is some(name) {
    Log.line(system.unquoted_line("restarting for {name}"))
  }

  @session.begin(step)
  match step {
    :start_pause => {
      (count, advice) = (@session.spoiled, blame.advice(@blamed))
      Log.line("warning: waiting {pause_length}, since changes spoiled {count} builds: {advice}")
      @pause_end = Clock.monotonic() + pause_length
    }
    :start_build => {
      Log.line("building")
      @overlap = @saves_under_way()
      @times.build_started(Clock.now())
      @commands.start(:build)
    }
    :start_game => {
      Log.line("starting the game")
      @commands.start(:game)
      @reports.game_started()

      // The game waits for its first batch, even if it has nothing to tune.
      if @session.unsent().is_empty() { _ = @commands.send(Map()) }
    }
    :stop_build => @commands.stop(:build)
    :stop_game => @commands.stop(:game)
    :offer_restart => Log.line("ready: type restart")
  }
}

// A build that starts during a burst overlaps the saves that are held back.
fn Watcher.saves_under_way(self) -> Overlap {
  current = @burst else return Overlap.new()
  altered = current.altered.keys()
  saves = UnderWay {
    saved: altered.filter(file => @tree.files.has(file)),
    missing: altered.filter(file => not @tree.files.has(file)),
    open: current.open_files.keys(),
  }

  Overlap.during(saves, @session.sources)
}

fn Watcher.send_values(edit self) {
  values = @session.unsent()
  if values.is_empty() or not @commands.send(values) { return }

  @session.sent(values)
  reporter.log_sent(values)
}

fn Watcher.obey_commands(edit self, read_by: MonotonicTime) {
  while @input.next_read_by(read_by) is some(command) {
    match command {
      :restart => {
        @session.ask_restart()
        @renew_file_times()
        @act()
      }
      :cancel => {
        Log.line(if @session.cancel_restart() { "restart canceled" } else { "nothing to cancel" })
        @act()
      }
      :status => reporter.log_status(@session)
      :unknown => Log.line("commands: restart, cancel, status")
    }
  }
}
