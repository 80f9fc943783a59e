// Tells the designer about the files and their values, and remembers what mustn't be said twice.
import system
import ./session { Session }
import ./snapshots { Setting, Snapshot }
import ./tree { Tree }

const max_values_to_list = 10

pub type Reporter {
  doubtful: Set<Text> = Set(),          // as last reported
  waiting: Map<Text, Setting> = Map(),  // as last reported for the running game
}

pub fn Reporter.new() -> Reporter { Reporter {} }

pub fn log_code_change(changed: [Text]) {
  match changed {
    [] => {}
    [file] => Log.line("code changed in {file}")
    [file, ..] => Log.line("code changed in {file} and {changed.size - 1} more")
  }
}

// Warns of whatever can't be watched or tuned in the files whose code has changed.
pub fn Reporter.warn_of_files(edit self, changed: [Text], latest: Snapshot, watched: Tree) {
  reason: LogLine = if snapshots.has_wrapper(watched.files) {
    "another mark has that name, or a macro may make one of the same string"
  } else {
    "another mark has that name"
  }

  for file in changed {
    @warn_if_newly_doubtful(file, watched)
    code = latest.code.get(file) else continue
    match watched.links.get(file) {
      some(:outside) => Log.line("warning: {describe_outside_link(file, watched)}")
      some(_) => Log.line("warning: {file} is a link, and links aren't followed")
      none => {}
    }

    for name in Set.of(code.clashing.map(mark => mark.name)) {
      Log.line("warning: {file}: {name} isn't tunable: {reason}")
    }
  }
}

fn Reporter.warn_if_newly_doubtful(edit self, file: Str, watched: Tree) {
  some(advice) = watched.files.get(file)?.doubt else {
    @doubtful.swap_remove(file)
    return
  }

  if @doubtful.add(file) {
    effect: LogLine =
      "any edit rebuilds, and no mark is tunable, since compilers read it differently"
    Log.line("warning: {file}: {effect}: {system.unquoted_line(advice)}")
  }
}

pub fn describe_outside_link(link: Str, watched: Tree) -> LogLine {
  advice: LogLine =
    "watch a folder that holds both ends, or ignore it with {tree.ignore_option(link)}"
  "{link} is a link that leads outside {watched.top.display()}: {advice}"
}

pub fn log_sent(values: Map<Text, Text>) {
  if values.size > max_values_to_list { return Log.line("sent {values.size} values") }
  for name, value in values { Log.line("sent {name} = {value}") }
}

// Takes all that wait, and logs those that are new or have other values. Only a save can cause
// that.
pub fn Reporter.log_newly_waiting(edit self, take waiting: Map<Text, Setting>) {
  before = replace(edit @waiting, waiting)
  names = @waiting.keys().filter(name => before.get(name)?.value != @waiting[name].value)
  if names.size > max_values_to_list { return Log.line("waiting: {names.size} values") }
  for name in names.sorted() { log_waiting(name, @waiting[name]) }
}

// `waiting` is only brought up to date by a save, so it would outlive the game that it was about. A
// value that then waited for the new game too, having never reached it, would pass for reported.
pub fn Reporter.game_started(edit self) { @waiting.clear() }

// The log would put a value such as 1e+30 in quotes, and it has to read as it's sent.
fn log_waiting(name: Str, setting: Setting) {
  Log.line(system.unquoted_line("waiting: {name} = {setting.value} in {setting.file}"))
}

pub fn log_status(state: Session) {
  var line: LogLine = "status: game {state.game_status().word}, build {state.build_status().name}"
  if state.request is not :absent { line.add(", restart asked") }
  Log.line(line)

  waiting = state.waiting()
  for name in waiting.keys().sorted() { log_waiting(name, waiting[name]) }
}
