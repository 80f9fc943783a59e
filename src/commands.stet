// The build and the game as child processes, and the pipe to the game.
import children { Children }
import exec
import system

// How long a command has to exit after SIGTERM, before it's killed.
pub const grace = 3s

pub type Role = build | game

pub type Commands { build_line: Text, game_line: Text, running: Children<Role> }

pub fn Commands.new(build_line: Str, game_line: Str) -> Commands {
  // With no queue, at most one batch waits for a full pipe. Later values are merged until it's
  // gone.
  Commands { build_line, game_line, running: Children<Role>.new(0) }
}

pub fn Commands.start(edit self, role: Role) {
  // Stopping a command also stops whatever it has started, such as make's compilers.
  common = exec.Start { output: :inherit, error: :inherit, group: :tree(0s) }
  started = match role {
    :build => exec.start(exec.any_shell("sh", @build_line), common)
    :game => exec.start(exec.any_shell("sh", @game_line), exec.Start {
      ..common,
      input: :pipe,
      input_permit: exec.any_input(),
      settings: [exec.EnvVar { name: "RETUNE_FD", value: "0" }],
    })
  }

  if not @running.add(role, started, stop: exec.StopOptions { grace }) {
    panic("the session never starts a command that's still running")
  }
}

// This doesn't wait. The command's end comes from `next_exit`.
pub fn Commands.stop(edit self, role: Role) { @running.stop(role) }

pub fn Commands.stop_all(edit self) { @running.stop_all() }

// Feeds the pipe, and returns when a command has ended or a full pipe has room again.
pub fn Commands.wait(edit self) { @running.wait() }

pub fn Commands.next_exit(edit self) -> (Role, exec.ExitStatus)? {
  while @running.next() is some(event) {
    if event is :exited(role, result) { return (role, result.status) }
  }

  none
}

// Sends a line for each value and then an empty one, so that the game can apply them all in one
// frame. Returns false, having sent nothing, if the game isn't reading.
pub fn Commands.send(edit self, values: Map<Text, Text>) -> Bool {
  batch = values.map((name, value) => "{name} {value}\n").join("") + "\n"
  result = @running.send(:game, batch)
  if result is :closed {
    Log.line("warning: can't send values, since the game has closed its pipe")
  }

  result is :queued
}

pub fn describe(status: exec.ExitStatus) -> LogLine {
  match status {
    :exited(0) => "finished"
    :exited(code) => "failed with exit code {code}"
    :killed(signal) => "was killed by signal {signal}"
    :canceled => "was stopped"
    :needs_terminal => "was stopped, since it tried to use the terminal"
    :not_runnable => "didn't start, since sh can't be run"
    :failed(reason) => "didn't start: {reason}"
    :timed_out | :too_large => panic("commands have no limit on their time or output")
  }
}
