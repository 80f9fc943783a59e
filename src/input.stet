// The commands that are typed on standard input, from when they're read until they act.
import tasks

pub type Command = restart | cancel | status | unknown

table parse(word: Str) -> Command {
  "restart" => :restart
  "cancel"  => :cancel
  "status"  => :status
  else      => :unknown
}

// With this many waiting, further input stays in its pipe until they've acted.
const max_queued = 10_000

// An input that always has more would win every race, and no file's change would ever be read.
const rest_time = 10ms

data Typed { command: Command, time: MonotonicTime }

pub type Input {
  is_open: Bool,
  unfinished: List<u8> = [],  // the line so far
  queue: Deque<Typed> = Deque(),
  is_paused: Bool = false,  // until the queue is empty
}

// An input that isn't open is never read.
pub fn Input.new(is_open: Bool) -> Input { Input { is_open } }

// Returns when something has been read, or the task is canceled.
pub fn Input.wait(edit self) {
  if not @is_open or @is_paused or @queue.size >= max_queued {
    _ = tasks.sleep(forever)
    return
  }

  match Stdin.read(65_536) {
    :ok(bytes) => {
      @add(bytes, Clock.monotonic())
      _ = tasks.sleep(rest_time)
    }
    :timed_out | :canceled => {}
    :closed => @close()
    :failed(_) | :malformed => {
      Log.line("warning: taking no more commands, since the input can't be read")
      @close()
    }
  }
}

fn Input.close(edit self) {
  @end_line(Clock.monotonic())
  @is_open = false
}

fn Input.add(edit self, bytes: [u8], now: MonotonicTime) {
  for byte in bytes {
    if byte == '\n' { @end_line(now) } else { @unfinished.push(byte) }
  }
}

fn Input.end_line(edit self, time: MonotonicTime) {
  word = replace(edit @unfinished, []).trim().utf8_lossy()
  if not word.is_empty() { @queue.push_back(Typed { command: parse(word), time }) }
}

pub fn Input.has_commands(self) -> Bool { not @queue.is_empty() }

// Takes the oldest command, unless it was read after `time`.
pub fn Input.next_read_by(edit self, time: MonotonicTime) -> Command? {
  if (try @queue.first()).time > time { return none }
  if @queue.size == 1 { @is_paused = false }
  @queue.pop_front()?.command
}

// Returns whether a `restart` or a `cancel` has yet to act.
pub fn Input.may_change_request(self) -> Bool {
  @queue.any(typed => typed.command is :restart | :cancel)
}

// Reads no more until the commands so far have been taken.
pub fn Input.pause(edit self) { @is_paused = @has_commands() }
