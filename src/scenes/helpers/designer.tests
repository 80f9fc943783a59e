// A designer who makes generated saves of player.c and types generated commands.
import tasks
import /src/main { Keyboard, is_building, player, run_main, wait }
import ./saves { Way, save_at_once }

with main

pub type Few = Int where 0 <= it <= 2
pub type Edit = logic(Few) | jump(Few) | comment

pub table Pause | length: Duration {
  no_time       | 0s
  instant       | 3ms
  moment        | 50ms
  second        | 1s
  whole_build   | 5m
}

fn Pause.pass(self) {
  if self is not :no_time { wait(@length) }
}

pub data Action { change: Edit, way: Way, pause: Pause }
pub type Actions = List<Action> where it.size <= 6

pub type Word = restart | cancel | status | restrat
pub type Turn = save(Action) | enter(Word, Pause)
pub type Turns = List<Turn> where it.size <= 10

pub fn as_turns(actions: [Action]) -> List<Turn> { actions.map(action => Turn.save(action)) }

pub data Designer {
  name: Text = "jump",  // of the mark
  logic: Few = 0,
  jump: Few = 0,
  comments: Size = 0,
  logic_seen: List<Set<Few>> = [],  // for each command, what player.c had while it was running
  commands_before_last_save: Size = 0,
}

fn Designer.text(self) -> Text {
  "// …\n".repeat(@comments) + player("{@jump}", "y{@logic}").replace("jump", @name)
}

fn Designer.look(edit self) { @logic_seen.grow_to(Exec.calls.size, Set.of([@logic])) }

fn Designer.save(edit self, action: Action) {
  @look()
  match action.change {
    :logic(logic) => @logic = logic
    :jump(jump) => @jump = jump
    :comment => @comments += 1
  }

  if is_building() { @logic_seen[@logic_seen.size - 1].add(@logic) }
  @commands_before_last_save = Exec.calls.size
  save_at_once("player.c", @text(), action.way)
  action.pause.pass()
}

fn Designer.take_turn(edit self, turn: Turn) {
  match turn {
    :save(action) => @save(action)
    :enter(word, pause) => {
      Keyboard.press("{word.name}\n")
      pause.pass()
    }
  }
}

// Takes the turns from a second into the first build, and lets the watcher settle.
pub fn Designer.work(edit self, turns: [Turn], settling_time: Duration = 10m) {
  Fs.files["src/player.c"] = @text().into_bytes()
  code = tasks.cancel_when_with(
    edit self,
    () => run_main(),
    (edit designer) => {
      wait(1s)
      for turn in turns { designer.take_turn(turn) }
      wait(settling_time)
      designer.look()
    },
  )
  expect code == 0
}
