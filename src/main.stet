import cli
import exec
import file_details
import io
import sockets
import ./commands { Commands }
import ./tree { Tree }
import ./watcher

// The watcher never changes what's in a file, though the commands that it starts may.
claim never uses files except [
  files.read,
  io.Folder.open_to_edit,
  file_details.set_metadata,
  exec.start,
]

// Builds and runs a game, sends it the marked numbers that you edit, and rebuilds for other edits.
data Options {
  folder: cli.File,
  build: cli.Setting,  // the shell command that builds the game
  game: cli.Setting,   // the shell command that runs it
  ignore: List<Text>,  // files not to watch, such as the build's output, written as in .gitignore
  hold: Bool,          // keep the game running after a rebuild, until you type restart
}

Options is cli.Cli {
  folder as "FOLDER"
  build as "--build COMMAND"
  game as "--game COMMAND"
  ignore as "--ignore PATTERN"
}

fn watch(options: Options) -> u8 {
  files = Tree.new(options.folder.path(), options.ignore)
  watcher.run(
    files,
    Commands.new(options.build.text(), options.game.text()),
    options.hold,
  ) catch e {
    return io.report(1, "retune: {e}")
  }

  0
}

fn main() -> u8 {
  options = cli.read<Options>("retune") catch e { return cli.report(e) }
  (code, received) =
    sockets.until_signal([:int, :term, :hup], commands.grace * 3, () => watch(options))
  if received is some(signal) { Signals.exit_with_signal(signal) }
  code
}
