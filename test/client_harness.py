"""Runs a game that has the client, for the scripts that stand in for the watcher."""
import contextlib
import os
import select
import signal
import subprocess


class Game:
    def __init__(self, process, pipe, keys):
        self.process, self.pipe, self.keys = process, pipe, keys

    def send(self, text):
        """Writes to retune's pipe."""
        self.pipe.write(text.encode())

    def press(self, keys):
        self.keys.write(keys.encode())

    def answer(self):
        """Returns the next line that the game prints."""
        is_ready = select.select([self.process.stdout], [], [], 20)[0]
        return self.process.stdout.readline().decode().strip() if is_ready else "it hangs"

    def ask(self, keys):
        self.press(keys)
        return self.answer()

    def finish(self):
        """Ends the game's standard input, and checks that it exits well."""
        self.process.stdin.close()
        assert self.process.wait(30) == 0


@contextlib.contextmanager
def running(command="./game", pipe_is_stdin=True):
    """Runs a shell command, and in the end kills whatever is left of it.

    If retune's pipe is the standard input, as it is under the watcher, then keys come through the
    named pipe `keys`. Otherwise they come on the standard input, and the pipe has a number of its own.
    """
    with contextlib.ExitStack() as cleanup:
        if pipe_is_stdin:
            os.mkfifo("keys")
            cleanup.callback(os.remove, "keys")
            theirs, ours = 0, os.open("keys", os.O_RDWR)
        else:
            theirs, ours = os.pipe()
        side_channel = cleanup.enter_context(open(ours, "wb", buffering=0))
        process = cleanup.enter_context(subprocess.Popen(
            command,
            shell=True,
            env={**os.environ, "RETUNE_FD": str(theirs)},
            pass_fds=[] if pipe_is_stdin else [theirs],
            stdin=subprocess.PIPE,
            stdout=subprocess.PIPE,
            bufsize=0,
            start_new_session=True,
        ))
        cleanup.callback(kill_group, process)
        if pipe_is_stdin:
            yield Game(process, pipe=process.stdin, keys=side_channel)
        else:
            os.close(theirs)
            yield Game(process, pipe=side_channel, keys=process.stdin)


def kill_group(process):
    with contextlib.suppress(ProcessLookupError):
        os.killpg(process.pid, signal.SIGKILL)
