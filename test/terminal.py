"""Runs the built program, $PROGRAM, on a terminal of its own, for the scripts in this folder."""
import fcntl
import json
import os
import pty
import select
import struct
import subprocess
import sys
import termios
import time

UP, DOWN, END = "\x1b[A", "\x1b[B", "\x1b[F"
ESCAPE = "\x1b[27u"  # A bare one would be taken for Alt with the next key.
FILE = "recipe.json"


class Sitting:
    """Opens a recipe in the program, which is ended on the way out of the `with` block.

    `patience` is how many seconds the program may be silent for.
    """

    def __init__(self, title, recipe, columns=80, rows=24, patience=30):
        self.title, self.patience = title, patience
        with open(FILE, "w") as file:
            json.dump(recipe, file)

        self.keyboard, terminal = pty.openpty()
        fcntl.ioctl(terminal, termios.TIOCSWINSZ, struct.pack("4H", rows, columns, 0, 0))
        command = [os.environ["PROGRAM"], FILE]
        self.program = subprocess.Popen(command, stdin=terminal, stdout=terminal)
        os.close(terminal)

    def __enter__(self):
        return self

    def __exit__(self, *_):
        self.program.kill()
        self.program.wait()
        os.close(self.keyboard)

    def press(self, keys, expected):
        """Types the keys, and returns the seconds until the program shows the text."""
        started = time.monotonic()
        unsent, output = keys.encode(), b""

        # Typing and reading take turns, since either side stops when the other's buffer is full.
        while expected.encode() not in output:
            writing = [self.keyboard] if unsent else []
            readable, writable, _ = select.select([self.keyboard], writing, [], self.patience)
            assert readable or writable, f"{self.title}: it didn't show {expected}"
            if readable:
                output += os.read(self.keyboard, 65536)
            else:
                unsent = unsent[os.write(self.keyboard, unsent[:64]) :]

        return time.monotonic() - started

    def quit(self):
        """Presses q, and returns the exit code."""
        os.write(self.keyboard, b"q")
        try:
            while os.read(self.keyboard, 65536):
                pass
        except OSError:
            pass  # On Linux, this is how a read says that the program has closed the terminal.
        return self.program.wait(self.patience)

    def kill_and_measure(self):
        """Ends the program, and returns the most memory that it held, in MB."""
        self.program.kill()
        _, status, usage = os.wait4(self.program.pid, 0)
        self.program.returncode = os.waitstatus_to_exitcode(status)
        return usage.ru_maxrss * (1 if sys.platform == "darwin" else 1024) / 1e6

    def saved(self):
        with open(FILE) as file:
            return json.load(file)
