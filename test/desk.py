"""Runs the built program, $PROGRAM, on a pseudo-terminal."""
import fcntl
import os
import pty
import re
import select
import struct
import subprocess
import termios
import time


def squeeze(text):
    """Drops the control sequences and the spaces, which a terminal can be sent in many ways."""
    return re.sub(r"\x1b\[[0-9;?]*[A-Za-z]|\s", "", text)


class Desk:
    def __init__(self, *arguments, expected="Passenger"):
        self.keyboard, terminal = pty.openpty()
        fcntl.ioctl(terminal, termios.TIOCSWINSZ, struct.pack("4H", 30, 100, 0, 0))
        self.program = subprocess.Popen(
            [os.environ["PROGRAM"], *arguments], stdin=terminal, stdout=terminal
        )
        os.close(terminal)
        self.wait_for(expected)

    def wait_for(self, text):
        output, deadline = b"", time.monotonic() + 120
        while squeeze(text) not in squeeze(output.decode(errors="ignore")):
            left = deadline - time.monotonic()
            if left <= 0 or not select.select([self.keyboard], [], [], left)[0]:
                self.program.kill()
                raise AssertionError(f"it didn't show {text!r}, but {output[-4000:]!r}")
            output += os.read(self.keyboard, 65536)

    def press(self, keys, expected):
        # Ctrl-L has the whole screen drawn, and not just what has changed.
        os.write(self.keyboard, keys.encode() + b"\x0c")
        self.wait_for(expected)

    def quit(self, keys="", exit_code=0):
        os.write(self.keyboard, keys.encode() + b"q")
        try:
            while os.read(self.keyboard, 65536):
                pass
        except OSError:
            pass  # On Linux, this is how a read says that the program has closed the terminal.
        assert self.program.wait() == exit_code
