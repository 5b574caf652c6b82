"""Runs the built program on a pseudo-terminal, for the scripts in this folder."""
import fcntl
import os
import pty
import select
import signal
import struct
import termios
import time

OPEN_FORM = "\x0f"  # Ctrl-O
QUIT = "\x11"  # Ctrl-Q
DROP_WAITING = "\x18"  # Ctrl-X
TAKE_BACK = "\x1a"  # Ctrl-Z


class Run:
    """The program, on a pseudo-terminal of its own."""

    def __init__(self, file, seconds_to_wait=20):
        self.seconds_to_wait = seconds_to_wait
        self.output = ""
        self.exit_code = None
        self.child, self.terminal = pty.fork()
        if self.child == 0:
            fcntl.ioctl(0, termios.TIOCSWINSZ, struct.pack("HHHH", 24, 80, 0, 0))
            os.execve(os.environ["PROGRAM"], ["jar", file], {**os.environ, "TERM": "xterm"})

    def read(self):
        """Waits a moment for more output, and returns whether there was any."""
        if not select.select([self.terminal] if self.terminal else [], [], [], 0.05)[0]:
            return False
        try:
            output = os.read(self.terminal, 65536)
        except OSError:  # This is how Linux reports the end.
            return False
        self.output += output.decode(errors="replace")
        return bool(output)

    def wait_until(self, is_done):
        deadline = time.monotonic() + self.seconds_to_wait
        while not is_done():
            self.read()
            if time.monotonic() > deadline:
                os.kill(self.child, signal.SIGKILL)
                raise TimeoutError(self.output[-300:])

    def type(self, keys):
        self.wait_until(lambda: "Round" in self.output)
        os.write(self.terminal, keys.encode())

    def close_terminal(self):
        os.close(self.terminal)
        self.terminal = None

    def has_ended(self):
        ended, status = os.waitpid(self.child, os.WNOHANG)
        if ended:
            self.exit_code = os.waitstatus_to_exitcode(status)
        return ended

    def wait_for_exit(self):
        self.wait_until(self.has_ended)
        while self.read():
            pass
        return self.exit_code
