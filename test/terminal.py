# Runs the built program, PROGRAM, on a pseudo-terminal. The scripts beside this file share it.
import fcntl
import os
import pty
import select
import signal
import struct
import termios
import time


class Terminal:
    def __init__(self, *arguments, ignores_hang_up=False):
        program = os.environ["PROGRAM"]
        self.pid, self.fd = pty.fork()
        if self.pid == 0:
            fcntl.ioctl(0, termios.TIOCSWINSZ, struct.pack("HHHH", 24, 80, 0, 0))
            signal.signal(signal.SIGHUP, signal.SIG_IGN if ignores_hang_up else signal.SIG_DFL)
            os.execve(program, [program, *arguments], {**os.environ, "TERM": "xterm-256color"})
        self.output = b""

    def type(self, keys):
        os.write(self.fd, keys.encode())

    def read(self, deadline):
        """Reads some output, and returns False at its end."""
        ready, _, _ = select.select([self.fd], [], [], max(deadline - time.monotonic(), 0))
        if not ready:
            os.kill(self.pid, 9)
            raise TimeoutError(self.output[-2000:])
        try:
            chunk = os.read(self.fd, 65536)
        except OSError:
            return False
        self.output += chunk
        return bool(chunk)

    def wait_for(self, text, seconds=20):
        deadline = time.monotonic() + seconds
        while text.encode() not in self.output:
            assert self.read(deadline), f"it ended without showing {text}: {self.output[-2000:]}"

    def exit_code(self, seconds=20):
        deadline = time.monotonic() + seconds
        while self.read(deadline):
            pass
        return os.waitstatus_to_exitcode(os.waitpid(self.pid, 0)[1])

    def close(self):
        """Closes the terminal, as closing its window does, and waits for the program to end."""
        os.close(self.fd)
        os.waitpid(self.pid, 0)

    def terminate(self, seconds=20):
        os.kill(self.pid, signal.SIGTERM)
        assert self.exit_code(seconds) == -signal.SIGTERM
