"""The terminals that the scripts run the program at."""
import fcntl
import os
import pty
import signal
import termios


class Shell:
    """This process plays a shell at a new terminal, and starts a guard in its background."""

    def __init__(self, house, **how):
        self.keys, self.terminal = pty.openpty()
        os.setsid()
        fcntl.ioctl(self.terminal, termios.TIOCSCTTY)
        self.house = house
        self.guard = house.start_guard(stdin=self.terminal, preexec_fn=os.setpgrp, **how)
        signal.signal(signal.SIGHUP, signal.SIG_IGN)  # The terminal closes before this ends.
        signal.signal(signal.SIGTTOU, signal.SIG_IGN)  # A shell may take the terminal back.

    def gives_the_guard_the_terminal(self):
        os.tcsetpgrp(self.terminal, self.guard.pid)

    def takes_the_terminal_back(self):
        os.tcsetpgrp(self.terminal, os.getpgrp())

    def types(self, keys):
        os.write(self.keys, keys)


def paused_terminal():
    """Returns a terminal that takes no output, as after Ctrl-S."""
    _, terminal = pty.openpty()
    termios.tcflow(terminal, termios.TCOOFF)
    return terminal
