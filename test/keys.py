#!/usr/bin/env python3
"""Presses stray keys at a real terminal, while the built program, $PROGRAM, guards a house."""
import os
import pty
import subprocess
import tempfile
import threading
import time

from house import Device, TwoFloors, play_each, read_until, stop, wait_for
from terminals import Shell

CTRL_C, CTRL_D, CTRL_Z = b"\x03", b"\x04", b"\x1a"
IGNORED = {
    CTRL_D: "Ctrl-D is ignored: still taking commands. Ctrl-C stops it.",
    CTRL_Z: "Ctrl-Z is ignored: still watching. Ctrl-C stops it.",
}


class Owner(Shell):
    """Sits at a terminal that has a guard in its foreground."""

    def __init__(self, house):
        super().__init__(house)
        self.gives_the_guard_the_terminal()
        self.lines = []
        threading.Thread(target=self.read_lines, daemon=True).start()
        self.sees("Watching")
        self.began = time.monotonic()

    def read_lines(self):
        for line in self.guard.stdout:
            self.lines.append(line)

    def count(self, text):
        return sum(text in line for line in self.lines)

    def sees(self, text, times=1):
        while self.count(text) < times:
            change = os.waitid(
                os.P_PID, self.guard.pid, os.WSTOPPED | os.WEXITED | os.WNOHANG | os.WNOWAIT
            )
            assert not change or change.si_code != os.CLD_STOPPED, "the terminal froze it"
            time.sleep(0.01)
        assert self.count(text) == times, self.lines

    def waits_until(self, seconds):
        time.sleep(max(0, self.began + seconds - time.monotonic()))

    def stops_it(self):
        self.types(CTRL_C)
        self.sees("Stopped.")
        return self.guard.wait(10)


def ctrl_z_during_a_warning():
    house = TwoFloors()
    owner = Owner(house)
    owner.waits_until(1)
    owner.types(CTRL_Z)
    owner.sees(IGNORED[CTRL_Z])
    assert house.requests == 0
    for request in [1, 2, 3]:
        owner.sees("Asked the valve to close, and it accepted.", times=request)
        assert house.requests == request
    owner.types(b"status\n")
    owner.sees("Status: shutoff UNCONFIRMED; wet floor at kitchen.")
    assert owner.stops_it() == 3
    owner.sees("STILL UNCONFIRMED")


def ctrl_d_and_then_a_cancel():
    house = TwoFloors()
    owner = Owner(house)
    owner.waits_until(0.5)
    owner.types(CTRL_D)
    owner.waits_until(1)
    owner.types(b"cancel\n")
    owner.waits_until(5)
    assert house.requests == 0, "the water was shut off"
    assert IGNORED[CTRL_D] in owner.lines[-2]
    assert "Canceled: kitchen" in owner.lines[-1]
    assert owner.count("Ctrl-D") == 1 and owner.count("Input has ended") == 0


def stray_keys_in_every_state():
    """Each key is answered once, and the next command and the next step both still come."""
    house = TwoFloors()
    house.wet_floors = []
    owner = Owner(house)

    def fumbles(command, answer):
        for key, line in IGNORED.items():
            for _ in range(2):
                before = owner.count(line)
                owner.types(key)
                owner.sees(line, times=before + 1)
        owner.types(command + b"\n")
        owner.sees(answer)

    fumbles(b"snooze 2h", "Flow alarms are snoozed")
    fumbles(b"resume", "The snooze is ended.")
    house.wet_floors = ["kitchen"]
    owner.sees("WARNING: wet floor at kitchen")
    fumbles(b"cancel", "Canceled: kitchen")
    house.wet_floors = ["cellar"]
    owner.sees("SHUTTING OFF: wet floor at cellar")
    house.wet_floors = []
    fumbles(b"reset", "Can't reset")
    house.is_jammed = False
    owner.sees("WATER OFF")
    fumbles(b"reset", "Reset: watching for leaks again.")
    fumbles(b"status", "Status: watching")
    assert owner.stops_it() == 0


def ctrl_d_anywhere_in_a_command():
    house = TwoFloors()
    house.wet_floors = []
    owner = Owner(house)
    command = b"status\n"
    for at in range(len(command)):
        for presses in [1, 2, 500]:
            before = owner.count("Status")
            owner.types(command[:at] + CTRL_D * presses + command[at:])
            owner.sees("Status", times=before + 1)


def inputs_that_really_end():
    """Yields each input, with what ends it once the guard is running."""
    reader, writer = os.pipe()
    yield reader, lambda: os.close(writer)
    yield tempfile.TemporaryFile(), lambda: None
    yield subprocess.DEVNULL, lambda: None

    keys, terminal = pty.openpty()
    yield terminal, lambda: os.close(keys)

    # Every read of this terminal looks like its end.
    keys, terminal = pty.openpty()
    yield terminal, lambda: subprocess.run("stty -icanon min 0".split(), stdin=terminal, check=True)


def an_input_that_really_ends_does_so_once():
    for source, end in inputs_that_really_end():
        house = TwoFloors()
        guard = house.start_guard(stdin=source)
        read_until(guard, "Watching")
        end()
        wait_for(lambda: house.requests >= 1)
        before = os.times()
        assert stop(guard) == 3
        after = os.times()

        said = guard.stdout.read()
        assert said.count("Input has ended") == 1 and "Ctrl-D" not in said, said
        busy = after.children_user + after.children_system
        assert busy - before.children_user - before.children_system < 0.5


def ctrl_z_while_a_stop_waits_for_the_valve():
    class HungValve(TwoFloors):
        options = "--warning 100ms --timeout 2s"

        class device(Device):
            def do_POST(self):
                time.sleep(5)

    owner = Owner(HungValve())
    owner.sees("SHUTTING OFF")
    owner.types(CTRL_C)
    time.sleep(0.3)
    owner.types(CTRL_Z)
    owner.sees("STILL UNCONFIRMED")
    assert owner.guard.wait(10) == 3


play_each([
    ctrl_z_during_a_warning,
    ctrl_d_and_then_a_cancel,
    stray_keys_in_every_state,
    ctrl_d_anywhere_in_a_command,
    an_input_that_really_ends_does_so_once,
    ctrl_z_while_a_stop_waits_for_the_valve,
])
