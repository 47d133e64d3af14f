#!/usr/bin/env python3
"""Runs the built program, $PROGRAM, with real sockets, pipes, terminals and signals."""
import datetime
import http.server
import os
import pty
import signal
import subprocess
import threading
import time

from house import Device, House, play_each, read_until, stop, wait_for
from terminals import Shell, paused_terminal


class SmallHub(House):
    """Like many small devices, it serves one connection at a time, until the caller hangs up."""
    process_request = http.server.HTTPServer.process_request

    class device(Device):
        protocol_version = "HTTP/1.1"


class BusyHub(House):
    """It takes 50 ms over a request, and answers 503 to any other meanwhile."""
    options = "--warning 1s --recheck 2s --poll 500ms --retry 1s --timeout 500ms"
    busy = threading.Lock()

    class device(Device):
        protocol_version = "HTTP/1.1"

        def serve(self, respond):
            if not self.server.busy.acquire(blocking=False):
                self.rfile.read(int(self.headers.get("content-length", 0)))
                return self.send_error(503)
            try:
                time.sleep(0.05)
                respond()
            finally:
                self.server.busy.release()

        def do_GET(self):
            self.serve(super().do_GET)

        def do_POST(self):
            self.serve(super().do_POST)


class HungHouse(House):
    """Of its sensors, only the wet one answers."""
    options = BusyHub.options

    class device(Device):
        def do_GET(self):
            return super().do_GET() if self.path == "/wet" else time.sleep(5)


class Job(Shell):
    """A guard in a terminal's background, as after `&`."""

    def __init__(self):
        super().__init__(House(is_jammed=True), floors=["wet"])
        read_until(self.guard, "In the background. Still watching, but type `fg`")
        read_until(self.guard, "SHUTTING OFF")

    def is_frozen(self):
        return os.waitid(os.P_PID, self.guard.pid, os.WSTOPPED | os.WNOHANG) is not None

    def keeps_trying(self):
        requests = self.house.requests
        while self.house.requests < requests + 2:
            assert not self.is_frozen(), "the terminal froze it"
            time.sleep(0.05)

    def leaves_the_shells_input_alone(self):
        self.types(b"ls\n")
        self.guard.send_signal(signal.SIGCONT)  # After a `bg`, the next line may be there already.
        self.keeps_trying()
        assert os.read(self.terminal, 100) == b"ls\n"

    def obeys_after_fg(self):
        self.gives_the_guard_the_terminal()
        self.types(b"status\n")
        read_until(self.guard, "Status: shutoff UNCONFIRMED")
        self.keeps_trying()

    def gets_sigstop(self):
        self.guard.send_signal(signal.SIGSTOP)
        wait_for(self.is_frozen)
        self.takes_the_terminal_back()


def time_of(line):
    return datetime.datetime.fromisoformat(line.split("Z")[0])


def a_large_house_with_a_sticky_valve():
    house = House(requests_needed=3)
    guard = house.start_guard(["hung", "wet"] + [f"dry{n}" for n in range(100)])
    read_until(guard, "WARNING: wet floor at wet")
    read_until(guard, "WATER OFF")
    assert house.is_closed
    assert stop(guard) == 0
    read_until(guard, "No shutoff is unconfirmed: the water is off.")


def a_hub_that_serves_one_connection_at_a_time():
    for floors in [["wet"], ["dry", "wet", "dry2"]]:
        hub = SmallHub()
        guard = hub.start_guard(floors)
        for line in guard.stdout:
            assert "SILENT" not in line and "too long" not in line, line
            if "WATER OFF" in line:
                break
        assert hub.is_closed and stop(guard) == 0


def a_hub_that_turns_callers_away_while_it_is_busy():
    hub = BusyHub(requests_needed=2)
    guard = hub.start_guard(["dry", "wet"])
    for line in guard.stdout:
        assert "SILENT" not in line, line
        if "WATER OFF" in line:
            break
    assert hub.is_closed and stop(guard) == 0


def sensors_that_hang_delay_no_other_at_their_address():
    guard = HungHouse().start_guard(["kitchen", "wet"])
    began = time_of(next(guard.stdout))
    warned = time_of(next(line for line in guard.stdout if "WARNING" in line))
    assert (warned - began).total_seconds() < 0.7


def a_stop_with_a_jammed_valve():
    guard = House(is_jammed=True).start_guard(["wet"], stdin=subprocess.PIPE)
    read_until(guard, "SHUTTING OFF")
    print("cancel", file=guard.stdin, flush=True)
    read_until(guard, "Too late")
    assert stop(guard, signal.SIGINT) == 3
    read_until(guard, "STILL UNCONFIRMED")


def a_flood_of_input_and_output_that_nobody_reads():
    for line in ["status", "nonsense"]:
        house = House(is_jammed=True)
        with subprocess.Popen(["yes", line], stdout=subprocess.PIPE) as flood:
            guard = house.start_guard(["wet"], stdin=flood.stdout)
            wait_for(lambda: house.requests >= 3)
            assert stop(guard) == 3


def a_paused_terminal():
    house = House(is_jammed=True)
    terminal = paused_terminal()
    guard = house.start_guard(["wet"], stdin=terminal, stdout=terminal)
    wait_for(lambda: house.requests >= 3)
    assert stop(guard) == 3


def a_job_in_the_background():
    job = Job()
    job.leaves_the_shells_input_alone()
    for goes_to_the_background in [job.gets_sigstop, job.takes_the_terminal_back]:
        job.obeys_after_fg()
        goes_to_the_background()
        job.leaves_the_shells_input_alone()
    job.obeys_after_fg()
    assert stop(job.guard) == 3


def a_closed_pipe():
    house = House(is_jammed=True)
    guard = house.start_guard(["wet"])
    guard.stdout.close()
    wait_for(lambda: house.requests >= 3)
    assert stop(guard) == 3


def ctrl_c_ends_the_tee_that_it_prints_to():
    # Usually tee is still there to be sent the last line, and then ends without reading it.
    for tee_ends_first in [True, False]:
        screen, terminal = pty.openpty()
        guard = House(is_jammed=True).start_guard(["wet"], stderr=terminal)
        read_until(guard, "SHUTTING OFF")
        if tee_ends_first:
            guard.stdout.close()
        assert stop(guard, signal.SIGINT) == 3
        os.write(terminal, b"$ ")
        shown = b""
        while not shown.endswith(b"$ "):
            shown += os.read(screen, 4096)
        assert shown.count(b"STILL UNCONFIRMED") == 1, shown


def broken_outputs():
    yield os.open("/dev/full", os.O_WRONLY)
    yield os.open(os.devnull, os.O_RDONLY)
    for reader, writer in [os.pipe(), pty.openpty()]:
        os.close(reader)
        yield writer


def every_line_gets_out_however_the_output_breaks():
    for output in broken_outputs():
        guard = House().start_guard(["wet"], stdout=output, stderr=subprocess.PIPE)
        for text in ["Watching", "WARNING", "SHUTTING OFF", "WATER OFF"]:
            assert any(text in line for line in guard.stderr), text
        assert stop(guard) == 0 and "the water is off" in guard.stderr.read()


def broken_output_and_a_paused_terminal():
    house = House(is_jammed=True)
    terminal = paused_terminal()
    guard = house.start_guard(["wet"], stdout=next(broken_outputs()), stderr=terminal)
    wait_for(lambda: house.requests >= 3)
    assert stop(guard) == 3


play_each([
    a_large_house_with_a_sticky_valve,
    a_hub_that_serves_one_connection_at_a_time,
    a_hub_that_turns_callers_away_while_it_is_busy,
    sensors_that_hang_delay_no_other_at_their_address,
    a_stop_with_a_jammed_valve,
    a_flood_of_input_and_output_that_nobody_reads,
    a_paused_terminal,
    a_job_in_the_background,
    a_closed_pipe,
    ctrl_c_ends_the_tee_that_it_prints_to,
    every_line_gets_out_however_the_output_breaks,
    broken_output_and_a_paused_terminal,
])
