#!/usr/bin/env python3
"""Stops the built program, $PROGRAM, while its output is stuck, and checks how and when it exits."""
import concurrent.futures
import itertools
import os
import pty
import socket
import subprocess
import tempfile
import time

from house import House, play_each, stop, wait_for


def socket_pair():
    reader, writer = socket.socketpair()
    writer.setsockopt(socket.SOL_SOCKET, socket.SO_SNDBUF, 8192)
    return reader.detach(), writer.detach()


def check(connect, taken, hangs_up, has_errors_too, is_unconfirmed):
    """The output fills. Its reader takes `taken` bytes, and then pauses or hangs up."""
    reader, writer = connect()
    house = House(is_jammed=True)
    with tempfile.TemporaryFile() as commands:
        commands.write(b"status\n" * 3000)
        commands.seek(0)
        guard = house.start_guard(["wet" if is_unconfirmed else "dry"], commands, writer,
                                  stderr=writer if has_errors_too else subprocess.DEVNULL)
    time.sleep(1)
    while taken > 0:
        taken -= len(os.read(reader, taken))
    time.sleep(2)
    wait_for(lambda: house.requests or not is_unconfirmed)
    if hangs_up:
        os.close(reader)

    stopped_at = time.monotonic()
    code, took = stop(guard), time.monotonic() - stopped_at
    assert code == (3 if is_unconfirmed else 0) and took < 3, f"exit {code} after {took:.1f} s"


def the_exit_code_tells_only_of_the_shutoff_whatever_the_reader_does():
    outputs = [os.pipe, pty.openpty, socket_pair]
    readers = [(0, False), (4096, False), (12_345, False), (4096, True)]
    flags = itertools.product([False, True], repeat=2)
    cases = [(output, *reader, *rest)
             for output, reader, rest in itertools.product(outputs, readers, flags)]
    with concurrent.futures.ThreadPoolExecutor(16) as pool:
        checks = [(case, pool.submit(check, *case)) for case in cases]
    wrong = [(case, done.exception()) for case, done in checks if done.exception()]
    assert not wrong, f"{len(wrong)} of {len(cases)} cases failed: {wrong}"


play_each([the_exit_code_tells_only_of_the_shutoff_whatever_the_reader_does])
