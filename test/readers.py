#!/usr/bin/env python3
"""Stops the built program, $PROGRAM, while its output is stuck, and checks how and when it exits."""
import os
import subprocess
import tempfile
import time

from house import House, play_each, stop, wait_for


def check(is_unconfirmed):
    """The output fills, and its reader takes 4,096 bytes and pauses."""
    reader, writer = os.pipe()
    house = House(requests_needed=10**9)
    with tempfile.TemporaryFile() as commands:
        commands.write(b"status\n" * 3000)
        commands.seek(0)
        guard = house.start_guard(["wet" if is_unconfirmed else "dry"],
                                  stdin=commands, stdout=writer, stderr=subprocess.DEVNULL)
    time.sleep(1)
    os.read(reader, 4096)
    time.sleep(2)
    wait_for(lambda: house.requests or not is_unconfirmed)

    stopped_at = time.monotonic()
    code, took = stop(guard), time.monotonic() - stopped_at
    assert code == (3 if is_unconfirmed else 0) and took < 3, f"exit {code} after {took:.1f} s"


def a_reader_that_takes_a_little_and_pauses():
    check(is_unconfirmed=False)
    check(is_unconfirmed=True)


play_each([a_reader_that_takes_a_little_and_pauses])
