#!/usr/bin/env python3
"""Runs README.md's examples as they're shown, but with the built program, $PROGRAM, and free ports."""
import os
import pathlib
import re
import subprocess

from house import guards, play_each, read_until, stop

ROOT = pathlib.Path(__file__).resolve().parent.parent
PORT = int(os.environ["PORT"])
PORTS = {"8080": str(PORT), "8090": str(PORT + 1)}
README = re.sub("8080|8090", lambda port: PORTS[port[0]], (ROOT / "README.md").read_text("utf-8"))
HOUSE, GUARD, GUARD_WITH_PHONE, CALL = re.findall(r"```sh\n(.*?)\n```", README, re.S)
SHUTOFF, ANSWER = re.findall(r"```text\n(.*?)```", README, re.S)


def start(commands, **how):
    commands = commands.replace("stet release -o out/leakguard\n", "")
    commands = commands.replace("out/leakguard", 'exec "$PROGRAM"')
    guards.append(subprocess.Popen(
        commands, shell=True, stdin=subprocess.PIPE, stdout=subprocess.PIPE, encoding="utf-8", **how))
    return guards[-1]


def start_house():
    house = start(f"exec {HOUSE} {PORT}", cwd=ROOT)
    read_until(house, "The kitchen is wet")
    return house


def from_a_wet_floor_to_water_off():
    house, guard = start_house(), start(GUARD)
    for shown in SHUTOFF.splitlines(keepends=True):
        said = next(guard.stdout).split(" ", 1)[1]
        assert said == shown, said
    assert stop(guard) == 0
    stop(house)


def a_cancel_from_the_phone():
    house, guard = start_house(), start(GUARD_WITH_PHONE)
    read_until(house, "From your phone, send `cancel 2`.")
    assert start(CALL, stderr=subprocess.DEVNULL).stdout.read() == ANSWER
    assert stop(guard) == 0
    stop(house)


play_each([from_a_wet_floor_to_water_off, a_cancel_from_the_phone])
