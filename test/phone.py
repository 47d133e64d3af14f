#!/usr/bin/env python3
"""Plays the phone, and callers who mean harm, against the built program, $PROGRAM."""
import contextlib
import http.client
import json
import os
import resource
import signal
import socket
import subprocess
import threading
import time

from house import Device, House, TwoFloors, play_each, read_until, stop, wait_for
from terminals import paused_terminal

SECRET = "correct-horse-battery"
PORT = int(os.environ["PORT"])
SIGNED = f"authorization: Bearer {SECRET}\r\n"


class PhoneHouse(TwoFloors):
    """It takes alerts too. With no `alert_status`, it never answers them."""
    alert_status = 200

    class device(Device):
        def do_POST(self):
            if self.path != "/alerts":
                return super().do_POST()
            alert = json.loads(self.rfile.read(int(self.headers["content-length"])))
            status = self.server.alert_status
            if status is None:
                return time.sleep(30)
            if status == 200:
                self.server.alerts.append(alert)
            self.send_response(status)
            self.end_headers()

    def __init__(self, options=TwoFloors.options):
        super().__init__()
        self.alerts = []
        with open("secret", "w") as file:
            print(SECRET, file=file)
        self.options = (f"{options} --notify http://127.0.0.1:{self.server_port}/alerts"
                        f" --listen 127.0.0.1:{PORT} --secret-file secret")


def request(start="POST /command", headers=SIGNED, body="status"):
    length = f"content-length: {len(body)}\r\n"
    return f"{start} HTTP/1.1\r\nhost: guard.home.example\r\n{headers}{length}\r\n{body}".encode()


def connect():
    return socket.create_connection(("127.0.0.1", PORT), timeout=10)


def call(*parts, **named):
    with connect() as line:
        line.sendall(request(*parts, **named))
        reply = http.client.HTTPResponse(line)
        reply.begin()
        return reply.status, reply.read().decode()


def odd_requests_get_the_promised_status():
    guard = PhoneHouse("--warning 1m").start_guard(stderr=subprocess.PIPE)
    read_until(guard, "WARNING")
    others = ["GET /command", "OPTIONS *", "BREW /command", "POST /command/", "GET //command",
              "POST /a/../command", "POST /%zz", "POST /" + "a" * 20_000]
    cases = [(start, "cancel 2", 404) for start in others]
    cases += [("POST /command", body, 400) for body in ["", "cancel", "cancel 2".ljust(3_000_000)]]
    for start, body, status in cases:
        assert call(start, SIGNED, body)[0] == status, start
        for wrong in ["", "authorization: Bearer x\r\n", f"authorization: Basic {SECRET}\r\n"]:
            assert call(start, wrong, body)[0] == 401, start

    from_a_page = "origin: http://other.example\r\nsec-fetch-site: cross-site\r\n"
    for headers in ["", "cookie: a=b\r\n", "cookie: a=b\r\n" + SIGNED]:
        assert call(headers=from_a_page + headers, body="cancel 2")[0] == 401
    assert call(headers=from_a_page + SIGNED, body="cancel 2")[1].startswith("Canceled: kitchen")
    assert stop(guard) == 0 and guard.stderr.read() == ""
    said = [line for line in guard.stdout if "Input has ended" not in line]
    assert len(said) == 2, said


def idle_callers_take_neither_the_valves_sockets_nor_the_phones():
    house = PhoneHouse()
    guard = house.start_guard(
        preexec_fn=lambda: resource.setrlimit(resource.RLIMIT_NOFILE, (256, 256)))
    read_until(guard, "WARNING")
    idle = [connect() for _ in range(600)]
    for number, line in enumerate(idle):
        with contextlib.suppress(ConnectionError):  # It may have been closed to make room.
            line.sendall([b"", b"POST /comm", request()[:-3]][number % 3])
    assert call()[0] == 200
    wait_for(lambda: house.requests >= 2)
    assert stop(guard) == 3 and "can't be reached" not in guard.stdout.read()


def floods_of_calls_hold_up_nothing_even_at_a_paused_terminal():
    house = PhoneHouse()
    terminal = paused_terminal()
    guard = house.start_guard(stdin=terminal, stdout=terminal, stderr=terminal)
    wait_for(lambda: house.alerts)

    def until_it_stops(step):
        def repeat():
            with contextlib.suppress(OSError):
                while step() != b"":
                    pass
        threading.Thread(target=repeat, daemon=True).start()

    for headers in [SIGNED, ""] * 4:
        line, burst = connect(), request(headers=headers) * 500
        until_it_stops(lambda line=line, burst=burst: line.sendall(burst))
        until_it_stops(lambda line=line: line.recv(1 << 20))
    wait_for(lambda: house.requests >= 3)
    assert stop(guard) == 3
    assert "STILL UNCONFIRMED" in house.alerts[-1]["text"]


def a_second_ctrl_c_does_not_cut_short_the_last_alerts_time():
    house = PhoneHouse("--warning 100ms --timeout 2s")
    house.alert_status = None
    guard = house.start_guard()
    read_until(guard, "Asked the valve")
    guard.send_signal(signal.SIGINT)
    read_until(guard, "STILL UNCONFIRMED")
    time.sleep(0.3)
    assert stop(guard, signal.SIGINT) == 3 and guard.stdout.read() == ""


def a_second_copy_cannot_listen():
    house = PhoneHouse()
    first = house.start_guard()
    read_until(first, "Watching")
    second = house.start_guard(stderr=subprocess.PIPE)
    assert second.wait(10) == 2 and second.stdout.read() == ""
    assert "can't listen" in second.stderr.read()
    assert call()[0] == 200
    stop(first)


def of_151_alerts_the_newest_100_are_delivered():
    house = PhoneHouse("--warning 1m --poll 2s --retry 1s --timeout 10s")
    house.wet_floors = [f"floor{number}" for number in range(150)]
    house.alert_status = 503
    guard = House.start_guard(house, house.wet_floors)
    for _ in house.wet_floors:
        read_until(guard, "WARNING")
    assert call()[1].endswith("; 100 alerts undelivered.\n")
    time.sleep(0.5)  # A try of an alert that has been dropped may still be under way.
    house.alert_status = 200
    wait_for(lambda: len(house.alerts) >= 100)
    assert [alert["id"] for alert in house.alerts] == list(range(52, 152))
    assert all(alert["text"].endswith(f"`cancel {alert['id']}`.") for alert in house.alerts)
    assert call(body="cancel 2")[1].startswith("Canceled")  # Its alert was dropped.
    assert stop(guard) == 0


play_each([
    odd_requests_get_the_promised_status,
    idle_callers_take_neither_the_valves_sockets_nor_the_phones,
    floods_of_calls_hold_up_nothing_even_at_a_paused_terminal,
    a_second_ctrl_c_does_not_cut_short_the_last_alerts_time,
    a_second_copy_cannot_listen,
    of_151_alerts_the_newest_100_are_delivered,
])
