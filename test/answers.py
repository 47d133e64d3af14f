#!/usr/bin/env python3
"""Sends bad answers to the built program, $PROGRAM, and checks the reason that it gives."""
import time

from house import Device, TwoFloors, play_each, stop

TOO_LONG = "it took too long"
GARBLED = "its answer can't be understood"
OK = b"HTTP/1.1 200 OK\r\n"
SIZED = OK + b"content-length: 100\r\n\r\n"
CHUNKED = OK + b"transfer-encoding: chunked\r\n\r\n"


def check(reason, at_once, slowly=()):
    """Each sensor sends `at_once`, then a piece of `slowly` every 200 ms, and then hangs up."""

    class BadHouse(TwoFloors):
        class device(Device):
            def do_GET(self):
                self.wfile.write(at_once)
                for piece in slowly:
                    time.sleep(0.2)
                    self.wfile.write(piece)

    guard = BadHouse().start_guard()
    reports = (line.split(" ", 1)[1].strip() for line in guard.stdout if "SILENT" in line)
    said = sorted(next(reports) for _ in range(3))
    assert said == [
        f"SILENT: the cellar sensor gives no readings ({reason}). A leak there would be missed.",
        f"SILENT: the kitchen sensor gives no readings ({reason}). A leak there would be missed.",
        f"SILENT: the meter gives no readings ({reason}). No shutoff can be confirmed.",
    ], (at_once, said)
    assert stop(guard) == 0


def a_body_that_trickles_or_breaks_off():
    check(GARBLED, SIZED + b" " * 10)
    check(TOO_LONG, SIZED, slowly=[b" "] * 100)


def wherever_an_answer_stalls_it_took_too_long():
    for start in [b"", OK[:5], OK, SIZED, SIZED + b"{", CHUNKED + b"1\r\n{\r\n", OK + b"\r\n{"]:
        check(TOO_LONG, start, slowly=[b""] * 10)


def a_prompt_answer_that_is_damaged_is_blamed_on_its_form():
    check(GARBLED, CHUNKED + b"1\r\n{\r\n")
    check(GARBLED, CHUNKED + b"nonsense\r\n")
    check(GARBLED, OK + b"content-length: 99999999\r\n\r\n")
    check(GARBLED, OK + b"content-length: 1\r\n\r\n{")


play_each([
    a_body_that_trickles_or_breaks_off,
    wherever_an_answer_stalls_it_took_too_long,
    a_prompt_answer_that_is_damaged_is_blamed_on_its_form,
])
