"""What the scripts share: a fake house on real sockets, and a way to play stories in it."""
import http.server
import json
import multiprocessing
import os
import signal
import subprocess
import threading
import time

guards = []


class Device(http.server.BaseHTTPRequestHandler):
    def do_GET(self):
        house = self.server
        if self.path == "/meter":
            self.answer({"liters_per_minute": 0 if house.is_closed else 8})
        elif self.path == "/hung":
            time.sleep(5)
        else:
            self.answer({"wet": self.path[1:] in house.wet_floors})

    def do_POST(self):
        house = self.server
        body = self.rfile.read(int(self.headers["content-length"]))
        assert (self.path, json.loads(body)) == ("/valve", {"state": "closed"})
        house.requests += 1
        house.is_closed = house.requests >= house.requests_needed and not house.is_jammed
        self.answer({"state": "closed"})

    def answer(self, value):
        body = json.dumps(value).encode()
        self.send_response(200)
        if self.protocol_version == "HTTP/1.1":  # HTTP/1.0 ends a body by hanging up.
            self.send_header("content-length", len(body))
        self.end_headers()
        self.wfile.write(body)

    def log_message(self, *_):
        pass


class House(http.server.ThreadingHTTPServer):
    """Its water runs until the valve has been asked `requests_needed` times, and isn't jammed."""
    request_queue_size = 512
    device = Device
    options = "--warning 1s --poll 500ms --timeout 1s --retry 300ms"
    wet_floors = ["wet"]

    def __init__(self, requests_needed=1, is_jammed=False):
        super().__init__(("127.0.0.1", 0), self.device)
        self.requests_needed, self.is_jammed = requests_needed, is_jammed
        self.requests, self.is_closed = 0, False
        threading.Thread(target=self.serve_forever, daemon=True).start()

    def handle_error(self, *_):
        pass  # The program hangs up on readings that are under way when it stops.

    def start_guard(self, floors, stdin=subprocess.DEVNULL, stdout=subprocess.PIPE, **how):
        url = f"http://127.0.0.1:{self.server_port}"
        command = [os.environ["PROGRAM"], "--meter", f"{url}/meter", "--valve", f"{url}/valve"]
        for floor in floors:
            command += ["--floor", floor, f"{url}/{floor}"]
        command += self.options.split()
        guards.append(subprocess.Popen(command, stdin=stdin, stdout=stdout, text=True, **how))
        return guards[-1]


class TwoFloors(House):
    """Its kitchen is wet, and its water never stops."""
    options = "--warning 2s --poll 100ms --retry 1s --timeout 500ms"
    wet_floors = ["kitchen"]

    def __init__(self):
        super().__init__(is_jammed=True)

    def start_guard(self, **how):
        return super().start_guard(["kitchen", "cellar"], **how)


def read_until(guard, text):
    assert any(text in line for line in guard.stdout), f"it never said {text}"


def wait_for(condition):
    while not condition():
        time.sleep(0.05)


def stop(guard, how=signal.SIGTERM):
    guard.send_signal(how)
    return guard.wait(10)


def give_up(*_):
    raise TimeoutError("the story took too long")


def play(story):
    signal.signal(signal.SIGALRM, give_up)
    signal.alarm(40)
    try:
        story()
    finally:
        for started in guards:
            started.kill()


def play_each(stories):
    for story in stories:
        # Each story has a process of its own, since a shell has to lead a new session.
        player = multiprocessing.get_context("fork").Process(target=play, args=[story])
        player.start()
        player.join()
        assert player.exitcode == 0, story.__name__
