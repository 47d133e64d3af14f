"""A pretend house for README.md's examples. Its kitchen is wet, and water runs until the valve is
told to close. It also stands in for your phone, and prints each alert that it's sent."""
import http.server
import json
import sys

PORT = int(sys.argv[1]) if len(sys.argv) > 1 else 8080
readings = {"/meter": {"liters_per_minute": 7.5}, "/kitchen": {"wet": True}}


class Devices(http.server.BaseHTTPRequestHandler):
    def do_GET(self):
        if self.path not in readings:
            return self.send_error(404)
        self.answer(readings[self.path])

    def do_POST(self):
        sent = json.loads(self.rfile.read(int(self.headers["Content-Length"])))
        if self.path == "/valve":
            readings["/meter"] = {"liters_per_minute": 0}
            print("The valve is closed.", flush=True)
        elif self.path == "/alerts":
            print(f"Alert {sent['id']}: {sent['text']}", flush=True)
        else:
            return self.send_error(404)
        self.answer({})

    def answer(self, value):
        body = json.dumps(value).encode()
        self.send_response(200)
        self.send_header("Content-Length", len(body))
        self.end_headers()
        self.wfile.write(body)

    def log_message(self, *_):
        pass


with http.server.ThreadingHTTPServer(("127.0.0.1", PORT), Devices) as house:
    print("The kitchen is wet, and water is running. Ctrl-C stops this.", flush=True)
    try:
        house.serve_forever()
    except KeyboardInterrupt:
        pass
