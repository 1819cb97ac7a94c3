"""A stand-in for the rendering service, which draws an imaginary region.

    python3 demo/service.py PORT [SHEET...]

It refuses the sheets that are named, and stops by itself after ten minutes.
"""
import datetime
import http.server
import json
import math
import random
import sys
import threading
import time

SIZE = 1000


def winding_line(kind, lane, position, wobble):
    """One sheet's part of the road along a row, or of the river down a column."""
    middle, phase = (420, 1.7 * lane) if kind == "road" else (600, 2.3 * lane + 1)
    points = []
    for along in range(0, SIZE + 1, 25):
        t = position + along / SIZE
        across = middle + 150 * math.sin(2.1 * t + phase) + 25 * math.sin(4.3 * t - phase)
        if kind == "river":
            across += 40 * math.sin(13 * t + phase)
        across = round(across) + wobble
        points.append([along, across] if kind == "road" else [across, along])
    return {"kind": kind, "id": f"{kind}-{lane}", "points": points}


def draw(request):
    # Each sheet is a little off, which gives the stitching something to mend.
    wobble = random.Random(request["sheet"]).randint(-5, 5)
    column, row = request["column"], request["row"]
    lines = [winding_line("road", row, column, wobble), winding_line("river", column, row, wobble)]
    return {"sheet": request["sheet"], "lines": lines}


class Handler(http.server.BaseHTTPRequestHandler):
    def do_POST(self):
        request = json.loads(self.rfile.read(int(self.headers["Content-Length"])))
        status, body = self.server.render(request)
        try:
            self.send_response(status)
            self.send_header("Content-Length", str(len(body)))
            self.end_headers()
            self.wfile.write(body)
        except ConnectionError:
            pass  # The caller timed out, or was killed.

    def log_message(self, *_):
        pass


class Service(http.server.ThreadingHTTPServer):
    request_queue_size = 128

    def __init__(self, port, refused=(), seconds_for=lambda sheet: 0.3, draw=draw):
        super().__init__(("127.0.0.1", port), Handler)
        self.refused, self.seconds_for, self.draw = refused, seconds_for, draw
        self.lock = threading.Lock()
        self.requested, self.drawing, self.most_at_once = [], 0, 0
        threading.Thread(target=self.serve_forever, daemon=True).start()

    def render(self, request):
        sheet = request["sheet"]
        deadline = datetime.datetime.fromisoformat(request["deadline"].replace("Z", "+00:00"))
        time_left = max(deadline.timestamp() - time.time(), 0)
        needed = self.seconds_for(sheet)
        with self.lock:
            self.requested.append(sheet)
            self.drawing += 1
            self.most_at_once = max(self.most_at_once, self.drawing)
        time.sleep(min(needed, time_left))
        with self.lock:
            self.drawing -= 1

        if sheet in self.refused:
            return 422, b'{"render_error": "this sheet was never surveyed"}'
        if needed >= time_left:
            return 504, b""
        return 200, json.dumps(self.draw(request), separators=(",", ":")).encode()


if __name__ == "__main__":
    Service(int(sys.argv[1]), refused=sys.argv[2:])
    time.sleep(600)
