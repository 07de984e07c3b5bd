"""A made-up harbour to try the keeper on.

    python3 demo/harbour.py FOLDER [PORT]

Writes site.json and tides.csv in FOLDER, and plays two gauges and three barges for ten minutes.
The tide stands at 3 m. It drops 1 m below its table 20 seconds after the keeper's first poll.
"""
import datetime
import http.server
import json
import math
import pathlib
import sys
import threading
import time

TIDE_SECONDS = 44_700
TONNES_PER_HOUR = 1000


def timestamp(seconds):
    return datetime.datetime.fromtimestamp(seconds, datetime.timezone.utc).isoformat()


class Harbour:
    def __init__(self, port):
        self.started = time.time()
        self.surge = 0.0
        self.barges = {"Alder": ("loading", 600), "Birch": ("outside", 0), "Cedar": ("queued", 0)}
        harbour = self

        class Handler(http.server.BaseHTTPRequestHandler):
            def do_GET(self):
                body = json.dumps(harbour.answer(*self.path.strip("/").split("/"))).encode()
                self.send_response(200)
                self.send_header("Content-Length", str(len(body)))
                self.end_headers()
                self.wfile.write(body)

            def log_message(self, *_):
                pass

        class Server(http.server.ThreadingHTTPServer):
            request_queue_size = 256

        self.server = Server(("127.0.0.1", port), Handler)
        threading.Thread(target=self.server.serve_forever, daemon=True).start()

    def predicted(self, seconds):
        return 2 + 2 * math.cos(math.tau * (seconds - self.started + 3600) / TIDE_SECONDS)

    def answer(self, kind, name):
        now = time.time()
        if kind == "gauges":
            return {"time": timestamp(now), "level_m": round(self.predicted(now) + self.surge, 3)}

        state, load = self.barges[name]
        if state == "loading":
            load += int((now - self.started) * TONNES_PER_HOUR / 3600)
        draft = round(1 + load / 500, 3)
        return {"time": timestamp(now), "state": state, "load_t": load, "draft_m": draft}

    def write_files(self, folder, table_days=3):
        url = f"http://127.0.0.1:{self.server.server_port}"
        hull = {"capacity_t": 1000, "empty_draft_m": 1, "full_draft_m": 3}
        times = {"passage_min": 20, "at_sea_min": 60}
        site = {
            "bar_depth_m": 1,
            "margin_m": 0.5,
            "loading_t_per_hour": TONNES_PER_HOUR,
            "poll_s": 1,
            "gauges": [{"name": name, "url": f"{url}/gauges/{name}"} for name in ["bar", "quay"]],
            "barges": [
                {"name": name, "url": f"{url}/barges/{name}", **hull, **times} for name in self.barges
            ],
        }
        first = int(self.started) // 600 * 600
        rows = [
            f"{timestamp(at)},{self.predicted(at):.3f}\n"
            for at in range(first, first + table_days * 86_400, 600)
        ]
        folder.mkdir(parents=True, exist_ok=True)
        (folder / "site.json").write_text(json.dumps(site, indent=2))
        (folder / "tides.csv").write_text("time,height_m\n" + "".join(rows))


class Demo(Harbour):
    """A harbour that gets the same advice whenever it's played, so that README.md can show it."""

    def __init__(self, port):
        self.first_polled = None
        super().__init__(port)

    # The tide has a flat top, which lasts for the first three hours.
    def predicted(self, seconds):
        return min(super().predicted(seconds - 7200), 3)

    def answer(self, kind, name):
        now = time.time()
        self.first_polled = self.first_polled or now
        self.surge = -1.0 if now - self.first_polled >= 20 else 0.0
        if name != "Alder":
            return super().answer(kind, name)

        # Crossings are booked by the minute, so the limit would vary with the second of a report.
        minute = now // 60
        load = 400 + int((minute - self.first_polled // 60) * TONNES_PER_HOUR / 60)
        draft = round(1 + load / 500, 3)
        return {"time": timestamp(60 * minute), "state": "loading", "load_t": load, "draft_m": draft}


if __name__ == "__main__":
    demo = Demo(int(sys.argv[2]) if len(sys.argv) > 2 else 0)
    demo.write_files(pathlib.Path(sys.argv[1]))
    time.sleep(600)
