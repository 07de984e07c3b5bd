#!/usr/bin/env python3
# Runs the built keeper against the demo's harbour, with real sockets, pipes, signals and time.
import os
import pathlib
import queue
import re
import signal
import subprocess
import sys
import threading
import time

sys.dont_write_bytecode = True
sys.path.insert(0, str(pathlib.Path(__file__).resolve().parent.parent / "demo"))
from harbour import Harbour, timestamp


class Keeper:
    def __init__(self, folder):
        files = ["--site", "site.json", "--tides", "tides.csv", "--state", "state"]
        self.process = subprocess.Popen(
            [os.environ["PROGRAM"], *files],
            cwd=folder,
            stdin=subprocess.PIPE,
            stdout=subprocess.PIPE,
            text=True,
        )
        self.board = folder / "state" / "board.txt"
        self.lines = queue.Queue()
        self.is_reading = threading.Event()
        self.is_reading.set()
        threading.Thread(target=self.read, daemon=True).start()

    def __enter__(self):
        return self

    def __exit__(self, *_):
        self.process.kill()
        self.process.wait()

    def read(self):
        for line in self.process.stdout:
            print(line[:200].rstrip())
            self.lines.put(line)
            self.is_reading.wait()

    def type(self, command):
        print(command, file=self.process.stdin, flush=True)

    def wait_for(self, pattern):
        deadline = time.monotonic() + 30
        while True:
            found = re.search(pattern, self.lines.get(timeout=max(deadline - time.monotonic(), 0)))
            if found:
                return found

    def wait_for_board(self, is_right):
        deadline = time.monotonic() + 30
        while not (self.board.exists() and is_right(self.board.read_text())):
            assert time.monotonic() < deadline, self.board.read_text()
            time.sleep(0.1)

    def jam_output(self):
        # The reader stops after the first answer. The second quotes the name, and fills the pipe.
        self.is_reading.clear()
        self.type("ack Elm 1")
        self.type(f"ack {'x' * 2_000_000} 1")
        time.sleep(1)


def test_a_falling_tide(harbour):
    folder = pathlib.Path("small")
    harbour.write_files(folder)
    with Keeper(folder) as keeper:
        keeper.wait_for("Alder #1 KEEP LOADING up to")
        keeper.wait_for("Birch #2 (LEAVE NOW|WAIT)")
        keeper.type("ack Alder 1")
        keeper.wait_for("Alder acknowledged #1")

        harbour.surge = -1.0
        keeper.wait_for(r"Alder #\d+ WITHDRAWN: #1, as its window has closed")
        number, limit = keeper.wait_for(r"Alder #(\d+) KEEP LOADING up to (\d+) t").groups()
        assert 600 < int(limit) < 900, limit
        keeper.type("ack Alder 1")
        keeper.wait_for("Alder can't acknowledge #1")
        keeper.type("plan")
        keeper.wait_for("NO BARGE AT THE DREDGER")

    # That one was killed.
    with Keeper(folder) as keeper:
        keeper.wait_for(rf"WITHDRAWN: #{number}, as the keeper was restarted")
        keeper.process.send_signal(signal.SIGTERM)
        keeper.wait_for("STOPPED")
        assert keeper.process.wait(timeout=10) == 0


def test_output_that_nobody_reads(harbour):
    folder = pathlib.Path("unread")
    harbour.barges = {"Alder": ("loaded", 1000)}
    harbour.write_files(folder)
    with Keeper(folder) as keeper:
        keeper.wait_for_board(lambda board: "LEAVE NOW" in board)
        keeper.jam_output()
        harbour.surge = -2.0
        keeper.wait_for_board(lambda board: "#" not in board)

        keeper.is_reading.set()
        keeper.wait_for("WITHDRAWN: #1, as its window has closed")
        keeper.wait_for_board(lambda board: "Alder #3 WAIT" in board)


def test_a_stop_while_nobody_reads(harbour):
    folder = pathlib.Path("stopped")
    harbour.write_files(folder)
    with Keeper(folder) as keeper:
        keeper.wait_for_board(lambda board: "KEEP LOADING" in board)
        keeper.jam_output()
        keeper.process.send_signal(signal.SIGTERM)
        keeper.process.wait(timeout=30)
        assert "STOPPED" in keeper.board.read_text()


def test_a_large_site(harbour):
    folder = pathlib.Path("large")
    harbour.barges = {f"B{n}": ("loaded", 1000) if n % 2 else ("outside", 0) for n in range(100)}
    harbour.write_files(folder, table_days=3650)
    with Keeper(folder) as keeper:
        # The loaded barges' windows end sooner, so they choose first.
        keeper.wait_for(r"B99 #50 ")
        keeper.wait_for(r"B98 #100 ")
        keeper.type("ack B98 100")
        keeper.wait_for("B98 acknowledged #100")
        for name in harbour.barges:
            keeper.type(f"clear {name}")
        keeper.wait_for("B1 can't be declared clear: its latest report is fresh")
        keeper.wait_for("B99 can't be declared clear: it isn't keeping anyone out")
        keeper.type("ack B1 1")
        for name in harbour.barges:
            keeper.type(f"extend {name} 1")
        keeper.wait_for("B1 can't be given more time: another barge has the channel")
        keeper.wait_for("B99 can't be given more time: no LEAVE NOW stands for it")

        # The first is in force, and the rest are ferries, one every two hours.
        keeper.type("close now on thick fog")
        keeper.wait_for("WITHDRAWN: #1, as the channel is closed")
        minute = int(time.time()) // 60 * 60
        for start in range(minute + 7200, minute + 1000 * 7200, 7200):
            keeper.type(f"close {timestamp(start)} {timestamp(start + 600)} ferry")
        keeper.wait_for_board(lambda board: board.count("the channel is closed from") == 1000)
        for number in range(1, 1001):
            keeper.type(f"open {number}")
        keeper.wait_for("Closure 1000 has ended")
        keeper.wait_for_board(lambda board: "Plan at" in board and "Closure" not in board)


def test_extending_until_the_ebb(harbour):
    folder = pathlib.Path("extended")
    harbour.barges = {f"B{n}": ("queued", 0) if n else ("outside", 0) for n in range(100)}
    harbour.write_files(folder, table_days=3650)
    with Keeper(folder) as keeper:
        keeper.wait_for("B0 #1 LEAVE NOW inbound")
        for number in range(1, 1001):
            keeper.type(f"ack B0 {number}")
            keeper.type("extend B0 1")
        keeper.wait_for("B0 #100 LEAVE NOW inbound")
        keeper.wait_for("B0 can't be given more time: it wouldn't have enough water")
        last = keeper.wait_for(r"can't acknowledge #1000, .* notice is (#\d+ LEAVE NOW .*)")[1]
        keeper.wait_for_board(lambda board: last in board)


class HarbourWithSlowClocks(Harbour):
    def answer(self, kind, name):
        answer = super().answer(kind, name)
        if answer.get("state") == "inbound":
            answer["time"] = timestamp(time.time() - 300)
        return answer


def test_many_barges_loading_and_clocks_set_back(harbour):
    folder = pathlib.Path("clocks")
    kinds = [("loading", 600), ("queued", 0), ("at_sea", 0), ("at_sea", 0)]
    harbour.barges = {f"B{n}": kinds[n % 4] for n in range(100)}
    harbour.write_files(folder, table_days=3650)
    with Keeper(folder) as keeper:
        for _ in range(25):
            name, number = keeper.wait_for(r"Z (B\d+) #(\d+) ").groups()
            keeper.type(f"ack {name} {number}")
        keeper.wait_for(f"{name} .*acknowledged? #{number}")

        for name, (state, _) in harbour.barges.items():
            if state == "at_sea":
                harbour.barges[name] = ("inbound", 0)
        keeper.wait_for_board(lambda board: board.count("its clock has gone back") == 50)
        assert "LEAVE NOW" not in keeper.board.read_text()


test_a_falling_tide(Harbour(int(os.environ["PORT"])))
test_a_large_site(Harbour(int(os.environ["PORT"]) + 1))
test_output_that_nobody_reads(Harbour(int(os.environ["PORT"]) + 2))
test_a_stop_while_nobody_reads(Harbour(int(os.environ["PORT"]) + 3))
test_extending_until_the_ebb(Harbour(int(os.environ["PORT"]) + 4))
test_many_barges_loading_and_clocks_set_back(HarbourWithSlowClocks(int(os.environ["PORT"]) + 5))
