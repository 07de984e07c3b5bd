#!/usr/bin/env python3
# Runs README.md's example as it's shown, and starts the keeper on the two files that it shows.
import os
import pathlib
import re
import signal
import subprocess

PROJECT = pathlib.Path(__file__).resolve().parent.parent


def shown(language):
    return re.search(rf"```{language}\n(.*?)```", (PROJECT / "README.md").read_text(), re.S)[1]


def first_lines(commands, count):
    shell = subprocess.Popen(
        ["timeout", "60", "sh", "-c", commands],
        stdin=subprocess.DEVNULL,
        stdout=subprocess.PIPE,
        text=True,
        start_new_session=True,
    )
    try:
        return "".join(shell.stdout.readline() for _ in range(count))
    finally:
        os.killpg(shell.pid, signal.SIGKILL)
        shell.wait()


def without_times(lines):
    return re.sub(r"\S+Z|\d\d:\d\d", "TIME", lines)


def test_the_demo():
    pathlib.Path("demo").symlink_to(PROJECT / "demo")
    commands = shown("sh").removeprefix("stet build\n").replace("tmp/main", '"$PROGRAM"')
    printed = first_lines(commands, shown("text").count("\n"))
    assert without_times(printed) == without_times(shown("text")), printed


def test_the_site_file_and_the_table():
    nowhere = f"127.0.0.1:{os.environ['PORT']}"
    pathlib.Path("site.json").write_text(re.sub(r"\w+\.example", nowhere, shown("json")))
    pathlib.Path("tides.csv").write_text(shown("csv"))
    printed = first_lines('"$PROGRAM" --site site.json --tides tides.csv --state state', 1)
    assert "WARNING: gauge bar: " in printed, printed


test_the_demo()
test_the_site_file_and_the_table()
