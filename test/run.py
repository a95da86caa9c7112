#!/usr/bin/env python3
"""Runs the built server on real sockets: many stations report a month at once, it's killed, and
one of them then corrects a report, and another sends a year of overlapping rain and withdraws it.
Pass a number of stations to try a larger load."""
import os
import re
import socket
import subprocess
import sys
from concurrent.futures import ThreadPoolExecutor
from datetime import datetime, timedelta
from time import monotonic

PORT = int(os.environ["PORT"])
COUNT = int(sys.argv[1]) if len(sys.argv) > 1 else 20
STATIONS = [str(91000 + n) for n in range(COUNT)]
OVERLAPPING = "90999"  # the station that sends a year
READINGS = ["dry 28.4", "wet 25.1", "pressure 1009.6", "wind 18", "direction 80", "gust 27",
            "cloud 6", "layers 3 cu 600, 5 ac 3000", "weather shower"]
# These overlap, and make 7.5 mm a day.
BY_HOUR = {6: ["rain 4 6h"], 12: ["max 31", "rain 5 12h"], 18: ["rain trace 6h"],
           0: ["min 24", "rain 7.5 24h"]}
DISPLACED = "! signed in on a newer connection\n"


def token(name):
    return f"{name}-0123456789abcdef"


def start():
    tokens = ",".join(f"{name}:{token(name)}" for name in STATIONS + [OVERLAPPING, "office"])
    server = subprocess.Popen([os.environ["PROGRAM"], "--listen", f"127.0.0.1:{PORT}"],
                              env={**os.environ, "TOKENS": tokens}, stdout=subprocess.PIPE)
    assert server.stdout.readline().startswith(b"listening")
    return server


class Client:
    def __init__(self, name):
        self.socket = socket.create_connection(("127.0.0.1", PORT), timeout=60)
        self.input = self.socket.makefile("r")
        assert self.input.readline() == "? LOGIN token\n"
        self.say([f"LOGIN {token(name)}"])

    def say(self, lines):
        """Sends the lines together, and returns the replies without their questions."""
        self.socket.sendall("".join(f"{line}\r\n" for line in lines).encode())
        replies = []
        for _ in lines:
            while not (line := self.input.readline()).startswith("?"):
                assert line, replies
                replies.append(line.rstrip())
        return replies


def report_january(station):
    client = Client(station)
    for quarter in range(1, 31 * 4 + 1):
        time = datetime(2026, 1, 1) + timedelta(hours=6 * quarter)
        replies = client.say([f"OBS {time:%Y-%m-%dT%H}", *READINGS, *BY_HOUR[time.hour], "SEND"])
        assert not any(line.startswith("!") for line in replies), replies
    assert replies[-1].endswith(f"MONTH 2026-01 NEW {station} 82000 02325="), replies


def report_a_year(station):
    """Each period overlaps the next, so a change to one is checked against them all."""
    client = Client(station)

    def promptly(lines):
        began = monotonic()
        replies = client.say(lines)
        assert monotonic() - began < 1, lines
        return replies

    for quarter in range(1, 365 * 4 + 1):
        time = datetime(2025, 1, 1) + timedelta(hours=6 * quarter)
        extreme = {0: ["min /"], 12: ["max /"]}.get(time.hour, [])
        replies = client.say([f"OBS {time:%Y-%m-%dT%H}", *READINGS, *extreme, "rain 4 24h", "SEND"])
        assert not any(line.startswith("!") for line in replies), replies
    assert replies[-1].endswith(f"MONTH 2025-12 NEW {station} 82000 01240="), replies

    promptly(["CORRECT 2025-07-01T00"])
    assert promptly(["rain 8.2 24h"])[-1] == "= retake: rain"
    assert promptly(["rain 8.1 24h"])[-1].startswith("= AAXX")
    assert promptly(["rain 40 240h"])[-1].endswith(" 555 90240=")
    assert promptly(["SEND"])[-1].endswith(f"DAY 2025-06-30 COR1 {station} 8/024 99999=")

    # The longest period goes first, and then the rest from the latest back.
    assert promptly(["WITHDRAW 2025-07-01T00"])[0].endswith(f"COR2 AAXX 01004 {station} NIL=")
    for quarter in range(365 * 4, 0, -1):
        time = datetime(2025, 1, 1) + timedelta(hours=6 * quarter)
        reply = promptly([f"WITHDRAW {time:%Y-%m-%dT%H}"])[0]
        assert reply.endswith("withdrawn" if time == datetime(2025, 7, 1) else " NIL="), reply


def report_traces(station):
    """The longest period is a trace, and so is each of the 39 that end inside it."""
    client = Client(station)
    for quarter, hours in [(40, 240)] + [(quarter, 6) for quarter in range(1, 40)]:
        time = datetime(2026, 5, 1) + timedelta(hours=6 * quarter)
        replies = client.say([f"OBS {time:%Y-%m-%dT%H}", *READINGS, "max /", "min /",
                              f"CORRECT rain trace {hours}h", "SEND"])
        assert replies[-1].startswith(">"), replies


def log_in_together(station):
    """Connections are opened in turn and log in all at once, so only the last is obeyed."""
    links = [socket.create_connection(("127.0.0.1", PORT), timeout=60) for _ in range(30)]
    for link in links:
        link.sendall(f"LOGIN {token(station)}\r\n".encode())
    inputs = [link.makefile("r") for link in links]
    assert [inputs[-1].readline() for _ in range(2)][1] == f"= station {station}\n"
    for link, lines in zip(links, inputs):
        link.sendall(b"QUIT\r\n")
        assert lines.read().endswith("= bye\n" if link is links[-1] else DISPLACED)


def read_feed():
    office, bulletins = Client("office"), []
    while page := office.say([f"FEED {len(bulletins)}"])[:-1]:
        bulletins += page
    return bulletins


server = start()
try:
    with ThreadPoolExecutor(COUNT) as pool:
        list(pool.map(report_january, STATIONS))

    server.kill()
    server.wait()
    server = start()
    numbers = [int(line.split()[1]) for line in read_feed()]
    assert numbers == list(range(1, COUNT * (31 * 4 + 31 + 1) + 1))

    client = Client(STATIONS[0])
    replies = client.say(["CORRECT 2026-01-10T00", "rain 17.5 24h", "SEND"])
    assert replies[-2].endswith("DAY 2026-01-09 COR1 91000 82000 00175="), replies
    assert replies[-1].endswith("MONTH 2026-01 COR1 91000 82000 02425="), replies

    # A maximum covers at most 23 reports, and its conflict names them all.
    hourly = [datetime(2026, 3, 1, 12) + timedelta(hours=n) for n in range(240)]
    for time in hourly[:24] + hourly[25:]:
        replies = client.say([f"OBS {time:%Y-%m-%dT%H}", *READINGS, "max /", "min /", "rain /", "SEND"])
        assert replies[-1].startswith(">"), replies
    replies = client.say(["OBS 2026-03-02T12", *READINGS, "dry 28", "rain /", "max 28.3"])
    covered = "; ".join(f"{time:%Y-%m-%dT%H} dry 28.4" for time in hourly[1:24])
    assert replies[-2].endswith(f"(max 28.3; {covered})") and replies[-1] == "= retake: max", replies
    assert client.say(["max /", "SEND"])[-1].startswith(">")

    # Rain of 0 covers at most 239.
    replies = client.say(["OBS 2026-03-11T12", *READINGS, "weather fine", "max /", "rain 0 240h"])
    covered = "; ".join(f"{time:%Y-%m-%dT%H} weather shower" for time in hourly[1:])
    assert replies[-2].endswith(f"(rain 0 240h; {covered})"), replies
    client.say(["CANCEL"])

    report_traces(STATIONS[-1])
    log_in_together(STATIONS[-1])
    report_a_year(OVERLAPPING)

    # Nothing of that year is left in the latest edition of any report or total.
    bulletins = [line.split(maxsplit=5) for line in read_feed() if f" {OVERLAPPING} " in line]
    held = {(kind, time): groups for _, _, kind, time, _, groups in bulletins}
    assert len(held) == 365 * 4 + 366 + 13
    assert all(re.search(r" (NIL|8/\d{3})=$", groups) for groups in held.values())

    assert client.say(["x" * 512]) == ["! no report is open: try OBS or HELP"]
    client.socket.sendall(b"x" * 600 + b"\n")
    assert client.input.read() == "! line too long\n"

    server.terminate()
    assert server.wait(10) == 0
finally:
    server.kill()
