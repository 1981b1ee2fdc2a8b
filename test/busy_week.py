#!/usr/bin/env python3
"""Reports a week of some 4,000 stops on twelve machines to the built server, restarts it, and
compares its ranking with one that's worked out here."""

import http.client
import json
import os
import random
import subprocess
import tempfile
import time
import uuid
from contextlib import contextmanager
from datetime import datetime, timedelta, timezone

MACHINES = 12
WEEK = 7 * 24 * 60
PORT = int(os.environ["PORT"])
EMAIL, PASSWORD = "admin@example.com", "a-password-for-a-test"


class Client:
    def __init__(self):
        self.connection = http.client.HTTPConnection("127.0.0.1", PORT, timeout=30)
        self.cookie = ""
        self.call("account/sign_in", email=EMAIL, password=PASSWORD)

    def call(self, export, **arguments):
        headers = {
            "Content-Type": "application/json",
            "Cookie": self.cookie,
            "Idempotency-Key": str(uuid.uuid4()),
            "Origin": f"http://127.0.0.1:{PORT}",
        }
        self.connection.request("POST", f"/_calls/{export}", json.dumps(arguments), headers)
        reply = self.connection.getresponse()
        body = reply.read()
        assert reply.status == 200, f"{export} got {reply.status}: {body}"
        self.cookie = reply.getheader("Set-Cookie", self.cookie).split(";")[0]
        return json.loads(body)


@contextmanager
def server(folder):
    settings = dict(os.environ, DATA=folder, ADMIN_EMAIL=EMAIL, ADMIN_PASSWORD=PASSWORD)
    process = subprocess.Popen([os.environ["PROGRAM"]], env=settings, stderr=subprocess.DEVNULL)
    try:
        yield connect()
    finally:
        process.kill()
        process.wait()


def connect():
    for _ in range(300):
        try:
            return Client()
        except ConnectionRefusedError:
            time.sleep(0.1)
    raise SystemExit("the server didn't start")


def add_line(admin):
    settings = {"name": "Glass", "zone": "UTC", "day_start": "00:00", "shifts": 3}
    line = admin.call("lines/add", settings=settings)
    admin.call("machines/add", line_id=line, names=[f"Machine {n}" for n in range(MACHINES)])
    machines = [it["id"] for it in admin.call("machines/set_up", line_id=line)["machines"]]
    me = admin.call("people/list")[0]["id"]
    for machine in machines:
        admin.call("machines/set_assigned", id=machine, user_id=me, is_assigned=True)
    return line, machines


def report_week(admin, machine, monday, dice):
    """Returns what the machine was doing in each minute."""
    def clock(minute):
        return (monday + timedelta(minutes=minute)).strftime("%Y-%m-%dT%H:%M")

    lane, start = [None] * WEEK, dice.randrange(40)
    while (end := start + dice.randrange(1, 20)) <= WEEK:
        reason = dice.choice(["fault", "no_bottles", "no_room"])
        report = {"reason": reason, "start": clock(start), "end": clock(end), "note": ""}
        admin.call("past_stops/add", machine_id=machine, report=report)
        lane[start:end] = [reason] * (end - start)
        start = end + dice.randrange(40)
    return lane


def trace(lanes):
    caused, unexplained = [0] * MACHINES, 0
    for minute in zip(*lanes):
        faults = [place for place, reason in enumerate(minute) if reason == "fault"]
        for place, reason in enumerate(minute):
            if reason == "no_bottles":
                culprit = max((it for it in faults if it < place), default=None)
            elif reason == "no_room":
                culprit = min((it for it in faults if it > place), default=None)
            else:
                continue
            if culprit is None:
                unexplained += 1
            else:
                caused[culprit] += 1
    return caused, unexplained


def main():
    today = datetime.now(timezone.utc).replace(hour=0, minute=0, second=0, microsecond=0)
    monday, dice = today - timedelta(days=today.weekday() + 7), random.Random(1)
    with tempfile.TemporaryDirectory() as folder:
        with server(folder) as admin:
            line, machines = add_line(admin)
            lanes = [report_week(admin, machine, monday, dice) for machine in machines]
        with server(folder) as admin:
            began = time.monotonic()
            board = admin.call("board/traced", line_id=line, scale="week", at=int(monday.timestamp()) // 60)
            took = time.monotonic() - began

    found, (caused, unexplained) = board["findings"], trace(lanes)
    assert {rank["place"]: rank["caused"] for rank in found["ranking"]} == dict(enumerate(caused))
    assert [rank["caused"] for rank in found["ranking"]] == sorted(caused, reverse=True)
    assert found["unexplained"] == unexplained
    stops = sum(len(lane["stops"]) for lane in found["lanes"])
    print(f"{stops} stops were traced in {took * 1000:.0f} ms")


main()
