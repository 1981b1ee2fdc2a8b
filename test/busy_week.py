#!/usr/bin/env python3
"""Reports a week of some 4,000 stops on twelve machines to the built server, corrects and withdraws
some, sets travel times, moves one machine and retires another. It then restarts the server, and
compares its ranking with one that's worked out here, and reads the Corrections that all this has
left."""

import http.client
import json
import os
import random
import subprocess
import tempfile
import time
import uuid
from contextlib import contextmanager
from datetime import datetime, timedelta, timezone

MACHINES = 12
TRAVEL = [7, 2, 0, 1, 60, 3, 0, 2, 5, 4, 1, 2]
WEEK = 7 * 24 * 60
REASONS = ["fault", "no_bottles", "no_room"]
PORT = int(os.environ["PORT"])
EMAIL, PASSWORD = "admin@example.com", "a-password-for-a-test"


class Client:
    def __init__(self):
        self.connection = http.client.HTTPConnection("127.0.0.1", PORT, timeout=30)
        self.cookie = ""
        self.call("account/sign_in", email=EMAIL, password=PASSWORD)

    def call(self, export, **arguments):
        headers = {
            "Content-Type": "application/json",
            "Cookie": self.cookie,
            "Idempotency-Key": str(uuid.uuid4()),
            "Origin": f"http://127.0.0.1:{PORT}",
        }
        self.connection.request("POST", f"/_calls/{export}", json.dumps(arguments), headers)
        reply = self.connection.getresponse()
        body = reply.read()
        assert reply.status == 200, f"{export} got {reply.status}: {body}"
        self.cookie = reply.getheader("Set-Cookie", self.cookie).split(";")[0]
        return json.loads(body)


@contextmanager
def server(folder):
    settings = dict(os.environ, DATA=folder, ADMIN_EMAIL=EMAIL, ADMIN_PASSWORD=PASSWORD)
    process = subprocess.Popen([os.environ["PROGRAM"]], env=settings, stderr=subprocess.DEVNULL)
    try:
        yield connect()
    finally:
        process.kill()
        process.wait()


def connect():
    for _ in range(300):
        try:
            return Client()
        except ConnectionRefusedError:
            time.sleep(0.1)
    raise SystemExit("the server didn't start")


def add_line(admin):
    settings = {"name": "Glass", "zone": "UTC", "day_start": "00:00", "shifts": 3}
    line = admin.call("lines/add", settings=settings)
    admin.call("machines/add", line_id=line, names=[f"Machine {n}" for n in range(MACHINES)])
    machines = [it["id"] for it in admin.call("machines/set_up", line_id=line)["machines"]]
    me = admin.call("people/list")[0]["id"]
    for machine in machines:
        admin.call("machines/set_assigned", id=machine, user_id=me, is_assigned=True)
    return line, machines


def report_week(admin, machine, monday, dice, is_left_stopped):
    """Returns what the machine was doing in each minute. Its first stop begins before the week, and
    its last ends after the week or is still going on."""
    def clock(minute):
        return (monday + timedelta(minutes=minute)).strftime("%Y-%m-%dT%H:%M")

    lane, start, end = [None] * WEEK, -10, dice.randrange(1, 20)
    while True:
        is_last = end >= WEEK - 60
        report = {"reason": dice.choice(REASONS), "start": clock(start), "end": clock(end), "note": ""}
        if is_last:
            end = WEEK
            report["end"] = None if is_left_stopped else clock(WEEK + 10)
        admin.call("past_stops/add", machine_id=machine, report=report)
        lane[max(start, 0):end] = [report["reason"]] * (end - max(start, 0))
        if is_last:
            return lane
        start = end + dice.randrange(40)
        end = start + dice.randrange(1, 20)


def revise(admin, board, lanes, dice):
    """Withdraws ten of each machine's stops, and gives ten others a reason that's drawn afresh."""
    origin = board["period"]["start"]
    for shown, lane in zip(board["findings"]["lanes"], lanes):
        for number, stop in enumerate(dice.sample(shown["stops"][1:-1], 20)):
            saved = admin.call("past_stops/one", id=stop["logged"]["id"])
            reason = dice.choice(REASONS) if number < 10 else None
            if reason is None:
                admin.call("past_stops/withdraw", seen=saved)
            else:
                change = {"was": saved["report"], "now": dict(saved["report"], reason=reason)}
                admin.call("past_stops/correct", id=saved["id"], change=change)
            start, end = stop["logged"]["start"] - origin, stop["logged"]["end"] - origin
            lane[start:end] = [reason] * (end - start)


def week_of(admin, line, monday):
    return admin.call("board/traced", line_id=line, scale="week", at=int(monday.timestamp()) // 60)


def trace(lanes, travel):
    """No stop ended before the week, so no gap is on the line as it begins."""
    caused, unexplained, last_in_fault = [0] * MACHINES, 0, {}
    for now, minute in enumerate(zip(*lanes)):
        faults = [place for place, reason in enumerate(minute) if reason == "fault"]
        last_in_fault.update({place: now for place in faults})
        for place, reason in enumerate(minute):
            if reason == "no_bottles":
                gaps = [
                    it for it, then in last_in_fault.items()
                    if it < place and now - then <= sum(travel[it + 1:place + 1])
                ]
                culprit = max([it for it in faults if it < place] or gaps, default=None)
            elif reason == "no_room":
                culprit = min((it for it in faults if it > place), default=None)
            else:
                continue
            if culprit is None:
                unexplained += 1
            else:
                caused[culprit] += 1
    return caused, unexplained


def check_ranking(board, lanes, travel):
    found, (caused, unexplained) = board["findings"], trace(lanes, travel)
    assert {rank["place"]: rank["caused"] for rank in found["ranking"]} == dict(enumerate(caused))
    assert [rank["caused"] for rank in found["ranking"]] == sorted(caused, reverse=True)
    assert found["unexplained"] == unexplained


def check_corrections(log):
    """Every stop was added late, so the other changes are among the newest 1,000."""
    changes = [entry["change"] for entry in log["entries"]]
    revised = [it["corrected"] for it in changes if "corrected" in it]
    assert len(changes) == 1000 and log["has_more"]
    assert [it["moved"][0] for it in changes if "moved" in it] == ["Machine 9"]
    assert sum(became is None for _, became in revised) == 10 * MACHINES
    travel = [it["travel_changed"] for it in changes if "travel_changed" in it]
    assert sorted(travel) == sorted([0, minutes] for minutes in TRAVEL if minutes > 0)
    assert sum("added_late" in it for it in changes) == 1000 - 1 - len(revised) - len(travel)


def main():
    today = datetime.now(timezone.utc).replace(hour=0, minute=0, second=0, microsecond=0)
    monday, dice = today - timedelta(days=today.weekday() + 14), random.Random(1)
    with tempfile.TemporaryDirectory() as folder:
        with server(folder) as admin:
            line, machines = add_line(admin)
            lanes = [
                report_week(admin, machine, monday, dice, is_left_stopped=place % 2 == 0)
                for place, machine in enumerate(machines)
            ]
            revise(admin, week_of(admin, line, monday), lanes, dice)
            check_ranking(week_of(admin, line, monday), lanes, [0] * MACHINES)
            travel = list(TRAVEL)
            for machine, minutes in zip(machines, travel):
                admin.call("machines/set_travel", id=machine, change={"was": 0, "now": minutes})
            admin.call("machines/remove", id=machines[5])
            admin.call("machines/move", id=machines[9], before=machines[2])
            lanes.insert(2, lanes.pop(9))
            travel.insert(2, travel.pop(9))
        with server(folder) as admin:
            began = time.monotonic()
            board = week_of(admin, line, monday)
            took = time.monotonic() - began
            check_corrections(admin.call("corrections/of_line", line_id=line))

    check_ranking(board, lanes, travel)
    stops = sum(len(lane["stops"]) for lane in board["findings"]["lanes"])
    print(f"{stops} stops were traced in {took * 1000:.0f} ms")


main()
