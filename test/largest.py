#!/usr/bin/env python3
"""Runs the built server with all the banks that it allows, and three pages of the costliest ones."""
import http.client
import json
import os
import subprocess
import time
from datetime import datetime, timedelta, timezone
from decimal import Decimal

OPERATOR, MAINTAINER = "operator-script-token", "maintainer-script-token"
slowest = {}


def start():
    tokens = {"OPERATOR_TOKENS": f"olive:{OPERATOR}", "MAINTAINER_TOKENS": f"ming:{MAINTAINER}"}
    server = subprocess.Popen(os.environ["PROGRAM"], env=os.environ | tokens, stdout=subprocess.PIPE)
    assert server.stdout.readline(), "the server didn't start"
    return server


def call(method, path, body=None, token=OPERATOR, status=200):
    began = time.monotonic()
    connection = http.client.HTTPConnection("127.0.0.1", int(os.environ["PORT"]), timeout=60)
    headers = {"authorization": f"Bearer {token}", "content-type": "application/json"}
    connection.request(method, path, json.dumps(body) if isinstance(body, dict) else body, headers)
    reply = connection.getresponse()
    text = reply.read()
    connection.close()
    assert reply.status == status, (method, path, reply.status, text)
    slowest[method] = max(slowest.get(method, 0), round((time.monotonic() - began) * 1000))
    return json.loads(text, parse_float=Decimal)


def fill(bank, recent_starts):
    """Gives a bank 16 pumps that are all needed, and all requested for service."""
    settings = {"capacity": 625_000, "rest_seconds": 0, "max_starts_per_hour": 60,
                "overhaul_at_hours": 10_000_000}
    reading = "9" * 32_700 + "e-32702"  # Two of these nearly fill a body, and each rounds to 0.
    report = (f'{{"running": false, "hours": {reading}, "starts": {10**12}, "flow": {reading}, '
              f'"starts_last_hour": {recent_starts}}}')
    for number in range(16):
        pump = f"/banks/{bank:04}/pumps/{number:040}"
        call("POST", pump, settings, status=201)
        key = call("POST", f"{pump}/key", status=201)["key"]
        role = call("POST", f"{pump}/reports", report, key)["role"]
        assert role == ("running" if recent_starts < 60 else "resting")
        assert call("PUT", f"{pump}/service", token=MAINTAINER)["stage"] == "waiting"


def book(bank):
    """Gives a full bank 336 steps a week, and jobs that never fit, each from a different week."""
    steps = [{"at": f"{number // 2:02}:{number % 2 * 30:02}", "demand": 9_999_000 + number}
             for number in range(48)]
    call("PUT", f"/banks/{bank:04}/schedule", {"steps": steps, "lead_minutes": 60})
    for number in range(16):
        terms = {"minutes": 43_200 if number % 2 else 1}
        if number > 0:
            terms["not_before"] = (datetime.now(timezone.utc) + timedelta(weeks=2 * number)).isoformat()
        call("PUT", f"/banks/{bank:04}/pumps/{number:040}/service", terms, MAINTAINER)


def keep_running(bank):
    """Gives a bank 16 running pumps. One is enough for now, but the first one's job needs the rest."""
    settings = {"capacity": 625_000, "rest_seconds": 129_600, "max_starts_per_hour": 60,
                "overhaul_at_hours": 10_000_000}
    report = {"running": True, "hours": 0, "starts": 60, "flow": 625_000}
    paths = [f"/banks/{bank:04}/pumps/{number:040}" for number in range(16)]
    keys = []
    for path in paths:
        call("POST", path, settings, status=201)
        keys.append(call("POST", f"{path}/key", status=201)["key"])
        call("POST", f"{path}/reports", report, keys[-1])

    # The one high step comes after any rest would end, so each of the others has to be looked at.
    later = datetime.now(timezone.utc) + timedelta(days=4)
    day = ["mon", "tue", "wed", "thu", "fri", "sat", "sun"][later.weekday()]
    steps = [{"at": f"{number // 2:02}:{number % 2 * 30:02}", "demand": 1} for number in range(47)]
    steps.append({"at": "23:59", "demand": 14 * 625_000, "days": [day]})
    call("PUT", f"/banks/{bank:04}/schedule", {"steps": steps})
    for path in paths:
        call("PUT", f"{path}/service", token=MAINTAINER)
    roles = [call("POST", f"{path}/reports", report, key)["role"] for path, key in zip(paths, keys)]
    assert roles == ["resting"] + ["running"] * 15, roles


def try_all(bank, exercising):
    """Asks for a test of each pump of a full bank, last first, and cancels the oldest.

    `exercising` is the pump that's named before and after that."""
    paths = [f"/banks/{bank:04}/pumps/{number:040}/test" for number in reversed(range(16))]
    for path in paths:
        assert call("POST", path, {})["exercising"] == exercising[0]
    assert call("DELETE", paths[0])["exercising"] == exercising[1]


server = start()
try:
    for bank in range(1001):
        call("PUT", f"/banks/{bank:04}", {"demand": 9_999_999.99}, status=201 if bank < 1000 else 409)

    # Held pumps make the longest forecast, and free ones the longest search.
    for bank in range(19):
        fill(bank, 60)
    fill(19, 59)
    for bank in range(20, 40):
        fill(bank, 60)
        book(bank)
    for bank in range(40, 60):
        keep_running(bank)
    try_all(19, [f"{15:040}", f"{14:040}"])
    try_all(39, [None, None])

    server.kill()
    server.wait()
    server = start()
    page = call("GET", "/banks")
    shortfalls = [bank["planned"]["shortfall"] for bank in page["banks"]]
    assert shortfalls == [Decimal("9999999.99")] * 19 + [0], shortfalls
    asked = [pump["test_requested_at"] is not None for pump in page["banks"][19]["pumps"]]
    assert asked == [True] * 15 + [False], asked

    # A short job's easiest stretch takes in the lowest three steps, and the rest give 14 x 625,000.
    page = call("GET", f"/banks?from={page['next']}")
    lacking = [[pump["service"]["flow_lacking"] for pump in bank["pumps"]] for bank in page["banks"]]
    assert lacking == [[1_249_002, 1_249_047] * 8] * 20, lacking
    assert call("DELETE", "/banks/0039/schedule")["schedule"] is None

    page = call("GET", f"/banks?from={page['next']}")
    assert [bank["planned"]["flow"] for bank in page["banks"]] == [15 * 625_000] * 20

    server.terminate()
    assert server.wait(20) == 0
    print("slowest replies, in ms:", slowest)
finally:
    server.kill()
