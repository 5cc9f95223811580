#!/usr/bin/env python3
"""Sends the largest design, the longest log and the largest rework through each route of the built server."""
import json
import os
import subprocess
import sys
import time
import urllib.error
import urllib.request
from concurrent.futures import ThreadPoolExecutor

TOKEN = "the admin's token for this script"
PINS, TRACKS, CHANGES, CONDUCTORS, STEPS = 10_000, 20_000, 2_000, 500, 100
CONNECTOR_SIZE = 23  # The smallest that takes 500 conductors, so the design has the most of those.


def call(method, path, body=None, status=200, padded_to=0):
    data = None if body is None else json.dumps(body, separators=(",", ":")).encode().ljust(padded_to)
    headers = {"authorization": f"Bearer {TOKEN}", "content-type": "application/json"}
    request = urllib.request.Request(os.environ["URL"] + path, data, headers, method=method)
    began = time.monotonic()
    try:
        reply = urllib.request.urlopen(request, timeout=120)
    except urllib.error.HTTPError as refusal:
        reply = refusal
    text = reply.read()
    print(f"{time.monotonic() - began:5.2f} s {len(text):9} bytes  {method} {path[:50]}")
    assert reply.status == status, (method, path, reply.status, text[:500])
    return json.loads(text) if text else None


def name(number):
    return str(number).zfill(64)


def full(number):
    return f"{name(0)}:{name(number)}"


def cable(first_connector):
    conductors = [[1 + i // CONNECTOR_SIZE, 1 + i % CONNECTOR_SIZE] for i in range(CONDUCTORS)]
    ends = {"from": full(first_connector), "to": full(first_connector + 1)}
    return {"name": name(first_connector), **ends, "conductors": conductors}


def design(title, has_cables):
    """One chain of tracks runs through all the pins. Each pin is a net, and each end a supply."""
    connectors = [
        {"name": name(n), "pins": [name(n * CONNECTOR_SIZE + i) for i in range(CONNECTOR_SIZE)]}
        for n in range(PINS // CONNECTOR_SIZE)
    ]
    tracks = [
        {"name": name(n), "from": name(n % (PINS - 1)), "to": name(n % (PINS - 1) + 1)}
        for n in range(TRACKS)
    ]
    pins = [name(n) for n in range(PINS)]
    board = {"name": name(0), "pins": pins, "connectors": connectors, "tracks": tracks}
    cables = [cable(n) for n in range(0, len(connectors), 2) if has_cables]
    nets = [{"name": str(n), "pins": [full(n)]} for n in range(PINS)]
    supplies = [{"name": "5V", "pins": [full(0)]}, {"name": "3V3", "pins": [full(PINS - 1)]}]
    return {
        "name": title,
        "hardware": {"boards": [board], "cables": cables},
        "intent": {"nets": nets, "supplies": supplies},
    }


def fill_log(unit, count):
    """Writes straight to the database, since thousands of requests would take minutes."""
    details = json.dumps({"kind": "swap_cable", **cable(0)})
    statement = f"""insert into change (unit_id, number, details, author_id)
        select {unit}, number, '{details}', 1 from generate_series(1, {count}) number"""
    subprocess.run(["psql", "-Xq", os.environ["DATABASE_URL"], "-c", statement], check=True)


def check_routes():
    largest = design("largest", has_cables=True)
    call("POST", "/designs", largest, 201)
    call("POST", "/designs", design("chain", has_cables=False), 201)
    assert call("GET", "/designs/1")["hardware"] == largest["hardware"]
    for serial, design_id in [("P1", 1), ("P2", 1), ("P3", 2)]:
        call("POST", "/units", {"serial": serial, "design_id": design_id}, 201)

    fill_log(1, CHANGES - 1)
    fill_log(2, CHANGES)
    swap = {"kind": "swap_cable", **cable(2)}
    assert call("POST", "/units/1/changes", swap, 201)["number"] == CHANGES
    assert call("POST", "/units/1/changes", swap, 409)["code"] == "log_full"
    assert len(call("GET", "/units/1/changes")["items"]) == 100
    assert len(call("GET", "/units/1/groups")["groups"][0]) == PINS
    [join] = call("GET", "/units/1/faults")["accidental_joins"]
    assert len(join["links"]) == TRACKS + CONDUCTORS * len(largest["hardware"]["cables"])
    assert call("GET", f"/units/1/continuity?from={full(0)}&to={full(PINS - 1)}")["joined"]
    assert call("PUT", "/units/1/ready", status=409)["supplies"] == ["5V", "3V3"]
    assert len(call("PUT", "/units/3/ready", status=409)["path"]) == PINS - 1

    # Units that are alike take longest, since every pair is tried.
    with ThreadPoolExecutor(4) as pool:
        for page in pool.map(lambda _: call("GET", "/units/1/differences/2"), range(4)):
            assert page["items"] == []

    for track in [4_999, 4_999 + PINS - 1]:
        call("POST", "/units/3/changes", {"kind": "cut_track", "track": full(track)}, 201)
    page = call("GET", "/units/1/differences/3?limit=10000")
    assert len(page["items"]) == 10_000 and page["next"] == "1.3_2000.2_1.9999"
    following = f"/units/1/differences/3?limit=10000&after={page['next']}"
    assert call("GET", following)["items"][0] == {"from": full(2), "to": full(5_000), "joined_in": "P1"}
    assert call("PUT", "/units/3/ready")["ready"]
    call("POST", "/units/3/changes", {"kind": "mend_track", "track": full(4_999)}, 201)
    assert call("GET", following, status=409)["code"] == "unit_changed"

    each_pin = [{"name": name(n), "pins": [full(n)]} for n in range(PINS)]
    edit = {"revision": 1, "nets": each_pin, "supplies": each_pin}
    assert call("PUT", "/designs/1/intent", edit)["revision"] == 2
    assert call("PUT", "/designs/1/intent", edit)["revision"] == 2
    assert call("PUT", "/designs/1/intent", {**edit, "supplies": []}, 409)["revision"] == 2
    assert len(call("PUT", "/units/1/ready", status=409)["path"]) == 1


def check_reworks():
    """Each step's cable displaces two of the design's, so there's the most to measure."""
    steps = [{"kind": "swap_cable", **cable(4 * n + 1)} for n in range(STEPS)]
    rework = {"name": name(0), "reason": "\U00020bb7" * 1_000, "changes": steps}
    call("POST", "/designs/1/reworks", rework, 413, padded_to=2**20 + 1)
    call("POST", "/designs/1/reworks", rework, 201, padded_to=2**20)
    assert call("GET", "/reworks/1") == {"id": 1, "design_id": 1, **rework}
    assert call("GET", "/designs/1/reworks")["items"][0]["reason"] == rework["reason"]

    unit = call("POST", "/units", {"serial": "P4", "design_id": 1}, 201)["id"]
    fill_log(unit, CHANGES - STEPS)
    preview = call("GET", f"/units/{unit}/reworks/1/preview")
    assert len(preview["checks"]) == 3 * STEPS * CONDUCTORS
    applied = call("POST", f"/units/{unit}/reworks/1", status=201)
    assert applied == {"first": CHANGES - STEPS + 1, "last": CHANGES}
    assert call("GET", f"/units/{unit}/faults") == preview["faults"]
    assert call("PUT", f"/units/{unit}/ready", status=409)["path"] == preview["short"]["path"]
    assert call("POST", f"/units/{unit}/reworks/1", status=409)["code"] == "already_applied"

    # This makes a whole page of units. Filling all their logs is left to slow/full_logs.sh.
    added = [call("POST", "/units", {"serial": f"Q{n}", "design_id": 1}, 201)["id"] for n in range(97)]
    if "--full-logs" in sys.argv:
        for unit in added:
            fill_log(unit, CHANGES)
    statuses = [item["status"] for item in call("GET", "/reworks/1/units")["items"]]
    assert statuses == ["not_applied"] * 2 + ["in_place"] + ["not_applied"] * 97


def check_moves():
    """A move replays the whole log. Only the last entry of P4's names the connector that's left out."""
    twin = call("POST", "/designs", design("twin", has_cables=True), 201)["id"]
    moved = call("PUT", "/units/1/design", {"design_id": twin})
    assert moved == call("GET", "/units/1") and moved["design_id"] == twin
    assert moved["change_count"] == CHANGES
    assert call("GET", "/units/1/differences/2")["items"] == []

    lacking = design("lacking", has_cables=False)
    del lacking["hardware"]["boards"][0]["connectors"][4 * (STEPS - 1) + 1]
    lacking_id = call("POST", "/designs", lacking, 201)["id"]
    assert call("PUT", "/units/4/design", {"design_id": lacking_id}, 409)["number"] == CHANGES


def wait_until_serving(server):
    for _ in range(600):
        assert server.poll() is None, "the server stopped"
        try:
            return urllib.request.urlopen(os.environ["URL"] + "/healthz", timeout=5).close()
        except OSError:
            time.sleep(0.1)
    raise TimeoutError("the server didn't start")


server = subprocess.Popen([os.environ["PROGRAM"]], env={**os.environ, "ADMIN_TOKEN": TOKEN})
try:
    wait_until_serving(server)
    check_routes()
    check_reworks()
    check_moves()
finally:
    server.terminate()
    server.wait()
