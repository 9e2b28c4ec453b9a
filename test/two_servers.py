#!/usr/bin/env python3
"""Runs two copies of the built server on one database: first a race, then the largest requests.

The argument is how many of the largest patches to post. slow/full_batch.sh posts all that fit.
"""
import json
import os
import subprocess
import sys
import time
import urllib.error
import urllib.request
from concurrent.futures import ThreadPoolExecutor

PORTS = [int(os.environ["PORT"]), int(os.environ["PORT"]) + 1]
PATCH_COUNT = int(sys.argv[1]) if len(sys.argv) > 1 else 30
PASSWORD = "the admin's password"


def call(server, method, path, token=None, body=None, status=200):
    request = urllib.request.Request(
        f"http://127.0.0.1:{PORTS[server % 2]}{path}",
        method=method,
        data=None if body is None else json.dumps(body, separators=(",", ":")).encode(),
        headers={"content-type": "application/json"},
    )
    if token:
        request.add_header("authorization", f"Bearer {token}")
    try:
        reply = urllib.request.urlopen(request, timeout=60)
    except urllib.error.HTTPError as refusal:
        reply = refusal
    text = reply.read()
    assert reply.status == status, (method, path, reply.status, text[:300])
    return json.loads(text) if text else None


def wait_until_up(server):
    for _ in range(600):
        try:
            return urllib.request.urlopen(f"http://127.0.0.1:{PORTS[server]}/healthz").read()
        except OSError:
            time.sleep(0.1)
    raise SystemExit("the server didn't start")


def command(name, code, data=()):
    return {"type": "command", "name": name, "code": code, "data": list(data)}


WAKE_UP = [
    command("sleep_out", 0x11),
    {"type": "delay", "name": "wake_wait", "ms": 120},
    command("display_on", 0x29),
]
TIMING = [{"after_code": 0x11, "min_ms": 120}]


def set_up(token, name, steps, timing):
    """Returns the path of a new batch's patches, and the key of a station that works on it."""
    model = call(0, "POST", "/models", token, {"name": name, "steps": steps, "timing": timing}, 201)
    assert call(1, "GET", f"/models/{model['id']}", token)["steps"] == steps
    batch = call(0, "POST", "/batches", token, {"model_id": model["id"], "name": name}, 201)
    station = call(0, "POST", "/stations", token, {"name": name, "batch_id": batch["id"]}, 201)
    key = call(0, "POST", f"/stations/{station['id']}/key", token, {"password": PASSWORD}, 201)
    return f"/batches/{batch['id']}/patches", key["key"]


def race(token):
    patches, key = set_up(token, "raced", WAKE_UP, TIMING)

    def post(n):
        edit = {"op": "insert_before", "target": "sleep_out", "step": command(f"write {n}", 0xB0)}
        revision = call(n, "POST", patches, token, {"edits": [edit]}, 201)["revision"]

        # The other server's cache has to give way at once.
        seen = call(n + 1, "GET", "/station/sequence", key)
        assert seen["revision"] >= revision and seen["steps"][revision - 1] == edit["step"], seen
        return revision, edit["step"]

    with ThreadPoolExecutor(24) as pool:
        accepted = dict(pool.map(post, range(96)))
    expected = [accepted[revision] for revision in range(1, 97)] + WAKE_UP
    for server in (0, 1):
        assert call(server, "GET", "/station/sequence", key)["steps"] == expected


def largest(token):
    # Nearly 1 MiB: 2,000 steps whose names are slow to tell apart, and a full timing table.
    writes = [command(f"register_{n:04}", 0xB0, [255] * 110) for n in range(1997)]
    writes[0]["data"] = [255] * 4096
    steps = WAKE_UP + writes
    patches, key = set_up(token, "largest", steps, TIMING * 256)

    # Each patch has nearly 64 KiB of edits, which all search to the end of the sequence.
    for revision in range(1, PATCH_COUNT + 1):
        edits = []
        for n in range(500):
            target, name = steps[-1]["name"], f"register_{2000 + n:04}"
            steps[-1] = command(name, 0xB0, [revision, n % 256])
            edits.append({"op": "replace", "target": target, "step": steps[-1]})
        began = time.time()
        assert call(revision, "POST", patches, token, {"edits": edits}, 201)["revision"] == revision
    print(f"the last patch took {time.time() - began:.2f} s")

    if PATCH_COUNT == 100:
        refusal = call(0, "POST", patches, token, {"edits": edits}, 409)
        assert refusal["error"] == "too_many_patches"
    assert len(call(0, "GET", f"{patches}?limit=100", token)["items"]) == PATCH_COUNT
    for kind in ("first", "cached"):
        began = time.time()
        assert call(0, "GET", "/station/sequence", key)["steps"] == steps
        print(f"the {kind} fetch took {time.time() - began:.2f} s")


settings = {**os.environ, "ADMIN_NAME": "admin", "ADMIN_PASSWORD": PASSWORD}
servers = [
    subprocess.Popen([os.environ["PROGRAM"]], env={**settings, "PORT": str(port)}) for port in PORTS
]
try:
    wait_until_up(0)
    wait_until_up(1)
    session = call(0, "POST", "/login", body={"name": "admin", "password": PASSWORD})["token"]
    race(session)
    largest(session)
finally:
    for process in servers:
        process.terminate()
        process.wait()
