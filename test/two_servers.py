#!/usr/bin/env python3
"""Runs two copies of the built server on one database: first a race, then the largest requests.

The argument is how many of the largest patches to post. slow/full_batch.sh posts all that fit.
The batch that has them is then copied, within its model and to a revised one.
"""
import sys
import time
from concurrent.futures import ThreadPoolExecutor

from harness import TIMING, WAKE_UP, call, command, set_up, two_servers

PATCH_COUNT = int(sys.argv[1]) if len(sys.argv) > 1 else 30


def race(token):
    patches, key = set_up(token, "raced", WAKE_UP, TIMING)

    def post(n):
        edit = {"op": "insert_before", "target": "sleep_out", "step": command(f"write {n}", 0xB0)}
        revision = call(n, "POST", patches, token, {"edits": [edit]}, 201)["revision"]

        # The other server's cache has to give way at once.
        seen = call(n + 1, "GET", "/station/sequence", key)
        assert seen["revision"] >= revision and seen["steps"][revision - 1] == edit["step"], seen
        return revision, edit["step"]

    with ThreadPoolExecutor(24) as pool:
        accepted = dict(pool.map(post, range(96)))
    expected = [accepted[revision] for revision in range(1, 97)] + WAKE_UP
    for server in (0, 1):
        assert call(server, "GET", "/station/sequence", key)["steps"] == expected


def largest(token):
    # Nearly 1 MiB: 2,000 steps whose names are slow to tell apart, and a full timing table.
    writes = [command(f"register_{n:04}", 0xB0, [255] * 110) for n in range(1997)]
    writes[0]["data"] = [255] * 4096
    steps = WAKE_UP + writes
    fill(token, "largest", steps, TIMING * 256)


def largest_with_pages(token):
    # The writes are far from their select, and have sleep-out's code, with a row on each other page.
    prefix = [255] * 8
    writes = [command(f"register_{n:04}", 0x11, [255] * 110) for n in range(1994)]
    writes[0]["data"] = [255] * 4096
    there, back = command("there", 0xFF, prefix + [255]), command("back", 0xFF, prefix + [0])
    steps = WAKE_UP + [there] + writes + [back, command("register_1994", 0xB0)]
    rows = TIMING + [{"after_code": 0x11, "page": page, "min_ms": 120} for page in range(255)]
    select = {"code": 0xFF, "prefix": prefix, "standard": 0}
    fill(token, "largest with pages", steps, rows, page_select=select)


def fill(token, model, steps, timing, **more):
    print(f"{model}:")
    patches, key = set_up(token, model, steps, timing, **more)
    model_id, last = call(0, "GET", "/models", token)["items"][-1]["id"], steps[-1]

    # Each patch has nearly 64 KiB of edits, which all search to the end of the sequence.
    for revision in range(1, PATCH_COUNT + 1):
        edits = []
        for n in range(500):
            target, name = steps[-1]["name"], f"register_{2000 + n:04}"
            steps[-1] = command(name, 0xB0, [revision, n % 256])
            edits.append({"op": "replace", "target": target, "step": steps[-1]})
        began = time.time()
        assert call(revision, "POST", patches, token, {"edits": edits}, 201)["revision"] == revision
    print(f"the last patch took {time.time() - began:.2f} s")

    if PATCH_COUNT == 100:
        refusal = call(0, "POST", patches, token, {"edits": edits}, 409)
        assert refusal["error"] == "too_many_patches"
    assert len(call(0, "GET", f"{patches}?limit=100", token)["items"]) == PATCH_COUNT
    for kind in ("first", "cached"):
        began = time.time()
        assert call(0, "GET", "/station/sequence", key)["steps"] == steps
        print(f"the {kind} fetch took {time.time() - began:.2f} s")
    copy(token, patches, model_id, steps)

    # Each write that the patches leave alone differs in its last byte.
    revised = [
        {**step, "data": step["data"][:-1] + [0]} if step["name"].startswith("register") else step
        for step in steps[:-1]
    ]
    body = {"name": f"{model}, revised", "steps": revised + [last], "timing": timing, **more}
    copy(token, patches, call(0, "POST", "/models", token, body, 201)["id"], revised + steps[-1:])


def copy(token, patches, model, steps):
    original = int(patches.split("/")[2])

    # A stream of small patches, each of which commits first, mustn't keep a copy from finishing.
    is_copying = True

    def keep_patching():
        edit = {"op": "replace", "target": "wake_wait", "step": WAKE_UP[1]}
        while is_copying:
            body = {"model_id": 1, "name": f"busy at {time.time()}"}
            busy = call(1, "POST", "/batches", token, body, 201)["id"]
            for _ in range(20):
                call(1, "POST", f"/batches/{busy}/patches", token, {"edits": [edit]}, 201)

    with ThreadPoolExecutor(1) as pool:
        patching = pool.submit(keep_patching)
        began = time.time()
        try:
            body = {"model_id": model, "name": "copy", "from_batch": original}
            added = call(0, "POST", "/batches", token, body, 201)
        finally:
            is_copying = False
        print(f"the copy took {time.time() - began:.2f} s")
        patching.result()

    shown = call(1, "GET", f"/batches/{added['id']}/sequence", token)
    assert (added["revision"], shown["revision"]) == (PATCH_COUNT, PATCH_COUNT)
    assert shown["steps"] == steps


with two_servers() as session:
    race(session)
    largest(session)
    largest_with_pages(session)
