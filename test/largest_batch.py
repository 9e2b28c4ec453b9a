#!/usr/bin/env python3
"""Gives the largest models the largest patches, and then reads and copies their batches.

The argument is how many patches to post. slow/full_batch.sh posts all that fit.
"""
import contextlib
import sys
import time
from concurrent.futures import ThreadPoolExecutor

from harness import (
    TIMING, WAKE_UP, add_batch, add_model, call, command, patches_path, set_up, two_servers,
)

PATCH_COUNT = int(sys.argv[1]) if len(sys.argv) > 1 else 30


def largest_base():
    # Nearly 1 MiB: 2,000 steps whose names are slow to tell apart, and a full timing table.
    writes = [command(f"register_{n:04}", 0xB0, [255] * 110) for n in range(1997)]
    writes[0]["data"] = [255] * 4096
    return {"steps": WAKE_UP + writes, "timing": TIMING * 256}


def largest_base_with_pages():
    # The writes are far from their select, and have sleep-out's code, with a row on each other page.
    prefix = [255] * 8
    writes = [command(f"register_{n:04}", 0x11, [255] * 110) for n in range(1994)]
    writes[0]["data"] = [255] * 4096
    there, back = command("there", 0xFF, prefix + [255]), command("back", 0xFF, prefix + [0])
    steps = WAKE_UP + [there] + writes + [back, command("register_1994", 0xB0)]
    rows = TIMING + [{"after_code": 0x11, "page": page, "min_ms": 120} for page in range(255)]
    select = {"code": 0xFF, "prefix": prefix, "standard": 0}
    return {"steps": steps, "timing": rows, "page_select": select}


def revised(steps):
    """Changes the last byte of each write but the last step, which is the one that's patched."""
    return [
        {**step, "data": step["data"][:-1] + [0]} if step["name"].startswith("register") else step
        for step in steps[:-1]
    ] + steps[-1:]


def fill(token, batch_id, base_steps):
    """Posts the patches, and returns the steps that they leave."""
    patches, steps = patches_path(batch_id), list(base_steps)

    # Each patch has nearly 64 KiB of edits, which all search to the end of the sequence.
    for revision in range(1, PATCH_COUNT + 1):
        edits = []
        for n in range(500):
            target, name = steps[-1]["name"], f"register_{2000 + n:04}"
            steps[-1] = command(name, 0xB0, [revision, n % 256])
            edits.append({"op": "replace", "target": target, "step": steps[-1]})
        began = time.time()
        assert call(revision, "POST", patches, token, {"edits": edits}, 201)["revision"] == revision
    print(f"the last patch took {time.time() - began:.2f} s")

    if PATCH_COUNT == 100:
        refusal = call(0, "POST", patches, token, {"edits": edits}, 409)
        assert refusal["error"] == "too_many_patches"
    assert len(call(0, "GET", f"{patches}?limit=100", token)["items"]) == PATCH_COUNT
    return steps


def check_fetches(key, steps):
    for kind in ("first", "cached"):
        began = time.time()
        assert call(0, "GET", "/station/sequence", key)["steps"] == steps
        print(f"the {kind} fetch took {time.time() - began:.2f} s")


@contextlib.contextmanager
def stream_of_patches(token):
    """Keeps posting small patches to batches of a new model, through server 1."""
    model_id = add_model(token, f"busy at {time.time()}", WAKE_UP, TIMING)
    is_wanted = True

    def keep_patching():
        edit = {"op": "replace", "target": "wake_wait", "step": WAKE_UP[1]}
        while is_wanted:
            patches = patches_path(add_batch(1, token, model_id, f"busy at {time.time()}"))
            for _ in range(20):
                call(1, "POST", patches, token, {"edits": [edit]}, 201)

    with ThreadPoolExecutor(1) as pool:
        patching = pool.submit(keep_patching)
        try:
            yield
        finally:
            is_wanted = False
        patching.result()


def check_copy(token, source_id, model_id, steps):
    # Other patches, each of which commits first, mustn't keep a copy from finishing.
    with stream_of_patches(token):
        began = time.time()
        body = {"model_id": model_id, "name": "copy", "from_batch": source_id}
        added = call(0, "POST", "/batches", token, body, 201)
        print(f"the copy took {time.time() - began:.2f} s")

    shown = call(1, "GET", f"/batches/{added['id']}/sequence", token)
    assert (added["revision"], shown["revision"]) == (PATCH_COUNT, PATCH_COUNT)
    assert shown["steps"] == steps


def try_base(token, name, base):
    print(f"{name}:")
    line = set_up(token, name, **base)
    steps = fill(token, line.batch_id, base["steps"])
    check_fetches(line.key, steps)
    check_copy(token, line.batch_id, line.model_id, steps)

    revised_id = add_model(token, f"{name}, revised", **{**base, "steps": revised(base["steps"])})
    check_copy(token, line.batch_id, revised_id, revised(steps))


with two_servers() as session:
    try_base(session, "largest", largest_base())
    try_base(session, "largest with pages", largest_base_with_pages())
