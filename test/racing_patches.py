#!/usr/bin/env python3
"""Posts many patches to one batch at once, through two copies of the built server."""
from concurrent.futures import ThreadPoolExecutor

from harness import TIMING, WAKE_UP, call, command, patches_path, set_up, two_servers


def race(token):
    line = set_up(token, "raced", WAKE_UP, TIMING)
    patches = patches_path(line.batch_id)

    def post(n):
        edit = {"op": "insert_before", "target": "sleep_out", "step": command(f"write {n}", 0xB0)}
        revision = call(n, "POST", patches, token, {"edits": [edit]}, 201)["revision"]

        # The other server's cache has to give way at once.
        seen = call(n + 1, "GET", "/station/sequence", line.key)
        assert seen["revision"] >= revision and seen["steps"][revision - 1] == edit["step"], seen
        return revision, edit["step"]

    with ThreadPoolExecutor(24) as pool:
        accepted = dict(pool.map(post, range(96)))
    expected = [accepted[revision] for revision in range(1, 97)] + WAKE_UP
    for server in (0, 1):
        assert call(server, "GET", "/station/sequence", line.key)["steps"] == expected


with two_servers() as session:
    race(session)
