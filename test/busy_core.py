#!/usr/bin/env python3
"""Sends one core of the built server several seconds of work at once, and checks every answer.

Server 0 fills the batches. Server 1 has one core, and nothing in its cache.
"""
import os
import random
import subprocess
import threading
import time
from concurrent.futures import ThreadPoolExecutor

from harness import TIMING, WAKE_UP, call, command, patches_path, pause, set_up, two_servers

BATCH_COUNT = 8
SECONDS_OF_WORK = 8  # in each burst, however fast this machine and this build are


class Batch:
    """A batch that's slow to merge, since each edit searches to the end of 2,000 long names."""

    def __init__(self, token, name, patch_count):
        self.token, self.revision = token, patch_count
        self.steps = WAKE_UP + [command(f"{n:0100}", 0xB0) for n in range(1997)]
        self.line = set_up(token, name, self.steps, TIMING)
        self.patches = patches_path(self.line.batch_id)
        last, other = self.steps[-1], command(f"{2000:0100}", 0xB0)
        there_and_back = [
            {"op": "replace", "target": last["name"], "step": other},
            {"op": "replace", "target": other["name"], "step": last},
        ]
        call(0, "POST", self.patches, token, {"edits": there_and_back * 110}, 201)

        # Posting each repeat of that patch would replay all of the earlier ones.
        repeat = f"""
            insert into patch (batch_id, revision, edits, note, author)
            select batch_id, n, edits, note, author from patch, generate_series(2, {patch_count}) n
            where batch_id = {self.line.batch_id}"""
        subprocess.run(["psql", "-qc", repeat, os.environ["DATABASE_URL"]], check=True)

    def fetch(self):
        assert call(1, "GET", "/station/sequence", self.line.key)["steps"] == self.steps

    def patch(self):
        self.revision += 1
        self.steps[-2] = command(self.steps[-2]["name"], 0xB0, [self.revision])
        edit = {"op": "replace", "target": self.steps[-2]["name"], "step": self.steps[-2]}
        added = call(1, "POST", self.patches, self.token, {"edits": [edit]}, 201)
        assert added["revision"] == self.revision

    def refused_patch(self):
        edit = {"op": "remove", "target": "wake_wait"}
        refusal = call(1, "POST", self.patches, self.token, {"edits": [edit]}, 422)
        assert refusal["error"] == "delay_missing"

    def show(self):
        shown = call(1, "GET", f"/batches/{self.line.batch_id}/sequence", self.token)
        assert (shown["revision"], shown["steps"]) == (self.revision, self.steps)


def seconds_for(work):
    began = time.time()
    work()
    return time.time() - began


def burst(batches, requests):
    """Sends each batch its request, all at once."""
    print("sending", [request.__name__ for request in requests], flush=True)
    with ThreadPoolExecutor(len(batches)) as pool:
        list(pool.map(lambda batch, request: request(batch), batches, requests))


with two_servers(STET_CORES="1") as session:
    per_patch = seconds_for(Batch(session, "sample", 20).fetch) / 20
    patch_count = max(1, min(90, round(SECONDS_OF_WORK / BATCH_COUNT / per_patch)))
    batches = [Batch(session, f"batch {n}", patch_count) for n in range(BATCH_COUNT)]

    # Every kind of request that merges a batch, in a drawn order.
    mixed = [Batch.patch, Batch.refused_patch, Batch.fetch, Batch.show] * (BATCH_COUNT // 4)
    burst(batches, random.sample(mixed, BATCH_COUNT))
    burst(batches, [Batch.patch] * BATCH_COUNT)
    burst(batches, [Batch.fetch] * BATCH_COUNT)

    # A burst only sometimes keeps one transaction from its core for long. This always does.
    threading.Timer(per_patch * patch_count / 2, pause, [1, 4]).start()
    batches[0].patch()
