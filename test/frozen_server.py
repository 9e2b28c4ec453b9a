#!/usr/bin/env python3
"""Freezes server 1 during a patch. On server 0, a patch that waits for it holds up nothing else.

A scene can't show this, since the database's own timeouts don't follow its clock.
"""
import contextlib
import itertools
import os
import subprocess
import threading
import time
from concurrent.futures import ThreadPoolExecutor, wait

from harness import (
    PASSWORD, TIMING, WAKE_UP, Link, add_batch, call, command, freeze, patches_path, send, set_up,
    thaw, two_servers,
)

EDITS = [{"op": "replace", "target": "display_on", "step": command("display_on", 0x29, [0])}]
NOTE = "the frozen server's patch"
ENDINGS = ["disabling", "logout", "new password"]
pool = ThreadPoolExecutor(32)
link = Link()


def promptly(*request, copies=1):
    """Sends server 0 these copies of a request at once. They all have to be answered within 2 s."""
    return list(pool.map(lambda _: call(0, *request), range(copies), timeout=2))[0]


class Trial:
    """A new model with two batches, and a new engineer who patches the second on server 0."""

    def __init__(self, admin, other_key, name):
        print("trying", name, flush=True)
        self.admin, self.other_key = admin, other_key
        self.first = set_up(admin, name, WAKE_UP, TIMING)
        self.batch = add_batch(0, admin, self.first.model_id, "B")
        credentials = {"name": name, "password": PASSWORD}
        self.engineer = call(0, "POST", "/engineers", admin, credentials, 201)["id"]
        self.token = call(0, "POST", "/login", body=credentials)["token"]

    @contextlib.contextmanager
    def frozen_patch(self, is_last_sent):
        """Freezes server 1 once it has sent the database data for which `is_last_sent` is true.

        Gives False if its patch ended first. That patch has to get through either way.
        """
        is_frozen = threading.Event()

        def freeze_if_last(data):
            if not is_frozen.is_set() and is_last_sent(data):
                freeze(1)
                is_frozen.set()

        link.on_send = freeze_if_last
        path, body = patches_path(self.first.batch_id), {"edits": EDITS, "note": NOTE}
        posted = pool.submit(send, 1, "POST", path, self.admin, body, self.engineer)
        try:
            while not (is_frozen.wait(0.01) or posted.done()):
                pass
            yield is_frozen.is_set()
        finally:
            is_frozen.set()
            thaw(1)
        assert posted.result() == (201, {"revision": 1}), posted.result()

    def post(self, key=None):
        path = patches_path(self.batch)
        return pool.submit(send, 0, "POST", path, self.token, {"edits": EDITS}, key)

    def end_session(self, ending):
        change = {"old_password": PASSWORD, "password": "a newer secret"}
        requests = {
            "disabling": ("DELETE", f"/engineers/{self.engineer}", self.admin, None, 204),
            "logout": ("POST", "/logout", self.token, None, 204),
            "new password": ("POST", "/password", self.token, change, 200),
        }
        promptly(*requests[ending])

    def check_the_rest(self, move_status):
        path = f"/stations/{self.first.station_id}/batch"
        promptly("PUT", path, self.token, {"batch_id": self.batch}, move_status, copies=20)
        promptly("GET", "/station/sequence", self.other_key)
        promptly("GET", "/healthz")

    def revision(self):
        return promptly("GET", f"/batches/{self.batch}/sequence", self.admin)["revision"]

    def post_and_end(self, ending):
        """Posts a patch, its retry and another patch, and then ends the session."""
        self.posts = [self.post("a key"), self.post("a key"), self.post()]
        wait(self.posts, timeout=0.7)
        self.end_session(ending)
        self.saved_in_time = self.revision()
        self.check_the_rest(401)

    def check_posts(self):
        """Those that were saved before their session ended got 201, and all the others 401."""
        replies = [posted.result() for posted in self.posts]
        saved = {body["revision"] for status, body in replies if status != 401}
        assert len(saved) == self.saved_in_time == self.revision(), (replies, self.saved_in_time)


def freeze_as_it_saves(admin, other_key, ending, least_seconds=0):
    trial = Trial(admin, other_key, ending or "no ending")
    with trial.frozen_patch(lambda data: NOTE.encode() in data):
        thaw_at = time.time() + least_seconds
        waiting = trial.post()
        time.sleep(1)
        assert not waiting.done(), waiting.result()
        if ending:
            trial.end_session(ending)
        trial.check_the_rest(401 if ending else 204)
        time.sleep(max(0, thaw_at - time.time()))

    outcome = (waiting.result()[0], trial.revision())
    assert outcome == ((401, 0) if ending else (201, 1)), outcome


def retry_while_frozen(admin, other_key):
    """Each of these begins its transaction several times, and the patch is still saved once."""
    trial = Trial(admin, other_key, "retries")
    with trial.frozen_patch(lambda data: NOTE.encode() in data):
        posts = [trial.post("a key") for _ in range(3)]
        time.sleep(1)
    replies = [posted.result() for posted in posts] + [trial.post("a key").result()]
    assert replies == [(201, {"revision": 1})] * 4 and trial.revision() == 1, replies


def freeze_at_each_step(admin, other_key):
    """So the waiting patches meet each set of locks that a patch ever holds."""
    has_waited = False
    for step, ending in enumerate(itertools.cycle(ENDINGS)):
        trial, sent = Trial(admin, other_key, f"{ending} at step {step}"), itertools.count()
        with trial.frozen_patch(lambda _: next(sent) == step) as is_frozen:
            if not is_frozen:
                break
            trial.post_and_end(ending)
        trial.check_posts()
        has_waited |= trial.saved_in_time == 0
    assert has_waited


def lock_by_hand(admin, other_key, table, ending):
    """As a migration might, or someone with psql."""
    trial = Trial(admin, other_key, f"{ending} with {table} locked")
    psql = ["psql", "-qAt", os.environ["DATABASE_URL"]]
    with subprocess.Popen(psql, stdin=subprocess.PIPE, stdout=subprocess.PIPE, text=True) as holder:
        print(f"begin; lock table {table} in share mode; select 1;", file=holder.stdin, flush=True)
        assert holder.stdout.readline() == "1\n"
        trial.post_and_end(ending)
    trial.check_posts()
    assert trial.saved_in_time == 0


with two_servers(DATABASE_URL=link.url) as session:
    station_key = set_up(session, "another model", WAKE_UP, TIMING).key
    freeze_at_each_step(session, station_key)
    for how in ENDINGS:
        freeze_as_it_saves(session, station_key, how)
        lock_by_hand(session, station_key, "st_group", how)
        lock_by_hand(session, station_key, "patch", how)
    retry_while_frozen(session, station_key)
    freeze_as_it_saves(session, station_key, None, least_seconds=15)
