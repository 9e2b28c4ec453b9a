#!/usr/bin/env python3
"""Freezes server 1 during a patch. On server 0, a patch that waits for it holds up nothing else."""
import contextlib
import signal
import threading
import time
from concurrent.futures import ThreadPoolExecutor

from harness import PASSWORD, TIMING, WAKE_UP, Link, call, command, servers, set_up, two_servers

EDITS = [{"op": "insert_before", "target": "sleep_out", "step": command("vcom", 83)}]
FREEZING_NOTE = "freeze as this is saved"
is_frozen = threading.Event()
pool = ThreadPoolExecutor(32)


def freeze_at_note(data):
    if FREEZING_NOTE.encode() in data and not is_frozen.is_set():
        servers[1].send_signal(signal.SIGSTOP)
        is_frozen.set()


@contextlib.contextmanager
def frozen_patch(token, patches):
    """Keeps server 1 frozen with a patch half saved. That patch has to get through afterward."""
    is_frozen.clear()
    body = {"edits": EDITS, "note": FREEZING_NOTE}
    posted = pool.submit(call, 1, "POST", patches, token, body, 201)
    try:
        assert is_frozen.wait(20)
        yield
    finally:
        servers[1].send_signal(signal.SIGCONT)
    posted.result()


def promptly(*request, copies=1):
    """Sends server 0 these copies of a request at once. They all have to be answered within 2 s."""
    list(pool.map(lambda _: call(0, *request), range(copies), timeout=2))


def add_engineer(admin, name):
    credentials = {"name": name, "password": PASSWORD}
    call(0, "POST", "/engineers", admin, credentials, 201)
    return call(0, "POST", "/login", body=credentials)


def ending_request(ending, admin, engineer):
    change = {"old_password": PASSWORD, "password": "a newer secret"}
    return {
        "disabling": ("DELETE", f"/engineers/{engineer['id']}", admin, None, 204),
        "logout": ("POST", "/logout", engineer["token"], None, 204),
        "new password": ("POST", "/password", engineer["token"], change, 200),
    }[ending]


def end_the_waiting_session(admin, key, ending, least_seconds=0):
    print(f"the waiting patch's session ends with: {ending}", flush=True)
    first, _ = set_up(admin, str(ending), WAKE_UP, TIMING)
    model = call(0, "GET", "/models", admin)["items"][-1]["id"]
    batch = call(0, "POST", "/batches", admin, {"model_id": model, "name": "new"}, 201)["id"]
    station = call(0, "GET", "/stations", admin)["items"][-1]["id"]
    engineer = add_engineer(admin, str(ending))
    token = engineer["token"]

    with frozen_patch(admin, first):
        thaw_at = time.time() + least_seconds
        patch = ("POST", f"/batches/{batch}/patches", token, {"edits": EDITS})
        waiting = pool.submit(call, 0, *patch, 401 if ending else 201)
        time.sleep(1)
        assert not waiting.done(), waiting.result()
        if ending:
            promptly(*ending_request(ending, admin, engineer))
        move = ("PUT", f"/stations/{station}/batch", token, {"batch_id": batch})
        promptly(*move, 401 if ending else 204, copies=20)
        promptly("GET", "/station/sequence", key)
        promptly("GET", "/healthz")
        time.sleep(max(0, thaw_at - time.time()))

    waiting.result()
    assert call(0, "GET", f"/batches/{batch}/sequence", admin)["revision"] == (0 if ending else 1)


with two_servers(DATABASE_URL=Link(freeze_at_note).url) as session:
    _, other_key = set_up(session, "another model", WAKE_UP, TIMING)
    for how in ("disabling", "logout", "new password"):
        end_the_waiting_session(session, other_key, how)
    end_the_waiting_session(session, other_key, None, least_seconds=15)
