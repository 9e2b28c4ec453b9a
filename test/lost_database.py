#!/usr/bin/env python3
"""Cuts server 1 off from the database, and then lets it through again."""
import time

from harness import TIMING, WAKE_UP, Link, call, send, set_up, two_servers


def await_health(status):
    deadline = time.time() + 10
    while send(1, "GET", "/healthz")[0] != status and time.time() < deadline:
        time.sleep(0.1)
    assert time.time() < deadline, f"/healthz didn't give {status} within 10 s"


link = Link()
with two_servers(DATABASE_URL=link.url) as session:
    key = set_up(session, "TFT-240", WAKE_UP, TIMING).key
    with link.cut():
        await_health(503)
        call(0, "GET", "/healthz")

    await_health(200)
    assert call(1, "GET", "/station/sequence", key)["steps"] == WAKE_UP
