#!/usr/bin/env python3
"""Starts two copies of the built server at once, each with a new ADMIN_NAME, several times over."""
from harness import PASSWORD, call, two_servers

ROUNDS = 5


def log_in(name):
    return call(0, "POST", "/login", body={"name": name, "password": PASSWORD})


for done in range(ROUNDS):
    names = [f"left{done}", f"right{done}"]
    with two_servers(admins=names):
        earlier, later = sorted(map(log_in, names), key=lambda admin: admin["role"])
        assert (earlier["role"], later["role"]) == (2 * done + 1, 2 * done + 2), (earlier, later)
        call(0, "DELETE", f"/engineers/{later['id']}", earlier["token"], status=403)
        call(1, "DELETE", f"/engineers/{earlier['id']}", later["token"], status=204)
