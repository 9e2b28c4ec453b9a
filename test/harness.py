"""What the scripts share: copies of the built server on one database, and calls to them."""
import contextlib
import dataclasses
import json
import os
import signal
import socket
import subprocess
import threading
import time
import urllib.error
import urllib.parse
import urllib.request

PORTS = [int(os.environ["PORT"]), int(os.environ["PORT"]) + 1]
PASSWORD = "the admin's password"
servers = []  # their processes


def send(server, method, path, token=None, body=None, key=None):
    """Returns the reply's status and body. `key` is an Idempotency-Key."""
    request = urllib.request.Request(
        f"http://127.0.0.1:{PORTS[server % 2]}{path}",
        method=method,
        data=None if body is None else json.dumps(body, separators=(",", ":")).encode(),
        headers={"content-type": "application/json"},
    )
    if token:
        request.add_header("authorization", f"Bearer {token}")
    if key:
        request.add_header("idempotency-key", key)
    try:
        reply = urllib.request.urlopen(request, timeout=60)
    except urllib.error.HTTPError as refusal:
        reply = refusal
    text = reply.read()
    is_json = reply.headers.get_content_type() == "application/json"
    return reply.status, json.loads(text) if is_json else text


def call(server, method, path, token=None, body=None, status=200):
    got, reply = send(server, method, path, token, body)
    assert got == status, (method, path, got, str(reply)[:300])
    return reply


def wait_until_up(server):
    for _ in range(600):
        try:
            return urllib.request.urlopen(f"http://127.0.0.1:{PORTS[server]}/healthz").read()
        except OSError:
            time.sleep(0.1)
    raise SystemExit("the server didn't start")


@contextlib.contextmanager
def two_servers(admins=("admin", "admin"), **settings):
    """Starts servers 0 and 1, and gives the token of 0's admin. Only server 1 gets `settings`."""
    shared = {**os.environ, "ADMIN_PASSWORD": PASSWORD}
    servers[:] = [
        subprocess.Popen(
            [os.environ["PROGRAM"]], env={**shared, **own, "ADMIN_NAME": admin, "PORT": str(port)}
        )
        for admin, port, own in zip(admins, PORTS, [{}, settings])
    ]
    try:
        wait_until_up(0)
        wait_until_up(1)
        yield call(0, "POST", "/login", body={"name": admins[0], "password": PASSWORD})["token"]
    finally:
        for process in servers:
            process.terminate()
            process.wait()


def freeze(server):
    """Returns once all of its threads have stopped. They can run on briefly after the signal."""
    servers[server].send_signal(signal.SIGSTOP)
    os.waitpid(servers[server].pid, os.WUNTRACED)


def thaw(server):
    servers[server].send_signal(signal.SIGCONT)


def pause(server, seconds):
    freeze(server)
    time.sleep(seconds)
    thaw(server)


class Link:
    """Relays connections to the database, for a server whose DATABASE_URL is `url`."""

    def __init__(self):
        self.on_send = lambda data: None  # It sees what the server sends before the database does.
        self.database = urllib.parse.urlsplit(os.environ["DATABASE_URL"])
        self.listener = socket.create_server(("127.0.0.1", 0))
        user, port = self.database.netloc.rpartition("@")[0], self.listener.getsockname()[1]
        self.url = self.database._replace(netloc=f"{user}@127.0.0.1:{port}").geturl()
        self.is_cut, self.accepted = False, []
        threading.Thread(target=self.serve, daemon=True).start()

    @contextlib.contextmanager
    def cut(self):
        """Ends each connection, and each new one."""
        self.is_cut = True
        hang_up(*self.accepted)
        yield
        self.is_cut = False

    def serve(self):
        while True:
            near, _ = self.listener.accept()
            self.accepted.append(near)
            if self.is_cut:
                hang_up(near)
                continue
            far = socket.create_connection((self.database.hostname, self.database.port))
            for ends in [(near, far, True), (far, near, False)]:
                threading.Thread(target=self.relay, args=ends, daemon=True).start()

    def relay(self, source, sink, is_from_server):
        with contextlib.suppress(OSError):
            sink.setsockopt(socket.IPPROTO_TCP, socket.TCP_NODELAY, 1)
            while data := source.recv(65536):
                if is_from_server:
                    self.on_send(data)
                sink.sendall(data)
        hang_up(source, sink)


def hang_up(*connections):
    for connection in connections:
        with contextlib.suppress(OSError):
            connection.shutdown(socket.SHUT_RDWR)


def command(name, code, data=()):
    return {"type": "command", "name": name, "code": code, "data": list(data)}


WAKE_UP = [
    command("sleep_out", 0x11),
    {"type": "delay", "name": "wake_wait", "ms": 120},
    command("display_on", 0x29),
]
TIMING = [{"after_code": 0x11, "min_ms": 120}]


@dataclasses.dataclass
class Line:
    """A model, a batch of it, and a station that works on that batch."""

    model_id: int
    batch_id: int
    station_id: int
    key: str


def set_up(token, name, steps, timing, **more):
    model_id = add_model(token, name, steps, timing, **more)
    assert call(1, "GET", f"/models/{model_id}", token)["steps"] == steps
    batch_id = add_batch(0, token, model_id, name)
    station = call(0, "POST", "/stations", token, {"name": name, "batch_id": batch_id}, 201)
    key = call(0, "POST", f"/stations/{station['id']}/key", token, {"password": PASSWORD}, 201)
    return Line(model_id, batch_id, station["id"], key["key"])


def add_model(token, name, steps, timing, **more):
    body = {"name": name, "steps": steps, "timing": timing, **more}
    return call(0, "POST", "/models", token, body, 201)["id"]


def add_batch(server, token, model_id, name):
    return call(server, "POST", "/batches", token, {"model_id": model_id, "name": name}, 201)["id"]


def patches_path(batch_id):
    return f"/batches/{batch_id}/patches"
