"""Helpers for the scripts, which run the built program on a real database."""
import json
import os
import subprocess
import time
import urllib.error
import urllib.request
from contextlib import contextmanager
from datetime import date, timedelta

TOKEN = "the-admin-token-for-this-script"
TODAY = date.today()
PORTS = [int(os.environ["PORT"]), int(os.environ["PORT"]) + 1]


def call(method, path, body=None, port=PORTS[0], token=TOKEN):
    request = urllib.request.Request(
        f"http://127.0.0.1:{port}{path}",
        data=None if body is None else json.dumps(body).encode(),
        method=method,
        headers={"Authorization": f"Bearer {token}", "Content-Type": "application/json"},
    )
    try:
        with urllib.request.urlopen(request, timeout=150) as reply:
            return reply.status, json.loads(reply.read() or "null")
    except urllib.error.HTTPError as refusal:
        return refusal.code, refusal.read()


def ok(method, path, body=None):
    began = time.monotonic()
    status, reply = call(method, path, body)
    took = time.monotonic() - began
    if took > 0.2:
        print(f"{method} {path}: {took:.1f} s", flush=True)
    assert status < 300, (method, path, status, reply)
    return reply


def all_pages(path):
    items, after, began = [], "", time.monotonic()
    while after is not None:
        assert time.monotonic() - began < 90, f"{path} is too slow"
        page = ok("GET", f"{path}&after={after}")
        items, after = items + page["items"], page.get("next")
    return items


def wait_for(port):
    for _ in range(300):
        try:
            if call("GET", "/room-types", port=port)[0] == 200:
                return
        except OSError:
            pass
        time.sleep(0.1)
    raise SystemExit("the server didn't start")


def run_sql(statement):
    return subprocess.check_output(["psql", os.environ["DATABASE_URL"], "-qAtc", statement], text=True)


def analyze():
    run_sql("analyze")


def day(offset):
    return str(TODAY + timedelta(offset))


def add_operator(name):
    return f"/operators/{ok('POST', '/operators', {'name': name, 'currency': 'EUR'})['id']}"


def token_for(operator):
    account = {"name": "An agent", "role": "operator", "operator_id": ok("GET", operator)["id"]}
    return ok("POST", f"/accounts/{ok('POST', '/accounts', account)['id']}/token")["token"]


@contextmanager
def open_hotel(ports):
    """Runs a copy of the program on each port, and adds the room types STD and SEA."""
    servers = [
        subprocess.Popen([os.environ["PROGRAM"]], env={**os.environ, "PORT": str(port), "ADMIN_TOKEN": TOKEN})
        for port in ports
    ]
    try:
        for port in ports:
            wait_for(port)
        for rank, code in enumerate(["STD", "SEA"]):
            ok("POST", "/room-types", {"code": code, "name": code, "rank": rank})
        yield
    finally:
        for server in servers:
            server.terminate()
        for server in servers:
            server.wait()
