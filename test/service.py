"""Starts two copies of the built server on one database, and calls them."""
import contextlib
import json
import os
import random
import subprocess
import time
import urllib.error
import urllib.request

ADMIN = "the-admin-token-for-this-script"
PORTS = [int(os.environ["PORT"]), int(os.environ["PORT"]) + 1]
INCOMPLETE = {"title": "t", "product": "p", "description": "d"}
COMPLETE = {**INCOMPLETE, "impact": "i"}


def call(token, method, path, body=None, expected=(200, 201), port=None):
    request = urllib.request.Request(
        f"http://127.0.0.1:{port or random.choice(PORTS)}{path}",
        method=method,
        data=None if body is None else json.dumps(body).encode(),
        headers={"Authorization": f"Bearer {token}", "Content-Type": "application/json"},
    )
    try:
        reply = urllib.request.urlopen(request, timeout=60)
    except urllib.error.HTTPError as refusal:
        reply = refusal
    text = reply.read()
    assert reply.status in expected, (method, path, reply.status, text[:300])
    return json.loads(text)


def wait_until_serving(port):
    for _ in range(600):
        try:
            return call(ADMIN, "GET", "/accounts", port=port)
        except urllib.error.URLError:
            time.sleep(0.1)
    raise TimeoutError(f"nothing is serving on port {port}")


def add_account(name, role):
    return call(ADMIN, "POST", "/accounts", {"name": name, "role": role})


def add_reporter(name):
    return add_account(name, "reporter")["token"]


def submit(token, report=COMPLETE):
    return call(token, "POST", "/reports", report)["id"]


def add_product(name):
    return call(ADMIN, "POST", "/products", {"name": name})["id"]


def add_finding():
    return call(ADMIN, "POST", "/findings", {"summary": "Made up"})["id"]


@contextlib.contextmanager
def serving():
    servers = [
        subprocess.Popen([os.environ["PROGRAM"]], env={**os.environ, "PORT": str(port), "ADMIN_TOKEN": ADMIN})
        for port in PORTS
    ]
    try:
        for port in PORTS:
            wait_until_serving(port)
        yield
    finally:
        for server in servers:
            server.terminate()
        for server in servers:
            server.wait()
