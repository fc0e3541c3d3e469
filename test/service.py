"""Starts the built program for a script, and calls it."""
import contextlib
import http.client
import json
import os
import secrets
import subprocess
import time
from collections import namedtuple
from decimal import Decimal

ADMIN = secrets.token_hex(16)
PORT = int(os.environ["PORT"])
Person = namedtuple("Person", "id token")


@contextlib.contextmanager
def running(port=PORT):
    env = dict(os.environ, ADMIN_TOKEN=ADMIN, PORT=str(port))
    server = subprocess.Popen([os.environ["PROGRAM"]], env=env)
    try:
        deadline = time.monotonic() + 60
        while True:
            try:
                send(ADMIN, "GET", "/healthz", None, port)
                break
            except ConnectionError:
                assert server.poll() is None and time.monotonic() < deadline, "it didn't start"
                time.sleep(0.1)
        yield server
    finally:
        server.terminate()
        server.wait()


def send(token, method, path, body, port):
    headers = {"authorization": f"Bearer {token}", "content-type": "application/json"}
    with contextlib.closing(http.client.HTTPConnection("127.0.0.1", port, timeout=60)) as connection:
        connection.request(method, path, body and json.dumps(body, default=float), headers)
        reply = connection.getresponse()
        return reply, reply.read()


def call(token, method, path, body=None, port=PORT, expect=(200, 201, 204)):
    reply, text = send(token, method, path, body, port)
    assert reply.status in expect, (method, path, reply.status, text)
    return json.loads(text, parse_float=Decimal) if text else None


def all_pages(token, path):
    page = call(token, "GET", path)
    items = page["items"]
    while "next" in page:
        page = call(token, "GET", f"{path}?after={page['next']}")
        items += page["items"]
    return items


def add_person(name, role):
    id = call(ADMIN, "POST", "/accounts", {"name": name, "role": role})["id"]
    return Person(id, call(ADMIN, "POST", f"/accounts/{id}/token")["token"])
