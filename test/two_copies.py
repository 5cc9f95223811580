#!/usr/bin/env python3
"""Replaces a token through one copy of the built server, while it's being used on another."""
import http.client
import json
import os
import subprocess
import time
from concurrent.futures import ThreadPoolExecutor

TOKEN = "the admin's token for this script"
ONE, OTHER = int(os.environ["PORT"]), int(os.environ["PORT"]) + 1


def call(port, method, path, token, body=b"{}", before_last_byte=lambda: None):
    connection = http.client.HTTPConnection("127.0.0.1", port, timeout=60)
    headers = {"authorization": f"Bearer {token}", "content-length": len(body)}
    connection.request(method, path, body[:-1], headers)
    before_last_byte()
    connection.send(body[-1:])
    reply = connection.getresponse()
    return reply.status, reply.read()


def works(token):
    return call(ONE, "GET", "/units", token, b"")[0] == 200


def replace():
    status, body = call(OTHER, "POST", "/accounts/2/token", TOKEN)
    assert status == 201, (status, body)
    return json.loads(body)["token"]


def replace_after(seconds):
    time.sleep(seconds)
    return replace()


def keep_renewing(token):
    """Returns the last token that it got."""
    for _ in range(2_000):
        status, body = call(ONE, "POST", "/accounts/2/token", token)
        if status == 401:
            return token
        assert status == 201, (status, body)
        token = json.loads(body)["token"]
    raise AssertionError("the client kept the account")


def check_held_request():
    eve = b'{"name": "Eve", "role": "admin"}'
    assert call(ONE, "POST", "/accounts", replace(), eve, lambda: replace_after(0.3))[0] == 401
    assert call(ONE, "POST", "/accounts", TOKEN, eve)[0] == 201


def check_renewing_client():
    with ThreadPoolExecutor(1) as pool:
        for attempt in range(50):
            last = pool.submit(keep_renewing, replace())
            given = replace_after(attempt / 1_000)
            assert not works(last.result()) and works(given)


def wait_until_serving(port):
    for _ in range(600):
        try:
            return call(port, "GET", "/healthz", TOKEN, b"")
        except OSError:
            time.sleep(0.1)
    raise TimeoutError("the server didn't start")


settings = [{**os.environ, "ADMIN_TOKEN": TOKEN, "PORT": str(port)} for port in (ONE, OTHER)]
servers = [subprocess.Popen([os.environ["PROGRAM"]], env=env) for env in settings]
try:
    for port in (ONE, OTHER):
        wait_until_serving(port)
    assert call(ONE, "POST", "/accounts", TOKEN, b'{"name": "Ann", "role": "admin"}')[0] == 201
    check_held_request()
    check_renewing_client()
finally:
    for server in servers:
        server.terminate()
        server.wait()
