"""How the scripts start the built server, and call it."""
import json
import os
import subprocess
import time
import urllib.error
import urllib.request
from contextlib import contextmanager

URL = os.environ["URL"].rstrip("/")
ADMIN = {"ADMIN_EMAIL": "admin@example.com", "ADMIN_PASSWORD": "a-long-test-password"}
client = urllib.request.build_opener(urllib.request.HTTPCookieProcessor())


def call(name, **arguments):
    headers = {"Content-Type": "application/json", "Origin": URL}
    request = urllib.request.Request(f"{URL}/_calls/{name}", json.dumps(arguments).encode(), headers)
    with client.open(request, timeout=30) as reply:
        return json.loads(reply.read() or "null")


def refusal(name, **arguments):
    try:
        call(name, **arguments)
    except urllib.error.HTTPError as error:
        assert error.code == 400
        return json.load(error)["message"]
    raise SystemExit(f"{name} was accepted.")


def wait_until_healthy():
    for _ in range(300):
        try:
            return client.open(f"{URL}/healthz", timeout=5).close()
        except OSError:
            time.sleep(0.1)
    raise SystemExit("The server didn't start.")


@contextmanager
def server():
    process = subprocess.Popen([os.environ["PROGRAM"]], env={**os.environ, **ADMIN})
    try:
        wait_until_healthy()
        yield
    finally:
        process.kill()
        process.wait()
