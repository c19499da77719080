#!/usr/bin/env python3
"""Gives the built server over a page of the longest, fullest meetings, kills it, and reads them back."""
import json
import os
import subprocess
import time
import urllib.request
from contextlib import contextmanager

URL = os.environ["URL"].rstrip("/")
ADMIN = {"ADMIN_EMAIL": "admin@example.com", "ADMIN_PASSWORD": "a-long-test-password"}
client = urllib.request.build_opener(urllib.request.HTTPCookieProcessor())


def call(name, **arguments):
    headers = {"Content-Type": "application/json", "Origin": URL}
    request = urllib.request.Request(f"{URL}/_calls/{name}", json.dumps(arguments).encode(), headers)
    with client.open(request, timeout=30) as reply:
        return json.loads(reply.read() or "null")


def wait_until_healthy():
    for _ in range(300):
        try:
            return client.open(f"{URL}/healthz", timeout=5).close()
        except OSError:
            time.sleep(0.1)
    raise SystemExit("The server didn't start.")


@contextmanager
def server():
    process = subprocess.Popen([os.environ["PROGRAM"]], env={**os.environ, **ADMIN})
    try:
        wait_until_healthy()
        yield
    finally:
        process.kill()
        process.wait()


meeting = {"title": "All day", "location": "", "date": "9999-12-31", "start": "00:00", "finish": "23:59"}
topics = [
    {"title": str(number).ljust(100, "会"), "note": "議" * 500, "need": {"minimum": 1, "ideal": 1440}}
    for number in range(100)
]

with server():
    call("account/sign_in", email=ADMIN["ADMIN_EMAIL"], password=ADMIN["ADMIN_PASSWORD"])
    for _ in range(13):
        meeting_id = call("meetings/create", zone="Pacific/Honolulu", details=meeting)
        topic_ids = [call("topics/add", id=meeting_id, details=topic) for topic in topics]
        call("arranging/move", id=meeting_id, topic_id=topic_ids[-1], before=topic_ids[0])

with server():
    first, second = (call("agendas/coming", page=page)["items"] for page in (1, 2))
    assert (len(first), len(second)) == (12, 1)
    for agenda in first + second:
        assert [topic["details"] for topic in agenda["topics"]] == topics[-1:] + topics[:-1]
