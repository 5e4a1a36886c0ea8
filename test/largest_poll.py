#!/usr/bin/env python3
"""Runs the largest paper through the built server, and reads its result after a restart."""
import contextlib
import json
import os
import subprocess
import tempfile
import time
import urllib.error
import urllib.request
import uuid

URL = os.environ["URL"].rstrip("/")
LOGIN = {"email": "chair@example.com", "password": "a-long-test-password"}
OPTION_COUNT = 30

browser = urllib.request.build_opener(urllib.request.ProxyHandler({}), urllib.request.HTTPCookieProcessor())


def call(export, **arguments):
    headers = {"Content-Type": "application/json", "Origin": URL, "Idempotency-Key": str(uuid.uuid4())}
    request = urllib.request.Request(f"{URL}/_calls/{export}", json.dumps(arguments).encode(), headers)
    try:
        return json.load(browser.open(request, timeout=30))
    except urllib.error.HTTPError as refusal:
        raise SystemExit(f"{export}: {refusal.code} {refusal.read().decode()}")


def wait_until_up():
    for _ in range(300):
        with contextlib.suppress(OSError):
            return browser.open(f"{URL}/healthz", timeout=5).close()
        time.sleep(0.1)
    raise SystemExit("The server didn't start.")


@contextlib.contextmanager
def server(data):
    settings = {"DATA": data, "ADMIN_EMAIL": LOGIN["email"], "ADMIN_PASSWORD": LOGIN["password"]}
    process = subprocess.Popen([os.environ["PROGRAM"]], env=os.environ | settings)
    try:
        wait_until_up()
        yield
    finally:
        process.kill()
        process.wait()


# Every text is as long as it may be, in characters of four bytes.
paper = {
    "question": "🍕" * 140,
    "details": "🍕" * 2000,
    "options": [{"id": i, "name": f"{i:02}" + "🍕" * 58, "note": "🍕" * 140} for i in range(OPTION_COUNT)],
    "tiebreak_method": "by_lot",
}

with tempfile.TemporaryDirectory() as data:
    with server(data):
        call("account/sign_in", **LOGIN)
        poll_id = call("drafts/add", paper=paper)
        call("chairing/open", seen={"id": poll_id, "paper": paper}, closes_at=None)
        own_vote = call("voting/mine", poll_id=poll_id)
        call("voting/cast", poll_id=poll_id, replacing=own_vote, places=list(range(OPTION_COUNT, 0, -1)))
        call("chairing/close", id=poll_id, was_warned=True)

    with server(data):
        poll = call("polls/one", id=poll_id)

assert poll["paper"] == paper
assert poll["result"]["outcome"]["order"] == list(reversed(range(OPTION_COUNT)))
assert len(poll["result"]["outcome"]["steps"]) == 435
