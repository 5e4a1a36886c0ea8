#!/usr/bin/env python3
"""Runs the largest paper through the built server, and reads its result after a restart."""
import contextlib
import json
import os
import re
import subprocess
import tempfile
import time
import urllib.error
import urllib.request
import uuid

URL = os.environ["URL"].rstrip("/")
LOGIN = {"email": "chair@example.com", "password": "a-long-test-password"}
OPTION_COUNT = 30

browser = urllib.request.build_opener(urllib.request.ProxyHandler({}), urllib.request.HTTPCookieProcessor())


def call(export, **arguments):
    headers = {"Content-Type": "application/json", "Origin": URL, "Idempotency-Key": str(uuid.uuid4())}
    request = urllib.request.Request(f"{URL}/_calls/{export}", json.dumps(arguments).encode(), headers)
    try:
        return json.load(browser.open(request, timeout=30))
    except urllib.error.HTTPError as refusal:
        raise SystemExit(f"{export}: {refusal.code} {refusal.read().decode()}")


def wait_until_up():
    for _ in range(300):
        with contextlib.suppress(OSError):
            return browser.open(f"{URL}/healthz", timeout=5).close()
        time.sleep(0.1)
    raise SystemExit("The server didn't start.")


def mailed_code(log, email):
    for _ in range(300):
        with open(log.name) as lines:
            if found := re.search(re.escape(email) + r".*?/reset#(\w+)", lines.read(), re.DOTALL):
                return found[1]
        time.sleep(0.1)
    raise SystemExit(f"No link was mailed to {email}.")


@contextlib.contextmanager
def server(data, log):
    settings = {"DATA": data, "SMTP": "log", "ADMIN_EMAIL": LOGIN["email"], "ADMIN_PASSWORD": LOGIN["password"]}
    process = subprocess.Popen([os.environ["PROGRAM"]], env=os.environ | settings, stderr=log)
    try:
        wait_until_up()
        yield
    finally:
        process.kill()
        process.wait()


# Every text is as long as it may be, in characters of four bytes.
paper = {
    "question": "🍕" * 140,
    "details": "🍕" * 2000,
    "options": [{"id": i, "name": f"{i:02}" + "🍕" * 58, "note": "🍕" * 140} for i in range(OPTION_COUNT)],
    "tiebreak_method": "by_lot",
}

with tempfile.TemporaryDirectory() as data, tempfile.NamedTemporaryFile() as log:
    with server(data, log):
        call("account/sign_in", **LOGIN)
        poll_id = call("drafts/add", paper=paper)
        call("chairing/open", seen={"id": poll_id, "paper": paper}, closes_at=None)
        invitees = ["ann@example.com", "bo@example.com"]
        for email in invitees:
            call("people/invite", as_of=call("people/list")["revision"], name="A voter", email=email, role="member")
            call("reset/set_password", code=mailed_code(log, email), password=LOGIN["password"])
        for email in invitees + [LOGIN["email"]]:
            call("account/sign_in", email=email, password=LOGIN["password"])
            own_vote = call("voting/mine", poll_id=poll_id)
            call("voting/cast", poll_id=poll_id, replacing=own_vote, places=list(range(OPTION_COUNT, 0, -1)))
        call("chairing/close", id=poll_id, may_end_undecided=False)

    with server(data, log):
        poll = call("polls/one", id=poll_id)

assert poll["paper"] == paper
assert poll["result"]["outcome"]["order"] == list(reversed(range(OPTION_COUNT)))
assert len(poll["result"]["outcome"]["steps"]) == 435
