#!/usr/bin/env python3
"""Runs the largest paper through the built server, and reads its result after a restart.

It then runs it as a formal vote with a reminder, and as one that only the tiebreak decides, through
a real mail relay.
"""
import contextlib
import datetime
import json
import os
import re
import socketserver
import subprocess
import tempfile
import threading
import time
import urllib.error
import urllib.request
import uuid
from email import message_from_bytes, policy

URL = os.environ["URL"].rstrip("/")
LOGIN = {"email": "chair@example.com", "password": "a-long-test-password"}
OPTION_COUNT = 30

browser = urllib.request.build_opener(urllib.request.ProxyHandler({}), urllib.request.HTTPCookieProcessor())


def call(export, **arguments):
    headers = {"Content-Type": "application/json", "Origin": URL, "Idempotency-Key": str(uuid.uuid4())}
    request = urllib.request.Request(f"{URL}/_calls/{export}", json.dumps(arguments).encode(), headers)
    try:
        return json.load(browser.open(request, timeout=30))
    except urllib.error.HTTPError as refusal:
        raise SystemExit(f"{export}: {refusal.code} {refusal.read().decode()}")


def wait_until_up():
    for _ in range(300):
        with contextlib.suppress(OSError):
            return browser.open(f"{URL}/healthz", timeout=5).close()
        time.sleep(0.1)
    raise SystemExit("The server didn't start.")


def mailed_code(log, email):
    for _ in range(300):
        with open(log.name) as lines:
            if found := re.search(re.escape(email) + r".*?/reset#(\w+)", lines.read(), re.DOTALL):
                return found[1]
        time.sleep(0.1)
    raise SystemExit(f"No link was mailed to {email}.")


@contextlib.contextmanager
def server(data, log, smtp="log"):
    settings = {"DATA": data, "SMTP": smtp, "ADMIN_EMAIL": LOGIN["email"], "ADMIN_PASSWORD": LOGIN["password"]}
    settings |= {"MAIL_FROM": "app@example.com", "SITE_URL": URL}
    process = subprocess.Popen([os.environ["PROGRAM"]], env=os.environ | settings, stderr=log)
    try:
        wait_until_up()
        yield
    finally:
        process.kill()
        process.wait()


class Relay(socketserver.StreamRequestHandler):
    """Takes every mail, but keeps one reader's waiting before its text is sent, which a scene's relay can't do."""

    mails = []
    held_for = b"<cy@"
    is_holding, may_go_on = threading.Event(), threading.Event()

    def handle(self):
        with contextlib.suppress(ConnectionError):  # The server may hang up without reading the last reply.
            self.converse()

    def converse(self):
        self.wfile.write(b"220 ready\r\n")
        for command in self.rfile:
            if self.held_for in command:
                self.is_holding.set()
                self.may_go_on.wait(30)
            if command == b"DATA\r\n" and not self.take_mail():
                return
            self.wfile.write(b"250 ok\r\n")

    def take_mail(self):
        self.wfile.write(b"354 go on\r\n")
        text = b""
        for line in self.rfile:
            if line == b".\r\n":
                self.mails.append(message_from_bytes(text, policy=policy.default))
                return True
            text += line.removeprefix(b".")
        return False


@contextlib.contextmanager
def relay():
    with socketserver.ThreadingTCPServer(("127.0.0.1", 0), Relay) as listener:
        threading.Thread(target=listener.serve_forever, daemon=True).start()
        yield f"127.0.0.1:{listener.server_address[1]}"
        listener.shutdown()


def wait_for_mails(count):
    for _ in range(600):
        if len(Relay.mails) >= count:
            return
        time.sleep(0.1)
    raise SystemExit(f"Only {len(Relay.mails)} of {count} mails came.")


def vote(voters, poll_id, places):
    for email in voters:
        call("account/sign_in", email=email, password=LOGIN["password"])
        own_vote = call("voting/mine", poll_id=poll_id)
        call("voting/cast", poll_id=poll_id, replacing=own_vote, places=places)


def vote_in_reverse(voters, poll_id):
    vote(voters, poll_id, list(range(OPTION_COUNT, 0, -1)))


def open_formal_vote():
    formal = paper | {"quorum": {"percent": 75}}
    vote_id = call("drafts/add", paper=formal)
    tomorrow = datetime.datetime.now(datetime.timezone.utc) + datetime.timedelta(days=1)
    call("chairing/open", seen={"id": vote_id, "paper": formal}, closes_at=tomorrow.isoformat())
    return vote_id


# Every text is as long as it may be, in characters of four bytes.
paper = {
    "question": "🍕" * 140,
    "details": "🍕" * 2000,
    "options": [{"id": i, "name": f"{i:02}" + "🍕" * 58, "note": "🍕" * 140} for i in range(OPTION_COUNT)],
    "tiebreak_method": "by_lot",
}

with tempfile.TemporaryDirectory() as data, tempfile.NamedTemporaryFile() as log:
    with server(data, log):
        call("account/sign_in", **LOGIN)
        poll_id = call("drafts/add", paper=paper)
        call("chairing/open", seen={"id": poll_id, "paper": paper}, closes_at=None)
        invitees = ["ann@example.com", "bo@example.com"]
        for email in invitees:
            call("people/invite", as_of=call("people/list")["revision"], name="A voter", email=email, role="member")
            call("reset/set_password", code=mailed_code(log, email), password=LOGIN["password"])
        call("people/invite", as_of=call("people/list")["revision"], name="Cy", email="cy@example.com", role="member")
        mailed_code(log, "cy@example.com")
        voters = invitees + [LOGIN["email"]]
        vote_in_reverse(voters, poll_id)
        call("chairing/close", id=poll_id, may_end_undecided=False)

    with server(data, log):
        poll = call("polls/one", id=poll_id)

    with relay() as smtp, server(data, log, smtp):
        # Cy is disabled while their notice is on its way, so it mustn't arrive.
        open_formal_vote()
        assert Relay.is_holding.wait(30)
        roster = call("people/list")
        call("people/set_disabled", as_of=roster["revision"], id=roster["people"][-1]["id"], is_disabled=True)
        Relay.may_go_on.set()

        vote_id = open_formal_vote()
        wait_for_mails(6)

        # Bo votes while his reminder is on its way, so only Ann's may arrive.
        vote_in_reverse([LOGIN["email"]], vote_id)
        Relay.held_for = b"<bo@"
        Relay.is_holding.clear()
        Relay.may_go_on.clear()
        call("reminders/send", id=vote_id)
        assert Relay.is_holding.wait(30)
        vote_in_reverse(["bo@example.com"], vote_id)
        Relay.may_go_on.set()
        wait_for_mails(7)

        vote_in_reverse(voters, vote_id)
        reminder = call("polls/one", id=vote_id)["reminder"]
        call("chairing/close", id=vote_id, may_end_undecided=False)
        wait_for_mails(10)

        drawn_id = open_formal_vote()
        wait_for_mails(13)
        vote(voters, drawn_id, [1] * OPTION_COUNT)
        call("chairing/close", id=drawn_id, may_end_undecided=False)
        wait_for_mails(16)
        lot = call("polls/one", id=drawn_id)["tiebreak"]
        listed = call("polls/overview")["closed"]

assert poll["paper"] == paper
assert poll["result"]["outcome"]["order"] == list(reversed(range(OPTION_COUNT)))
assert len(poll["result"]["outcome"]["steps"]) == 435

assert sorted(mail["to"] for mail in Relay.mails) == sorted(voters * 5 + ["ann@example.com"])
assert Relay.mails[6]["subject"] == f"Reminder to vote: {paper['question']}"
assert reminder["reached"] == {"fewest": 2, "most": 2}
final_order = [f"{place}. {option['name']}" for place, option in enumerate(reversed(paper["options"]), 1)]
for record in Relay.mails[7:10]:
    assert record["subject"] == f"Record of a formal vote: {paper['question']}"
    assert [line for line in record.get_content().splitlines() if line[:1].isdigit()] == final_order
    assert "tiebreak" not in record.get_content()

assert [entry.get("tiebreak_effect") for entry in listed] == ["chose_winner", None, None]
for record in Relay.mails[13:]:
    lines = record.get_content().splitlines()
    assert "The tiebreak chose the winner." in lines
    assert [line[2:] for line in lines if line.startswith("- ")] == [paper["options"][i]["name"] for i in lot]
