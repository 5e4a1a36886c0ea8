#!/usr/bin/env python3
"""Runs the largest paper through the built server, and its mail through a real relay.

Each check at the foot of this file prints its name as it starts, and a failure names it again.
"""
import contextlib
import datetime
import json
import os
import pathlib
import re
import socketserver
import subprocess
import tempfile
import threading
import time
import traceback
import urllib.error
import urllib.request
import uuid
from email import message_from_bytes, policy

URL = os.environ["URL"].rstrip("/")
PASSWORD = "a-long-test-password"
CHAIR, ANN, BO, CY = (f"{name}@example.com" for name in ["chair", "ann", "bo", "cy"])
VOTERS = [ANN, BO, CHAIR]  # Cy is invited, and never accepts.

# Every text is as long as it may be, in characters of four bytes.
OPTION_COUNT = 30
PAPER = {
    "question": "🍕" * 140,
    "details": "🍕" * 2000,
    "options": [{"id": i, "name": f"{i:02}" + "🍕" * 58, "note": "🍕" * 140} for i in range(OPTION_COUNT)],
    "tiebreak_method": "by_lot",
}
NAMES = [option["name"] for option in PAPER["options"]]
IN_REVERSE, ALL_TIED = list(range(OPTION_COUNT, 0, -1)), [1] * OPTION_COUNT
NOTICE, REMINDER, RECORD = "Notice of a formal vote", "Reminder to vote", "Record of a formal vote"


def expect(what, found, expected):
    assert found == expected, f"{what}: expected {expected!r}, but found {found!r}"


def wait_for(what, find):
    for _ in range(600):
        if found := find():
            return found
        time.sleep(0.1)
    raise AssertionError(f"gave up waiting for {what}")


# ## The server

browser = urllib.request.build_opener(urllib.request.ProxyHandler({}), urllib.request.HTTPCookieProcessor())


def call(export, **arguments):
    headers = {"Content-Type": "application/json", "Origin": URL, "Idempotency-Key": str(uuid.uuid4())}
    request = urllib.request.Request(f"{URL}/_calls/{export}", json.dumps(arguments).encode(), headers)
    try:
        return json.load(browser.open(request, timeout=30))
    except urllib.error.HTTPError as refusal:
        raise AssertionError(f"{export}: {refusal.code} {refusal.read().decode()}") from None


def is_up():
    with contextlib.suppress(OSError), browser.open(f"{URL}/healthz", timeout=5):
        return True


@contextlib.contextmanager
def server(data, log, smtp="log"):
    settings = {"DATA": data, "SMTP": smtp, "ADMIN_EMAIL": CHAIR, "ADMIN_PASSWORD": PASSWORD}
    settings |= {"MAIL_FROM": "app@example.com", "SITE_URL": URL}
    process = subprocess.Popen([os.environ["PROGRAM"]], env=os.environ | settings, stderr=log)
    try:
        wait_for("the server to start", is_up)
        yield
    finally:
        process.kill()
        process.wait()


def sign_in(email):
    call("account/sign_in", email=email, password=PASSWORD)


def invite(email, log):
    """Returns the code in their link, which `SMTP=log` prints."""
    call("people/invite", as_of=call("people/list")["revision"], name="A voter", email=email, role="member")
    link = re.compile(re.escape(email) + r".*?/reset#(\w+)", re.DOTALL)
    return wait_for(f"a link for {email}", lambda: link.search(pathlib.Path(log.name).read_text()))[1]


def disable(email):
    roster = call("people/list")
    (person,) = [person for person in roster["people"] if person["email"] == email]
    call("people/set_disabled", as_of=roster["revision"], id=person["id"], is_disabled=True)


def open_poll(paper, closes_at=None):
    poll_id = call("drafts/add", paper=paper)
    call("chairing/open", seen={"id": poll_id, "paper": paper}, closes_at=closes_at)
    return poll_id


def open_formal_vote():
    tomorrow = datetime.datetime.now(datetime.timezone.utc) + datetime.timedelta(days=1)
    return open_poll(PAPER | {"quorum": {"percent": 75}}, tomorrow.isoformat())


def vote(voters, poll_id, places):
    """This leaves the chair signed in."""
    for email in voters:
        sign_in(email)
        call("voting/cast", poll_id=poll_id, replacing=call("voting/mine", poll_id=poll_id), places=places)
    if voters[-1] != CHAIR:
        sign_in(CHAIR)


def close(poll_id):
    call("chairing/close", id=poll_id, may_end_undecided=False)


def listed_effect(poll_id):
    (entry,) = [entry for entry in call("polls/overview")["closed"] if entry["id"] == poll_id]
    return entry.get("tiebreak_effect")


# ## The relay


class Conversation(socketserver.StreamRequestHandler):
    def handle(self):
        self.hold = None
        with contextlib.suppress(ConnectionError):  # The server may hang up without reading the last reply.
            self.converse()
        if self.hold:
            self.hold.has_ended.set()

    def converse(self):
        self.wfile.write(b"220 ready\r\n")
        for command in self.rfile:
            if (hold := self.server.hold) and f"<{hold.reader}>".encode() in command:
                self.hold = hold
                hold.has_begun.set()
                hold.may_go_on.wait(30)
            if command == b"DATA\r\n" and not self.take_mail():
                return
            self.wfile.write(b"250 ok\r\n")

    def take_mail(self):
        self.wfile.write(b"354 go on\r\n")
        text = b""
        for line in self.rfile:
            if line == b".\r\n":
                self.server.mails.append(message_from_bytes(text, policy=policy.default))
                return True
            text += line.removeprefix(b".")
        return False


class Hold:
    """Keeps one reader's mail waiting before its text is sent, which a scene's relay can't do."""

    def __init__(self, reader):
        self.reader = reader
        self.has_begun, self.may_go_on, self.has_ended = (threading.Event() for _ in range(3))

    def meanwhile(self, act):
        assert self.has_begun.wait(30), f"no mail was tried for {self.reader}"
        act()
        self.may_go_on.set()
        assert self.has_ended.wait(30), f"the try for {self.reader} never ended"


class Relay(socketserver.ThreadingTCPServer):
    """Takes every mail, and keeps it until a check collects it."""

    def __init__(self):
        super().__init__(("127.0.0.1", 0), Conversation)
        self.address = f"127.0.0.1:{self.server_address[1]}"
        self.mails, self.hold = [], None

    def hold_mail_for(self, reader):
        self.hold = Hold(reader)
        return self.hold

    def collect(self, heading, vote_id, readers):
        """Checks that just these people got that mail about that vote, and returns their texts."""

        def matching():
            about_vote = [mail for mail in list(self.mails) if f"/polls/{vote_id}" in mail.get_content()]
            return [mail for mail in about_vote if mail["subject"] == f"{heading}: {PAPER['question']}"]

        wait_for(f"'{heading}' to reach {readers}", lambda: len(matching()) >= len(readers))
        found = matching()
        expect(f"readers of '{heading}'", sorted(mail["to"] for mail in found), sorted(readers))
        for mail in found:
            self.mails.remove(mail)
        return [mail.get_content() for mail in found]


@contextlib.contextmanager
def running_relay():
    with Relay() as relay:
        threading.Thread(target=relay.serve_forever, daemon=True).start()
        try:
            yield relay
        finally:
            relay.shutdown()


# ## The checks
# They run in this order, on the same data.


def an_ordinary_poll_is_counted_and_survives_a_restart(data, log):
    with server(data, log):
        sign_in(CHAIR)
        poll_id = open_poll(PAPER)
        for email in [ANN, BO]:
            call("reset/set_password", code=invite(email, log), password=PASSWORD)
        invite(CY, log)
        vote(VOTERS, poll_id, IN_REVERSE)
        close(poll_id)

    with server(data, log):
        poll = call("polls/one", id=poll_id)
        expect("the paper", poll["paper"], PAPER)
        expect("the order", poll["result"]["outcome"]["order"], list(reversed(range(OPTION_COUNT))))
        expect("the number of steps", len(poll["result"]["outcome"]["steps"]), 435)
        expect("the tiebreak's part", listed_effect(poll_id), None)


def a_notice_is_dropped_if_its_reader_is_disabled_on_the_way(relay):
    hold = relay.hold_mail_for(CY)
    vote_id = open_formal_vote()
    hold.meanwhile(lambda: disable(CY))
    relay.collect(NOTICE, vote_id, VOTERS)


def a_reminder_is_dropped_if_its_reader_votes_on_the_way(relay):
    vote_id = open_formal_vote()
    relay.collect(NOTICE, vote_id, VOTERS)
    vote([CHAIR], vote_id, IN_REVERSE)
    hold = relay.hold_mail_for(BO)
    call("reminders/send", id=vote_id)
    hold.meanwhile(lambda: vote([BO], vote_id, IN_REVERSE))
    relay.collect(REMINDER, vote_id, [ANN])
    return vote_id


def a_reminders_figure_stays_as_it_was_sent(vote_id):
    vote(VOTERS, vote_id, IN_REVERSE)
    expect("the figure", call("polls/one", id=vote_id)["reminder"]["reached"], {"fewest": 2, "most": 2})


def a_record_has_the_whole_order(relay, vote_id):
    close(vote_id)
    final_order = [f"{place}. {name}" for place, name in enumerate(reversed(NAMES), 1)]
    for record in relay.collect(RECORD, vote_id, VOTERS):
        expect("the order", [line for line in record.splitlines() if line[:1].isdigit()], final_order)
        assert "tiebreak" not in record, "the record names the tiebreak"
    expect("the tiebreak's part", listed_effect(vote_id), None)


def a_drawn_votes_record_has_the_whole_tiebreak(relay):
    vote_id = open_formal_vote()
    relay.collect(NOTICE, vote_id, VOTERS)
    vote(VOTERS, vote_id, ALL_TIED)
    close(vote_id)
    lot = [NAMES[option] for option in call("polls/one", id=vote_id)["tiebreak"]]
    for record in relay.collect(RECORD, vote_id, VOTERS):
        lines = record.splitlines()
        assert "The tiebreak chose the winner." in lines, "the record doesn't name the tiebreak"
        expect("the tiebreak", [line[2:] for line in lines if line.startswith("- ")], lot)

    effects = [entry.get("tiebreak_effect") for entry in call("polls/overview")["closed"]]
    expect("the tiebreak's part in each result, newest first", effects, ["chose_winner", None, None])


def no_other_mail_went(relay):
    expect("the mail that's left", [(mail["to"], mail["subject"].split(":")[0]) for mail in relay.mails], [])


def run(check, *arguments):
    name = check.__name__.replace("_", " ")
    print(name, flush=True)
    try:
        return check(*arguments)
    except Exception as failure:
        traceback.print_exc()
        raise SystemExit(f"FAILED: {name}: {failure}")


def main():
    with tempfile.TemporaryDirectory() as data, tempfile.NamedTemporaryFile() as log, running_relay() as relay:
        run(an_ordinary_poll_is_counted_and_survives_a_restart, data, log)
        with server(data, log, relay.address):
            run(a_notice_is_dropped_if_its_reader_is_disabled_on_the_way, relay)
            vote_id = run(a_reminder_is_dropped_if_its_reader_votes_on_the_way, relay)
            run(a_reminders_figure_stays_as_it_was_sent, vote_id)
            run(a_record_has_the_whole_order, relay, vote_id)
            run(a_drawn_votes_record_has_the_whole_tiebreak, relay)
        run(no_other_mail_went, relay)


main()
