// The server starts on the data that earlier releases saved.
import calls { Seen }
import test_tabs { css }
import server/scenarios { Checkpoint, TestClient, checkpoint, start, wait }
import ./chairing
import ./drafts
import ./main { play_with_files }
import ./polls
import ./helpers/accounts { ask_for_link, choose_password, new_member, signed_in_by_link }
import ./helpers/inbox { mailed_code, mailed_to }
import ./helpers/polling { figure, send_reminder, vote }

with scenarios

fn play_on(folder: [(Str, [u8])], scene: fn()) {
  paths = folder.map(((name, _)) => "data/{name}")
  play_with_files(List.filled_by(folder.size, i => (paths[i][..], folder[i].1)), scene)
}

// A scene doesn't hash passwords as a real build does, so each person has to choose theirs again.
fn returning(name: Str) -> TestClient {
  since = checkpoint()
  ask_for_link(name)
  signed_in_by_link(name, mailed_code(name, since))
}

fn poll_id(member: TestClient, question: Str) -> Text {
  listed = member.send(Server.polls.overview())
  if listed.open.first_where(it => it.question == question) is some(entry) { return entry.id }
  listed.closed.first_where(it => it.question == question)?.id else panic("not listed")
}

// ## From before a poll needed three ballots

// The build of commit a901f07 saved this. It has the chair and the members ann, bo and cy. Each
// poll has the options A, B and C, with the tiebreak in that order:
// - "Open with one" and "Closed with one" have Ann's ballot CAB, and "Closed with none" has none.
// - "Open loop" and "Closed loop" have the ballots ACB, CBA and BAC.
// - "Unopened" is a draft.
const earlier_data = embed "../test/earlier_data/"

test "results that were published with fewer than three ballots stay as they were" with test_tabs {
  play_on(earlier_data, () => {
    ann = returning("ann")
    tab = ann.open_tab("/")
    expect tab.texts(css(".tile:not(.open) > *")).chunks(3).map(tile => tile.join(" | ")) == [
      "Closed with none | Jan 8, 2027 · 0 ballots | No winner",
      "Closed with one | Jan 8, 2027 · 1 ballot | C",
      "Closed loop | Jan 8, 2027 · 3 ballots | B The tiebreak chose the winner.",
    ]
    tab.visit("/polls/{poll_id(ann, "Closed with one")}")
    expect tab.texts(css(".final-order strong")) == ["C", "A", "B"]
    expect tab.is_visible("It was counted. With so few ballots, the totals can give it away.")
    tab.visit("/polls/{poll_id(ann, "Closed with none")}")
    expect tab.is_visible("Nobody voted, so there's no winner.")
  })
}

test "a poll that was already open with one ballot ends undecided" with test_tabs {
  play_on(earlier_data, () => {
    chair = returning("chair")
    id = poll_id(chair, "Open with one")
    tab = chair.open_tab("/polls/{id}")
    for step in ["Close now", "Close anyway"] { tab.click(step) }
    expect tab.is_visible("Undecided") and chair.send(Server.polls.one(id)).result?.outcome is none
  })
}

const old_rule = "the one whose winner is higher is taken first"
const new_rule = "the one whose loser is lower is taken first"

test "a poll that was already open keeps the old rule, and its copy gets the new" with test_tabs {
  play_on(earlier_data, () => {
    chair = returning("chair")
    tab = chair.open_tab("/polls/{poll_id(chair, "Open loop")}")
    for step in ["Close now", "Close and count"] { tab.click(step) }
    expect tab.texts(css(".final-order strong")) == ["B", "A", "C"]
    expect tab.has_text(css(".tiebreak"), old_rule)

    for step in ["Copy to a new draft", "Save and preview", "Open voting", "Open the poll"] {
      tab.click(step)
    }

    for (name, ballot) in [("ann", "A C B"), ("bo", "C B A"), ("cy", "B A C")] {
      vote(returning(name), poll_id(chair, "Open loop"), ballot)
    }

    wait(2s)
    for step in ["Close now", "Close and count"] { tab.click(step) }
    expect tab.texts(css(".final-order strong")) == ["A", "C", "B"]
    expect tab.has_text(css(".tiebreak"), new_rule)
  })
}

test "a published result keeps the old rule, and a saved draft opens with the new" with test_tabs {
  play_on(earlier_data, () => {
    chair = returning("chair")
    tab = chair.open_tab("/polls/{poll_id(chair, "Closed loop")}")
    expect tab.texts(css(".final-order strong")) == ["B", "A", "C"]
    expect tab.has_text(css(".tiebreak"), old_rule)

    tab.visit("/drafts/{chair.send(Server.drafts.list())[0].id}")
    for step in ["Open voting", "Open the poll"] { tab.click(step) }
    expect tab.has_text(css(".tiebreak"), new_rule)
  })
}

test "a poll or a draft that was already saved isn't formal, and sends no mail" {
  play_on(earlier_data, () => {
    (chair, hal) = (returning("chair"), new_member("hal"))
    (draft, since) = (chair.send(Server.drafts.list())[0], checkpoint())
    chair.send(Server.chairing.open(Seen.of(draft), none))
    for id in [draft.id, poll_id(chair, "Open loop")] {
      vote(hal, id, "A")
      chair.send(Server.chairing.close(id, may_end_undecided: true))
      shown = hal.send(Server.polls.one(id))
      expect shown.roll is none and shown.ballots_needed == 3
    }

    wait(1m)
    expect since.outgoing_calls("MAIL").is_empty()
  })
}

// ## From before reminders

// The build of commit 720fb6b saved this. It has a formal vote that closes on Friday, with the
// chair, Ann and Bo on its roll, and Ann's ballot.
const earlier_formal_vote = embed "../test/earlier_formal_vote/"

test "a formal vote that was already open can have a reminder" {
  play_on(earlier_formal_vote, () => {
    chair = returning("chair")
    (id, since) = (poll_id(chair, "Already open"), checkpoint())
    expect figure(chair, id) is none
    send_reminder(chair, id)
    expect mailed_to(since, ["bo", "chair"]).contains("you have no ballot in")
    expect figure(chair, id) == "2 people"
  })
}

// ## From before invitations were saved as unsent

// The build of commit 17826ad saved this. Eve's invitation had gone, and Hal's was waiting for a
// relay that was down. The open poll "Twins" has two options that both read "Ann".
const earlier_outage = embed "../test/earlier_outage/"

test "an invitation that was already waiting goes, and one that had gone isn't renewed" {
  play_on(earlier_outage, () => {
    since = Checkpoint {}  // from before the server started
    wait(2h)
    start([])
    wait(72h)
    expect since.outgoing_calls("MAIL").size == 1
    choose_password(mailed_code("hal", since))
  })
}

test "a poll that opened with twin options still takes ballots, and is counted" {
  play_on(earlier_outage, () => {
    chair = returning("chair")
    id = poll_id(chair, "Twins")
    for voter in [copy chair, new_member("ann"), new_member("bo")] { vote(voter, id, "B") }
    chair.send(Server.chairing.close(id, may_end_undecided: false))
    shown = chair.send(Server.polls.one(id))
    expect shown.paper.options.map(option => option.name) == ["Ann", "Ann\u{200c}"]
    expect shown.result?.outcome?.order == [1, 0]
  })
}
