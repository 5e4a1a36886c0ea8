// Writes and runs polls, and votes in them, by the calls that the page would make.
import calls { ExportCall, Seen }
import server/scenarios { TestClient }
import ../../share/paper { Paper, paper_of }
import ../../share/ranking { Ranking, ranking_of }
import ../../share/turnout { Quorum }
import ../chairing
import ../drafts { ShownDraft }
import ../polls
import ../reminders
import ../voting { OwnVote }
import ./accounts { new_member, signed_in }

// ## Papers

// The options begin with A to D, which is how the tests' ballots name them.
pub fn outing() -> Paper {
  Paper {
    ..paper_of("Where to?", ["Abbey", "Beach", "Caves", "Docks"]),
    tiebreak_method: :as_listed,
  }
}

pub fn a_b_or_c() -> Paper {
  Paper { ..paper_of("Which?", ["A", "B", "C"]), tiebreak_method: :as_listed }
}

pub fn formal(quorum: Quorum = :percent(60)) -> Paper { Paper { ..a_b_or_c(), quorum } }

// ## Running a poll

pub fn add_draft(chair: TestClient, asking: Paper) -> ShownDraft {
  chair.send(Server.drafts.one(chair.send(Server.drafts.add(asking))))
}

// Returns the poll's id.
pub fn open_poll(chair: TestClient, asking: Paper, closes_at: Moment? = none) -> Text {
  draft = add_draft(chair, asking)
  chair.send(Server.chairing.open(Seen.of(draft), closes_at))
  draft.id
}

// Returns the id of a poll that has been counted with these ballots.
pub fn counted_poll(asking: Paper, ballots: [Str]) -> Text {
  chair = signed_in("chair")
  id = open_poll(chair, asking)
  add_voters(id, ballots)
  chair.send(Server.chairing.close(id, may_end_undecided: false))
  id
}

// The call that replaces the closing time that the poll has now.
pub fn rescheduling(chair: TestClient, id: Str, closes_at: Moment?) -> ExportCall<()> {
  shown = chair.send(Server.polls.one(id))
  Server.chairing.set_closing_time(id, Seen.of(shown.revision), closes_at)
}

pub fn send_reminder(chair: TestClient, id: Str) { chair.send(Server.reminders.send(id)) }

// How many people the latest reminder reached, if the viewer is told.
pub fn figure(viewer: TestClient, id: Str) -> Text? {
  viewer.send(Server.polls.one(id)).reminder?.reached.in_words()
}

// It's empty unless the poll has been counted.
pub fn order_for(member: TestClient, id: Str) -> List<Size> {
  member.send(Server.polls.one(id)).result?.outcome?.order else []
}

// ## Voting

pub const no_vote_yet = OwnVote { ballot: none, revision: 0 }

fn places_in(member: TestClient, id: Str, ballot: Str) -> Ranking {
  ranking_of(member.send(Server.polls.one(id)).paper.options.size, ballot)
}

// The call that replaces the ballot that the member has now.
pub fn casting(member: TestClient, id: Str, ballot: Str) -> ExportCall<()> {
  replacing = Seen.of(member.send(Server.voting.mine(id)))
  Server.voting.cast(id, replacing, places_in(member, id, ballot))
}

pub fn vote(member: TestClient, id: Str, ballot: Str) { member.send(casting(member, id, ballot)) }

// Each ballot is cast by a new member, from "voter-0" up.
pub fn add_voters(id: Str, ballots: [Str]) {
  for i, ballot in ballots { vote(new_member("voter-{i}"), id, ballot) }
}

// These raise the turnout of a poll of four options, and change none of its totals.
pub fn add_indifferent_voters(id: Str, count: Int) {
  for i in 0..count { vote(new_member("indifferent-{i}"), id, "A=B=C=D") }
}

pub fn withdrawing(member: TestClient, id: Str) -> ExportCall<()> {
  Server.voting.withdraw(id, Seen.of(member.send(Server.voting.mine(id))))
}

pub fn take_back(member: TestClient, id: Str) { member.send(withdrawing(member, id)) }

pub fn has_ballot(member: TestClient, id: Str, ballot: Str) -> Bool {
  member.send(Server.voting.mine(id)).ballot?.ranking == places_in(member, id, ballot)
}
