// The club that the tests of formal votes share.
import time
import server/scenarios { TestClient, wait }
import ../../share/turnout { Quorum }
import ../polls { ShownPoll }
import ./accounts {
  Step, invitation_code, joined, managing, new_member, signed_in, signed_in_by_link,
}
import ./polling { formal, open_poll, vote }

// A scene starts on the Monday before, just after 09:00 UTC.
pub const friday_noon = time.parse("2027-03-05T12:00:00Z") else panic("that's a time")

pub const the_roll: List<Text> = ["ann", "bo", "chair", "cy", "dee", "eve"]

pub data Club {
  chair: TestClient,
  eves_code: Text,
  ann: TestClient,
  bo: TestClient,
  cy: TestClient,
  dee: TestClient,
}

// Eve is invited and hasn't accepted, Fay is waiting to be let in, and Gus is disabled.
pub fn Club.new() -> Club {
  club = Club {
    chair: signed_in("chair"),
    eves_code: invitation_code("eve"),
    ann: new_member("ann"),
    bo: new_member("bo"),
    cy: new_member("cy"),
    dee: new_member("dee"),
  }

  _ = (joined("fay"), new_member("gus"))
  club.manage("gus", :disable)
  club
}

pub fn Club.manage(self, name: Str, step: Step) { @chair.send(managing(@chair, name, step)) }

// She uses the link in her first invitation.
pub fn Club.eve_accepts(self) -> TestClient { signed_in_by_link("eve", @eves_code) }

// Returns the vote's id.
pub fn Club.open_vote(
  self,
  quorum: Quorum = :percent(60),
  closes_at: Moment? = friday_noon,
) -> Text {
  open_poll(@chair, formal(quorum), closes_at)
}

// Ann, Bo, Cy, Dee and the chair vote in turn, for as long as there are ballots.
pub fn Club.cast(self, id: Str, ballots: [Str]) {
  voters = [@ann, @bo, @cy, @dee, @chair]
  for i, ballot in ballots { vote(voters[i], id, ballot) }
}

pub fn Club.shown(self, id: Str) -> ShownPoll { @chair.send(Server.polls.one(id)) }

// Returns the club, and the id of a formal vote whose notices have gone.
pub fn under_way(closes_at: Moment = friday_noon) -> (Club, Text) {
  club = Club()
  id = club.open_vote(closes_at: closes_at)
  wait(5s)
  (club, id)
}
