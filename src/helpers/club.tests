// The club that the tests of formal votes share.
import time
import server/scenarios { TestClient, anonymous, checkpoint, wait }
import ../../share/turnout { Quorum }
import ../people
import ../polls { ShownPoll }
import ../reset
import ./accounts { Step, as_of_now, invited, joined, managing, signed_in }
import ./inbox { mailed_code }
import ./polling { formal, open_poll, vote }

// A scene starts on the Monday before, just after 09:00 UTC.
pub const friday_noon = time.parse("2027-03-05T12:00:00Z") else panic("that's a time")

pub const the_roll: List<Text> = ["ann", "bo", "chair", "cy", "dee", "eve"]

pub data Club {
  chair: TestClient,
  ann: TestClient,
  bo: TestClient,
  cy: TestClient,
  dee: TestClient,
  eves_code: Text,
}

// Eve is invited and hasn't accepted, Fay is waiting to be let in, and Gus is disabled.
pub fn Club.new() -> Club {
  (chair, since) = (signed_in("chair"), checkpoint())
  chair.send(Server.people.invite(as_of_now(chair), "eve", "eve@example.com", :member))
  club = Club {
    chair,
    ann: invited("ann").0,
    bo: invited("bo").0,
    cy: invited("cy").0,
    dee: invited("dee").0,
    eves_code: mailed_code("eve", since),
  }

  _ = (joined("fay"), invited("gus"))
  club.manage("gus", :disable)
  club
}

pub fn Club.manage(self, name: Str, step: Step) { @chair.send(managing(@chair, name, step)) }

pub fn Club.eve_accepts(self) -> TestClient {
  anonymous().send(Server.reset.set_password(@eves_code, "a-password"))
  signed_in("eve")
}

// Returns the vote's id.
pub fn Club.open_vote(
  self,
  quorum: Quorum = :percent(60),
  closes_at: Moment? = friday_noon,
) -> Text {
  open_poll(@chair, formal(quorum), closes_at)
}

// Ann, Bo, Cy, Dee and the chair vote in turn, for as long as there are ballots.
pub fn Club.cast(self, id: Str, ballots: [Str]) {
  voters = [@ann, @bo, @cy, @dee, @chair]
  for i, ballot in ballots { vote(voters[i], id, ballot) }
}

pub fn Club.shown(self, id: Str) -> ShownPoll { @chair.send(Server.polls.one(id)) }

// Returns the club, and the id of a formal vote whose notices have gone.
pub fn under_way(closes_at: Moment = friday_noon) -> (Club, Text) {
  club = Club()
  id = club.open_vote(closes_at: closes_at)
  wait(5s)
  (club, id)
}
