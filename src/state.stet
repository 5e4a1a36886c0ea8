// What the server saves. Rows are held in memory, and each change is synced to a log on disk before
// the reply is sent. change_rules.stet has the rules that each one has to keep.
part ballot_box
part change_rules
part roll_book

import server/backend { Tx, User }
import server/members
import server/private_rows { Private }
import server/saved_state
import server/store
import ../share/headcount { Headcount }
import ../share/paper { Paper }
import ../share/ranked_pairs { Outcome }
import ../share/ranking { Ranking }
import ../share/tiebreak_effect { TiebreakEffect, effect_on_winner }
import ../share/turnout { Quorum }
import ../share/victories { Tiebreak, TiebreakRule }
import ./roles { Role }

// A form shows the message that follows each `where`.
pub type UserName = Text
  where not it.is_blank() and it.char_count() <= 100, "Enter a name of up to 100 characters."

pub data DraftPoll { paper: Paper, saved_at: Moment }

// A poll that has opened. It has a `closes_at` only while it's waiting to close by itself.
pub data Poll {
  paper: Paper,
  tiebreak: Tiebreak,
  opened_at: Moment,
  closes_at: Moment?,
  revision: Int = 0,                         // How often a chair has changed `closes_at`.
  tiebreak_rule: TiebreakRule = :by_winner,  // The default is for polls from before this was saved.
} where tiebreak.size == paper.options.size

pub data PollIndexes { closes: store.Due }

pub PollIndexes is store.Indexes<Text, Poll> {
  fn add_keys(edit self, _id: Text, poll: Poll) { @closes.add(poll.closes_at) }
}

pub data Ballot { ranking: Ranking, cast_at: Moment }

// By poll and member, so that a member's new ballot can only take the place of their old one.
type BallotTable = store.Table<(Text, Text), Private<Ballot>>

// This is saved, and not worked out again, so that no later release can change who won. There's
// no `outcome` if the poll ended undecided. Earlier releases counted a poll whatever its turnout.
pub data PollResult {
  closed_at: Moment,
  outcome: Outcome?,
  is_early: Bool = false,  // It closed before a closing time. Earlier releases didn't save this.
}

pub fn PollResult.tiebreak_effect(self) -> TiebreakEffect? { effect_on_winner(try @outcome) }

pub data Reminder { sent_at: Moment, reached: Headcount }

// When its vote can have another.
pub fn Reminder.next_at(self) -> Moment { @sent_at + 24h }

// This stands for a person even when they have no account, as after an invitation is withdrawn.
pub type AddressHash = [u8; 32]

// See invitations.stet.
pub data UnsentInvitation { renews_at: Moment }

pub data UnsentIndexes { renews: store.Due }

pub UnsentIndexes is store.Indexes<Text, UnsentInvitation> {
  fn add_keys(edit self, _id: Text, unsent: UnsentInvitation) { @renews.add(unsent.renews_at) }
}

pub type State {
  // By user id. Show these to others, and not email addresses.
  pub names: store.Table<Text, UserName> = store.Table(),
  pub drafts: store.Table<Text, DraftPoll> = store.Table(),  // by id
  pub polls: store.Table<Text, Poll, store.InMemory, PollIndexes> = store.Table(),  // by id
  ballots: BallotTable = store.Table(),  // Other modules use ballot_box.stet.
  pub results: store.Table<Text, PollResult> = store.Table(),  // by poll id

  // How often each ballot has been cast or withdrawn. These have the same keys, and are as private.
  ballot_revisions: store.Table<(Text, Text), Int> = store.Table(),

  // How many changes the chairs have made to people, and which of those was each person's latest.
  pub people_revision: Int = 0,
  pub person_revisions: store.Table<AddressHash, Int> = store.Table(),

  // Who may vote in each formal vote, by poll and member. Other modules use roll_book.stet.
  rolls: store.Table<(Text, Text), ()> = store.Table(),

  pub reminders: store.Table<Text, Reminder> = store.Table(),  // each vote's latest, by poll id

  // By member id.
  pub unsent_invitations: store.Table<Text, UnsentInvitation, store.InMemory, UnsentIndexes> =
    store.Table(),
  pub tracks_invitations: Bool = false,  // Earlier releases didn't save which were unsent.
}

pub State is store.Tables

pub fn State.is_open(self, poll_id: Str, now: Moment) -> Bool {
  // The rules and the mutations both call this, so only this claim would notice a mistake in it.
  claim result
    == (@polls.row(poll_id) is some(saved)
      and @results.row(poll_id) is none
      and not (saved.closes_at is some(end) and end <= now))

  poll = @polls.get(poll_id) else return false
  if @results.has(poll_id) { return false }
  deadline = poll.closes_at else return true
  now < deadline
}

pub const database = saved_state.Database<State>.new()

// Users sign in with an email address that they've shown is theirs. Their session is in a cookie.
pub const store_options: saved_state.Options = saved_state.Options {
  members: members.Options {
    token_transport: :cookie,
    names: :confirmed_emails,
    // Any chair can demote or disable the others, so that one who leaves can be removed.
    top_role: Role.chair.rank(),
  },
}

pub State is saved_state.Stored {
  keeps_members = true
  keeps_jobs = true
  staff_role = Role.chair.rank()  // The lowest rank for an export that takes `Staff`.

  // This runs after every change, whichever mutation, job or sign-up made it. If a rule is broken,
  // nothing is saved.
  fn rules(before: State, after: State, edit tx: Tx) {
    // A new table won't compile until it's listed here, so that it isn't left without rules.
    State {
      names: _,
      drafts: _,
      polls: _,
      ballots: _,
      results: _,
      ballot_revisions: _,
      people_revision: _,
      person_revisions: _,
      rolls: _,
      reminders: _,
      unsent_invitations: _,
      tracks_invitations: _,
    } = after

    keep_people_rules(before, after, edit tx)
    keep_invitation_rules(before, after, edit tx)
    keep_paper_rules(before, after, edit tx)
    keep_timing_rules(before, after, edit tx)
    keep_ballot_rules(before, after, edit tx)
    keep_result_rules(before, after, edit tx)
    keep_formal_vote_rules(before, after, edit tx)
    keep_reminder_rules(before, after, edit tx)

    // Only a function with such a line of its own passes its helpers' on to its callers. So this is
    // what has each rule proved for the code that makes a change.
    proved require true
  }

  // This runs after every change too, and at a start, on the rows that another release saved.
  fn invariants(before: State, after: State, edit checks: saved_state.Checks) {
    is_filled_in = after.ballots.all_changes(before.ballots, (key, _, ballot) => {
      ranking = unseal(ballot else return true)
      after.polls.read(key.0, poll => poll.paper.options.size) == ranking.size
        and ranking.any(place => place is not none)
    })

    kept_filled_in =
      checks.keeps_rule("a ballot fits its poll's paper, and isn't blank", is_filled_in)
    proved require kept_filled_in
  }
}
