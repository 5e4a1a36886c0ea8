// What the server saves, and the rules that it follows. Rows are held in memory, and each change is
// synced to a log on disk before the reply is sent.
part ballot_box
part roll_book

import server/backend { Tx, User }
import server/members
import server/private_rows { Private }
import server/saved_state
import server/store
import ../share/headcount { Headcount }
import ../share/paper { Paper }
import ../share/ranked_pairs { Outcome }
import ../share/ranking { Ranking }
import ../share/tiebreak_effect { TiebreakEffect, effect_on_winner }
import ../share/turnout { Quorum }
import ../share/victories { Tiebreak, TiebreakRule }
import ./roles { Role }

// A form shows the message that follows each `where`.
pub type UserName = Text
  where not it.is_blank() and it.char_count() <= 100, "Enter a name of up to 100 characters."

pub data DraftPoll { paper: Paper, saved_at: Moment }

// A poll that has opened. It has a `closes_at` only while it's waiting to close by itself.
pub data Poll {
  paper: Paper,
  tiebreak: Tiebreak,
  opened_at: Moment,
  closes_at: Moment?,
  revision: Int = 0,                         // How often a chair has changed `closes_at`.
  tiebreak_rule: TiebreakRule = :by_winner,  // The default is for polls from before this was saved.
} where tiebreak.size == paper.options.size

pub data PollIndexes { closes: store.Due }

pub PollIndexes is store.Indexes<Text, Poll> {
  fn add_keys(edit self, _id: Text, poll: Poll) { @closes.add(poll.closes_at) }
}

pub data Ballot { ranking: Ranking, cast_at: Moment }

// By poll and member, so that a member's new ballot can only take the place of their old one.
type BallotTable = store.Table<(Text, Text), Private<Ballot>>

// This is saved, and not worked out again, so that no later release can change who won. There's
// no `outcome` if the poll ended undecided. Earlier releases counted a poll whatever its turnout.
pub data PollResult {
  closed_at: Moment,
  outcome: Outcome?,
  is_early: Bool = false,  // It closed before a closing time. Earlier releases didn't save this.
}

pub fn PollResult.tiebreak_effect(self) -> TiebreakEffect? { effect_on_winner(try @outcome) }

pub data Reminder { sent_at: Moment, reached: Headcount }

// When its vote can have another.
pub fn Reminder.next_at(self) -> Moment { @sent_at + 24h }

// This stands for a person even when they have no account, as after an invitation is withdrawn.
pub type AddressHash = [u8; 32]

// See invitations.stet.
pub data UnsentInvitation { renews_at: Moment }

pub data UnsentIndexes { renews: store.Due }

pub UnsentIndexes is store.Indexes<Text, UnsentInvitation> {
  fn add_keys(edit self, _id: Text, unsent: UnsentInvitation) { @renews.add(unsent.renews_at) }
}

pub type State {
  // By user id. Show these to others, and not email addresses.
  pub names: store.Table<Text, UserName> = store.Table(),
  pub drafts: store.Table<Text, DraftPoll> = store.Table(),  // by id
  pub polls: store.Table<Text, Poll, store.InMemory, PollIndexes> = store.Table(),  // by id
  ballots: BallotTable = store.Table(),  // Other modules use ballot_box.stet.
  pub results: store.Table<Text, PollResult> = store.Table(),  // by poll id

  // How often each ballot has been cast or withdrawn. These have the same keys, and are as private.
  ballot_revisions: store.Table<(Text, Text), Int> = store.Table(),

  // How many changes the chairs have made to people, and which of those was each person's latest.
  pub people_revision: Int = 0,
  pub person_revisions: store.Table<AddressHash, Int> = store.Table(),

  // Who may vote in each formal vote, by poll and member. Other modules use roll_book.stet.
  rolls: store.Table<(Text, Text), ()> = store.Table(),

  pub reminders: store.Table<Text, Reminder> = store.Table(),  // each vote's latest, by poll id

  // By member id.
  pub unsent_invitations: store.Table<Text, UnsentInvitation, store.InMemory, UnsentIndexes> =
    store.Table(),
  pub tracks_invitations: Bool = false,  // Earlier releases didn't save which were unsent.
}

pub State is store.Tables

pub fn State.is_open(self, poll_id: Str, now: Moment) -> Bool {
  // The rules and the mutations both call this, so only this claim would notice a mistake in it.
  claim result
    == (@polls.row(poll_id) is some(saved)
      and @results.row(poll_id) is none
      and not (saved.closes_at is some(end) and end <= now))

  poll = @polls.get(poll_id) else return false
  if @results.has(poll_id) { return false }
  deadline = poll.closes_at else return true
  now < deadline
}

pub const database = saved_state.Database<State>.new()

// Users sign in with an email address that they've shown is theirs. Their session is in a cookie.
pub const store_options: saved_state.Options = saved_state.Options {
  members: members.Options {
    token_transport: :cookie,
    names: :confirmed_emails,
    // Any chair can demote or disable the others, so that one who leaves can be removed.
    top_role: Role.chair.rank(),
  },
}

pub State is saved_state.Stored {
  keeps_members = true
  keeps_jobs = true
  staff_role = Role.chair.rank()  // The lowest rank for an export that takes `Staff`.

  // This runs after every change, whichever mutation, job or sign-up made it. If a rule is broken,
  // nothing is saved.
  fn rules(before: State, after: State, edit tx: Tx) {
    State {
      names,
      drafts,
      polls,
      ballots,
      results,
      ballot_revisions,
      people_revision,
      person_revisions,
      rolls,
      reminders,
      unsent_invitations,
      tracks_invitations,
    } = after

    is_chair = tx.role >= Role.chair.rank()

    only_own_name = names.all_changes(before.names, (member_id, _, _) => member_id == tx.user_id)
    kept_names =
      tx.keeps_rule("only a chair can set someone else's name", only_own_name or is_chair)
    proved require kept_names

    is_newest = person_revisions.all_changes(before.person_revisions, (_, earlier, later) => {
      later == people_revision and people_revision > max(earlier else 0, before.people_revision)
    })

    kept_newest = tx.keeps_rule(
      "a person's revision only changes to a new one",
      is_newest and people_revision >= before.people_revision,
    )
    proved require kept_newest

    only_chairs_invite = unsent_invitations.all_changes(
      before.unsent_invitations,
      (_, earlier, _) => {
        is_chair or earlier is not none or not before.tracks_invitations
      },
    )

    kept_inviting = tx.keeps_rule(
      "only a chair can renew an invitation that has gone",
      only_chairs_invite and (tracks_invitations or not before.tracks_invitations),
    )
    proved require kept_inviting

    only_chairs_draft = drafts.all_changes(before.drafts, (_, _, _) => is_chair)
    kept_drafts = tx.keeps_rule("only a chair can write a draft", only_chairs_draft)
    proved require kept_drafts

    only_chairs_open = polls.all_changes(before.polls, (id, old_poll, _) => {
      is_chair or (old_poll is not none and results.has(id))  // Closing a poll clears its time.
    })

    kept_opening =
      tx.keeps_rule("only a chair can open a poll or set its closing time", only_chairs_open)
    proved require kept_opening

    terms_are_fixed = polls.all_changes(before.polls, (_, old_poll, new_poll) => {
      opened = old_poll else return true
      new_poll is some(poll)
        and poll.paper == opened.paper
        and poll.tiebreak == opened.tiebreak
        and poll.tiebreak_rule == opened.tiebreak_rule
    })

    kept_terms =
      tx.keeps_rule("a poll's paper and tiebreak are fixed when it opens", terms_are_fixed)
    proved require kept_terms

    opens_by_loser = polls.all_changes(before.polls, (_, old_poll, new_poll) => {
      old_poll is not none or new_poll?.tiebreak_rule == :by_loser
    })

    kept_by_loser = tx.keeps_rule("a new poll orders equal victories by loser", opens_by_loser)
    proved require kept_by_loser

    roll_is_fixed = rolls.all_changes(before.rolls, (key, _, _) => {
      polls.has(key.0) and not before.polls.has(key.0)
    })

    kept_roll = tx.keeps_rule("a roll is fixed when its vote opens", roll_is_fixed)
    proved require kept_roll

    can_be_decided = polls.all_changes(before.polls, (id, old_poll, new_poll) => {
      if old_poll is not none or new_poll?.paper.quorum is none { return true }
      new_poll?.closes_at is not none and after.roll_size(id) >= after.ballots_needed(id)
    })

    kept_decidable = tx.keeps_rule(
      "a formal vote opens with a closing time, and a roll that can meet its quorum",
      can_be_decided,
    )
    proved require kept_decidable

    is_from_roll =
      ballots.all_changes(before.ballots, (key, _, _) => not after.is_left_off(key.0, key.1))
    kept_from_roll = tx.keeps_rule("a formal vote's ballots are from its roll", is_from_roll)
    proved require kept_from_roll

    only_own_ballot = ballots.all_changes(before.ballots, (key, _, ballot) => {
      tx.role >= Role.member.rank()
        and key.1 == tx.user_id
        and (ballot is none or ballot?.owner == key.1)
    })

    kept_own_ballot =
      tx.keeps_rule("only a member has a ballot, and only they can change it", only_own_ballot)
    proved require kept_own_ballot

    is_in_time = ballots.all_changes(before.ballots, (key, _, _) => before.is_open(key.0, tx.now))
    kept_in_time = tx.keeps_rule("a ballot only changes while its poll is open", is_in_time)
    proved require kept_in_time

    is_revised = ballots.all_changes(before.ballots, (key, _, _) => {
      ballot_revisions.get(key) != before.ballot_revisions.get(key)
    })

    only_goes_up = ballot_revisions.all_changes(before.ballot_revisions, (_, earlier, later) => {
      later is some(revision) and revision > (earlier else 0)
    })

    kept_revisions =
      tx.keeps_rule("a ballot's revision goes up with each change", is_revised and only_goes_up)
    proved require kept_revisions

    only_chairs_close =
      results.all_changes(before.results, (id, _, _) => is_chair or not before.is_open(id, tx.now))
    kept_closing = tx.keeps_rule("only a chair can close a poll early", only_chairs_close)
    proved require kept_closing

    only_moves_later = polls.all_changes(before.polls, (id, old_poll, new_poll) => {
      if old_poll?.paper.quorum is none or results.has(id) { return true }
      announced = old_poll?.closes_at else return true
      new_poll?.closes_at is some(deadline) and deadline >= announced
    })

    kept_later = tx.keeps_rule("a formal vote's closing time only moves later", only_moves_later)
    proved require kept_later

    waits_for_roll = results.all_changes(before.results, (id, _, new_result) => {
      if polls.get(id)?.paper.quorum is none or new_result?.outcome is none { return true }
      not before.is_open(id, tx.now) or after.ballot_count(id) >= after.roll_size(id)
    })

    kept_waiting = tx.keeps_rule(
      "a formal vote is only counted early if its whole roll has voted",
      waits_for_roll,
    )
    proved require kept_waiting

    only_chairs_remind = reminders.all_changes(before.reminders, (id, _, _) => {
      is_chair and polls.get(id)?.paper.quorum is not none and before.is_open(id, tx.now)
    })

    kept_reminding = tx.keeps_rule(
      "only a chair sends a reminder, and only for an open formal vote",
      only_chairs_remind,
    )
    proved require kept_reminding

    is_spaced_out = reminders.all_changes(before.reminders, (_, earlier, later) => {
      later?.sent_at == tx.now and not (earlier is some(last) and tx.now < last.sent_at + 24h)
    })

    kept_spacing = tx.keeps_rule("a vote's reminders are at least 24 hours apart", is_spaced_out)
    proved require kept_spacing

    stays_closed = results.all_old_rows(before.results, _ => false)
      and polls.all_changes(before.polls, (id, old_poll, _) => {
        old_poll is none or before.is_open(id, tx.now) or results.has(id)
      })

    kept_closed = tx.keeps_rule("a closed poll stays closed, and keeps its result", stays_closed)
    proved require kept_closed

    is_counted = results.all_changes(before.results, (id, _, new_result) => {
      poll = polls.get(id) else return false
      if after.ballot_count(id) < after.ballots_needed(id) { return new_result?.outcome is none }
      new_result?.outcome
        == ranked_pairs.count(after.rankings_in(id), poll.tiebreak, poll.tiebreak_rule)
    })

    kept_count =
      tx.keeps_rule("a result is the count of enough ballots, or else undecided", is_counted)
    proved require kept_count
  }

  // This runs after every change too, and at a start, on the rows that another release saved.
  fn invariants(before: State, after: State, edit checks: saved_state.Checks) {
    is_filled_in = after.ballots.all_changes(before.ballots, (key, _, ballot) => {
      ranking = unseal(ballot else return true)
      after.polls.read(key.0, poll => poll.paper.options.size) == ranking.size
        and ranking.any(place => place is not none)
    })

    kept_filled_in =
      checks.keeps_rule("a ballot fits its poll's paper, and isn't blank", is_filled_in)
    proved require kept_filled_in
  }
}
