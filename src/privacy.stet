// Proves that no reply or mail gives away another person's ballot, whether they voted or whether
// they're on a roll. Each proof makes one call in two States that differ only in those secrets.
// Nothing calls this code, so add to it when you add an export that reaches ballot_box.stet or
// roll_book.stet.
import calls { Seen }
import server/backend { Staff, Tx, User }
import ../share/ranked_pairs
import ../share/ranking { Ranking, have_same_totals }
import ../share/victories
import ./access
import ./account
import ./chairing
import ./closing
import ./drafts
import ./polls
import ./reminders
import ./state { State }
import ./vote_mail { Occasion }
import ./voting { OwnVote }

// A refusal could give a secret away too, so those are compared as well.
type Reply<T, E> = answered(T) | refused(E)

fn reply<T, E>(call: fn() -> T fails E) -> Reply<T, E> {
  :answered(call() catch refusal { return :refused(refusal) })
}

fn replies_agree<T, E>(one: State, other: State, ask: fn(State) -> T fails E) -> ProofOnly<Bool> {
  (first, second) = (reply(() => ask(one)), reply(() => ask(other)))
  proof_only(identical(first, second))
}

// Every query that's given the State, but for the overview, whose proof is too long to share.
pub type Query = poll(Text) | own_ballot(Text) | draft(Text) | draft_list | me | me_if_signed_in

pub fn queries_keep_secrets(
  one: State,
  other: State,
  user: User,
  staff: Staff,
  asked: Query,
) -> ProofOnly<Bool> fails nothing {
  proved require one.differs_only_in_secrets(other, user.id)
  claim result

  match asked {
    :poll(id) => replies_agree(one, other, db => polls.one(user, db, id))
    :own_ballot(id) => replies_agree(one, other, db => voting.mine(user, db, id))
    :draft(id) => replies_agree(one, other, db => drafts.one(staff, db, id))
    :draft_list => replies_agree(one, other, db => drafts.list(staff, db))
    :me => replies_agree(one, other, db => account.me(user, db))
    :me_if_signed_in => replies_agree(one, other, db => account.me_if_signed_in(user, db))
  }
}

pub fn overview_keeps_secrets(one: State, other: State, user: User) -> ProofOnly<Bool>
    fails nothing {
  proved require one.differs_only_in_secrets(other, user.id)
  claim result

  replies_agree(one, other, db => polls.overview(user, db))
}

pub fn mail_keeps_secrets(
  one: State,
  other: State,
  viewer: Text,
  id: Text,
  occasion: Occasion,
  now: Moment,
) -> ProofOnly<Bool> fails nothing {
  proved require one.differs_only_in_secrets(other, viewer)
  claim result

  replies_agree(one, other, db => vote_mail.bulletin(db, id, occasion, now))
}

// Whether a mail goes may depend on its reader's own ballot, but not on anyone else's.
pub fn delivery_keeps_secrets(
  one: State,
  other: State,
  reader: Text,
  id: Text,
  occasion: Occasion,
  now: Moment,
) -> ProofOnly<Bool> fails nothing {
  proved require one.differs_only_in_secrets(other, reader)
  claim result

  replies_agree(one, other, db => vote_mail.bulletin_for(db, reader, id, occasion, now))
}

// Whoever the chairs have disabled, a reminder's figure and its refusals don't show who has voted.
// They do depend on how many of those on the roll have left the club.
pub fn reminding_keeps_secrets(
  edit one: State,
  edit other: State,
  viewer: Text,
  staff: Staff,
  edit tx: Tx,
  edit same_tx: Tx,
  id: Text,
) -> ProofOnly<Bool> fails nothing {
  proved require one.differs_only_in_secrets(other, viewer) and one.has_same_rolls(other)
  proved require identical(tx, same_tx)
  claim result

  prove one.ballot_count(id) == other.ballot_count(id)
  prove identical(
    access.census(one, tx.members, staff, id),
    access.census(other, same_tx.members, staff, id),
  )
  first = reply(() => reminders.remind(staff, edit one, edit tx, id))
  second = reply(() => reminders.remind(staff, edit other, edit same_tx, id))
  prove identical(first, second)
  prove identical(one.reminders, other.reminders)
  prove one.differs_only_in_secrets(other, viewer)
  proof_only(identical(first, second) and one.differs_only_in_secrets(other, viewer))
}

pub type BallotChange = cast(Ranking) | withdraw

// The States still differ only in secrets afterward, so a series of calls reveals nothing either.
pub fn voting_keeps_secrets(
  edit one: State,
  edit other: State,
  user: User,
  edit tx: Tx,
  id: Text,
  seen: Seen<OwnVote>,
  change: BallotChange,
) -> ProofOnly<Bool> fails nothing {
  proved require one.differs_only_in_secrets(other, user.id) and tx.user_id == user.id
  claim result

  (first, second) = match change {
    :cast(places) => (
      reply(() => voting.cast(user, edit one, edit tx, id, seen, places)),
      reply(() => voting.cast(user, edit other, edit tx, id, seen, places)),
    )
    :withdraw => (
      reply(() => voting.withdraw(user, edit one, edit tx, id, seen)),
      reply(() => voting.withdraw(user, edit other, edit tx, id, seen)),
    )
  }

  prove identical(first, second)
  prove one.differs_only_in_secrets(other, user.id)
  proof_only(identical(first, second) and one.differs_only_in_secrets(other, user.id))
}

// With enough ballots, closing is meant to publish each pair's totals. It reveals nothing
// else, such as which rankings made them, or the order of their voters.
pub fn closing_reveals_only_totals(
  edit one: State,
  edit other: State,
  viewer: Text,
  staff: Staff,
  edit tx: Tx,
  id: Text,
  may_end_undecided: Bool,
) -> ProofOnly<Bool> fails nothing {
  proved require one.differs_only_in_secrets(other, viewer)
  proved require one.ballot_count(id) < one.ballots_needed(id)
    or have_same_totals(one.rankings_in(id), other.rankings_in(id))
  claim result

  if one.polls.get(id) is some(poll) and one.ballot_count(id) >= one.ballots_needed(id) {
    proof victories.only_totals_matter(
      one.rankings_in(id),
      other.rankings_in(id),
      poll.tiebreak,
      poll.tiebreak_rule,
    )
    prove if ranked_pairs.count(one.rankings_in(id), poll.tiebreak, poll.tiebreak_rule) returns ours
        and ranked_pairs.count(
          other.rankings_in(id),
          poll.tiebreak,
          poll.tiebreak_rule,
        ) returns theirs {
      identical(ours, theirs)
    }
  }

  prove one.roll_size(id) == other.roll_size(id)
  prove one.ballot_count(id) == other.ballot_count(id)
  prove one.ballots_needed(id) == other.ballots_needed(id)
  first = reply(() => chairing.close(staff, edit one, edit tx, id, may_end_undecided))
  prove tx.now == old tx.now and tx.role == old tx.role
  second = reply(() => chairing.close(staff, edit other, edit tx, id, may_end_undecided))
  prove (first is :answered(_)) == (second is :answered(_))
  prove identical(one.polls.row(id), other.polls.row(id))
  prove identical(one.polls, other.polls)
  prove identical(one.results.row(id)?.outcome, other.results.row(id)?.outcome)
  prove identical(one.results.row(id), other.results.row(id))
  prove identical(one.results, other.results)
  prove one.differs_only_in_secrets(other, viewer)
  prove identical(first, second)
  proof_only(identical(first, second) and one.differs_only_in_secrets(other, viewer))
}

// Whether a chair or the clock closes a poll with too few ballots, its rankings stay among the
// secrets that the proofs above keep out of every reply.
pub fn undecided_poll_keeps_secrets(
  edit one: State,
  edit other: State,
  viewer: Text,
  id: Text,
  closed_at: Moment,
) -> ProofOnly<Bool> fails nothing {
  proved require one.differs_only_in_secrets(other, viewer)
  proved require one.ballot_count(id) < one.ballots_needed(id)
  claim result

  closing.close(edit one, id, closed_at)
  closing.close(edit other, id, closed_at)
  proof_only(one.differs_only_in_secrets(other, viewer))
}
