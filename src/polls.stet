// What members read about the polls.
import server/backend { User }
import ../share/ending { ending_of }
import ../share/headcount { Headcount }
import ../share/paper { Paper }
import ../share/ranked_pairs { Outcome }
import ../share/tiebreak_effect { TiebreakEffect, effect_on_winner }
import ../share/victories { TiebreakRule }
import ./access
import ./roles { Role }
import ./state { Poll, PollResult, State }

// There's no `outcome` if the poll ended undecided.
pub data ShownResult { closed_at: Moment, outcome: Outcome? }

pub data ShownRoll { size: Int, has_me: Bool }

pub data ShownReminder { sent_at: Moment, reached: Headcount, next_at: Moment }

// There's no `result` until it has closed, and only a formal vote has a `roll`. Only a chair is
// sent its latest `reminder`.
pub data ShownPoll {
  key id: Text,
  paper: Paper,
  tiebreak: List<Size>,
  tiebreak_rule: TiebreakRule,
  closes_at: Moment?,
  revision: Int,
  ballot_count: Int,
  ballots_needed: Int,
  roll: ShownRoll?,
  reminder: ShownReminder?,
  result: ShownResult?,
}

export query one(user: User, db: State, id: Text) -> ShownPoll {
  claim succeeds == (user.role >= Role.member.rank() and db.polls.row(id) is not none)

  // The rules are about what's saved, so this says that the same is sent.
  claim if succeeds {
    db.polls.row(id)?.paper == result.paper
      and db.polls.row(id)?.tiebreak == result.tiebreak
      and db.polls.row(id)?.tiebreak_rule == result.tiebreak_rule
      and db.polls.row(id)?.closes_at == result.closes_at
      and db.results.row(id)?.outcome == result.result?.outcome
      and db.ballot_count(id) == result.ballot_count
      and db.ballots_needed(id) == result.ballots_needed
  }

  claim if succeeds and result.paper.is_formal() {
    result.roll == ShownRoll { size: db.roll_size(id), has_me: db.is_on_roll(id, user.id) }
  }

  claim if succeeds and user.role < Role.chair.rank() { result.reminder is none }
  claim if succeeds and user.role >= Role.chair.rank() {
    db.reminders.row(id)?.sent_at == result.reminder?.sent_at
      and db.reminders.row(id)?.reached == result.reminder?.reached
  }

  poll = access.poll(db, user, id)
  ShownPoll {
    id,
    paper: poll.paper,
    tiebreak: poll.tiebreak,
    tiebreak_rule: poll.tiebreak_rule,
    closes_at: poll.closes_at,
    revision: poll.revision,
    ballot_count: db.ballot_count(id),
    ballots_needed: db.ballots_needed(id),
    roll: poll.paper.quorum.map(_ => ShownRoll {
      size: db.roll_size(id),
      has_me: db.is_on_roll(id, user.id),
    }),
    reminder: access.latest_reminder(db, user, id)
      .map(it => ShownReminder { sent_at: it.sent_at, reached: it.reached, next_at: it.next_at() }),
    result: db.results.get(id)
      .map(it => ShownResult { closed_at: it.closed_at, outcome: it.outcome }),
  }
}

export query member_count(user: User) -> Int { access.member_count(user) }

// ## The list

pub data OpenEntry {
  key id: Text,
  question: Text,
  option_count: Int,
  ballot_count: Int,
  closes_at: Moment?,
  has_my_ballot: Bool,
  is_formal: Bool,
  may_vote: Bool,
}

// As much of an `Ending` as the list shows.
pub type ListedEnding = won_by(Text) | undecided | no_winner

pub data ClosedEntry {
  key id: Text,
  question: Text,
  ballot_count: Int,
  closed_at: Moment,
  ending: ListedEnding,
  tiebreak_effect: TiebreakEffect?,  // on the winner, if there is one
  is_formal: Bool,
}

pub data Overview { open: List<OpenEntry> = [], closed: List<ClosedEntry> = [] }

type Entry = open(OpenEntry) | closed(ClosedEntry)

// The ballots are read in a `map` that can't fail, which the proof in privacy.stet can follow.
export query overview(user: User, db: State) -> Overview {
  claim succeeds == (user.role >= Role.member.rank())

  arrange(access.polls(db, user).map(((id, poll)) => entry_for(db, user, id, poll)))
}

fn entry_for(db: State, user: User, id: Str, poll: Poll) -> Entry {
  match closed_entry(db, id, poll) {
    some(closed) => :closed(closed)
    none => :open(open_entry(db, user, id, poll))
  }
}

// The polls that close soonest come first, and so do the newest results.
fn arrange(take entries: List<Entry>) -> Overview {
  var listed = Overview {}
  for entry in take entries {
    match take entry {
      :closed(closed) => listed.closed.push(closed)
      :open(open) => listed.open.push(open)
    }
  }

  listed.open.sort_by(entry => (entry.closes_at is none, entry.closes_at else Moment.epoch()))
  listed.closed.sort_with((a, b) => a.closed_at > b.closed_at)
  listed
}

fn open_entry(db: State, user: User, id: Str, poll: Poll) -> OpenEntry {
  OpenEntry {
    id,
    question: poll.paper.question,
    option_count: poll.paper.options.size,
    ballot_count: db.ballot_count(id),
    closes_at: poll.closes_at,
    has_my_ballot: db.own_ballot(user, id) is not none,
    is_formal: poll.paper.is_formal(),
    may_vote: not db.is_left_off(id, user.id),
  }
}

fn closed_entry(db: State, id: Str, poll: Poll) -> ClosedEntry? {
  // The winner and the tiebreak's part are those of the count that the poll's page is sent.
  claim if result is some(entry) and entry.ending is :won_by(name) {
    db.results.row(id)?.outcome is some(outcome)
      and name == poll.paper.options[outcome.order[0]].name
      and entry.tiebreak_effect == effect_on_winner(outcome)
  }

  db.results.read(id, closed => summarize(id, poll.paper, closed, db.ballot_count(id)))
}

fn summarize(id: Str, asking: Paper, closed: PollResult, ballot_count: Int) -> ClosedEntry {
  in_full = ending_of(closed.outcome, ballot_count)
  (ending, tiebreak_effect): (ListedEnding, TiebreakEffect?) = match in_full {
    :undecided => (:undecided, none)
    :counted_with_none => (:no_winner, none)
    :counted(outcome) | :counted_with_too_few(outcome) =>
      (:won_by(asking.options[outcome.order[0]].name), effect_on_winner(outcome))
  }

  ClosedEntry {
    id,
    question: asking.question,
    ballot_count,
    closed_at: closed.closed_at,
    ending,
    tiebreak_effect,
    is_formal: asking.is_formal(),
  }
}
