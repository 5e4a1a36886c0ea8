// These tests break each rule in `State.rules` on purpose. The mutations never do, so nothing else
// would notice if a rule were weakened or removed.
import ../share/ranking { ranking_of }
import ../share/victories { describe }
import ./closing
import ./helpers/polling { outing }

const opened_at = Moment.epoch()
const deadline = opened_at + 1h
const dee: AddressHash = [0; 32]

fn sample_poll() -> Poll {
  Poll {
    paper: outing(),
    tiebreak: [0, 1, 2, 3],
    tiebreak_rule: :by_loser,
    opened_at,
    closes_at: deadline,
  }
}

fn formal_poll() -> Poll {
  Poll { ..sample_poll(), paper: Paper { ..outing(), quorum: :ballots(4) } }
}

const five_names: List<Text> = ["bo", "cy", "di", "ed", "ann"]

// Ann is on the roll only if its size is 5.
fn add_formal_vote(edit db: State, id: Str, roll_size: Size, ballot_count: Size = 0) {
  db.polls.insert(id, formal_poll())
  db.save_roll(id, five_names[..roll_size])
  for voter in five_names[..ballot_count] { db.ballots.insert((id, voter), ballot_of(voter, "A")) }
}

fn ballot_of(owner: Str, text: Str) -> Private<Ballot> {
  Private(owner, Ballot { ranking: ranking_of(4, text), cast_at: opened_at })
}

pub fn sample_state() -> State {
  var sample = State { people_revision: 2, tracks_invitations: true }
  sample.person_revisions.insert(dee, 1)
  sample.unsent_invitations.insert("hal", UnsentInvitation { renews_at: opened_at })
  sample.polls.insert("open", sample_poll())
  for voter in ["ann", "bo"] {
    sample.ballots.insert(("open", voter), ballot_of(voter, "A"))
    sample.ballot_revisions.insert(("open", voter), 2)
  }

  sample.polls.insert("popular", sample_poll())
  for voter in ["ann", "bo", "cy"] {
    sample.ballots.insert(("popular", voter), ballot_of(voter, "A"))
  }

  add_formal_vote(edit sample, "without ann", 4)
  for count in 3..=5 { add_formal_vote(edit sample, "{count} of 5", 5, count) }
  sample.reminders.insert("4 of 5", reminder_at(opened_at + 1m - 24h))
  sample.polls.insert("closed", sample_poll())
  closing.close(edit sample, "closed", opened_at)
  sample
}

// Returns whether the rules let Ann make this edit, if she has that role.
fn is_allowed(role: Role, now: Moment = opened_at, make_edit: fn(edit State)) -> Bool {
  before = sample_state()
  var after = copy before, tx = saved_state.fake_tx("ann", now, role.rank())
  make_edit(edit after)
  saved_state.run_rules(before, after, edit tx)
  tx.broken_rule is none
}

// This raises the revision too, so that each test breaks only its own rule.
fn set_ballot(edit db: State, key: (Text, Text), ballot: Private<Ballot>?) {
  if ballot is some(cast) { db.ballots.put(key, cast) } else { db.ballots.remove(key) }
  db.ballot_revisions.put(key, 3)
}

test "only a chair can set someone else's name" {
  expect is_allowed(:waiting, db => db.names.put("ann", "Ann"))
  expect not is_allowed(:member, db => db.names.put("bo", "Bo"))
  expect is_allowed(:chair, db => db.names.put("bo", "Bo"))
}

fn revise_dee(edit db: State, hers: Int, everyones: Int) {
  db.person_revisions.put(dee, hers)
  db.people_revision = everyones
}

test "a person's revision only changes to a new one" {
  expect is_allowed(:chair, db => revise_dee(edit db, 3, 3))
  expect not is_allowed(:chair, db => revise_dee(edit db, 2, each(2, 3)))
  expect not is_allowed(:chair, db => revise_dee(edit db, 1, 1))
  expect not is_allowed(:chair, db => db.person_revisions.remove(dee))
}

test "only a chair can renew an invitation that has gone" {
  renewed = UnsentInvitation { renews_at: deadline }
  expect is_allowed(:waiting, db => db.unsent_invitations.put("hal", renewed))
  expect not is_allowed(:member, db => db.unsent_invitations.put("eve", renewed))
  expect is_allowed(:chair, db => db.unsent_invitations.put("eve", renewed))
  expect not is_allowed(:chair, db => { db.tracks_invitations = false })
}

test "only a chair can write a draft" {
  draft = DraftPoll { paper: outing(), saved_at: opened_at }
  expect is_allowed(:chair, db => db.drafts.put("new", draft))
  expect not is_allowed(:member, db => db.drafts.put("new", draft))
}

test "only a chair can open a poll or set its closing time" {
  (id, poll) = (each("new", "open"), Poll { ..sample_poll(), closes_at: none })
  expect is_allowed(:chair, db => db.polls.put(id, poll))
  expect not is_allowed(:member, db => db.polls.put(id, poll))
}

test "a poll's paper and tiebreak are fixed when it opens" {
  reworded = Poll { ..sample_poll(), paper: Paper { ..outing(), question: "Where not?" } }
  redrawn = Poll { ..sample_poll(), tiebreak: [1, 0, 2, 3] }
  expect not is_allowed(:chair, db => db.polls.put("open", reworded))
  expect not is_allowed(:chair, db => db.polls.put("open", redrawn))
  expect not is_allowed(:chair, db => db.polls.remove("open"))
}

test "a new poll orders equal victories by loser, and that never changes" {
  by_winner = Poll { ..sample_poll(), tiebreak_rule: :by_winner }
  expect not is_allowed(:chair, db => db.polls.put(each("new", "open"), by_winner))
}

test "only a member has a ballot, and only they can change it" {
  expect is_allowed(:member, db => set_ballot(edit db, ("open", "ann"), ballot_of("ann", "B")))
  expect not is_allowed(:waiting, db => set_ballot(edit db, ("open", "ann"), ballot_of("ann", "B")))
  expect not is_allowed(:chair, db => set_ballot(edit db, ("open", "ann"), ballot_of("bo", "B")))
  expect not is_allowed(:chair, db => set_ballot(edit db, ("open", "bo"), ballot_of("bo", "B")))
  expect not is_allowed(:chair, db => set_ballot(edit db, ("open", "spare"), ballot_of("ann", "B")))
  expect not is_allowed(:chair, db => set_ballot(edit db, ("open", "bo"), none))
}

test "a ballot only changes while its poll is open" {
  changed = ballot_of("ann", "B")
  expect is_allowed(:member, deadline - 1ms, db => set_ballot(edit db, ("open", "ann"), changed))
  expect not is_allowed(:member, deadline, db => set_ballot(edit db, ("open", "ann"), changed))
  expect not is_allowed(:member, deadline, db => set_ballot(edit db, ("open", "ann"), none))
  expect not is_allowed(
    :member,
    db => set_ballot(edit db, (each("closed", "missing"), "ann"), changed),
  )
}

test "a ballot's revision goes up with each change" {
  expect not is_allowed(:member, db => db.ballots.put(("open", "ann"), ballot_of("ann", "B")))
  expect not is_allowed(:member, db => db.ballots.remove(("open", "ann")))
  expect not is_allowed(:member, db => db.ballot_revisions.put(("open", "ann"), 1))
  expect not is_allowed(:member, db => db.ballot_revisions.remove(("open", "ann")))
}

test "a ballot fits its poll's paper, and isn't blank" {
  (size, text) = (each(3, 4, 5), each("", "C"))
  ballot = Private("ann", Ballot { ranking: ranking_of(size, text), cast_at: opened_at })
  expect is_allowed(:member, db => set_ballot(edit db, ("open", "ann"), ballot))
    == (size == 4 and text == "C")
}

test "only a chair can close a poll early" {
  expect is_allowed(:chair, db => closing.close(edit db, "open", opened_at))
  expect not is_allowed(:member, db => closing.close(edit db, "open", opened_at))
  expect is_allowed(:waiting, deadline, db => closing.close(edit db, "open", deadline))
}

test "a closed poll stays closed, and keeps its result" {
  extended = Poll { ..sample_poll(), closes_at: deadline + 1h }
  expect not is_allowed(:chair, deadline, db => db.polls.put("open", extended))
  expect not is_allowed(:chair, db => db.results.remove("closed"))
  expect not is_allowed(:chair, db => {
    _ = db.results.update("closed", it => { it.closed_at = deadline })
  })
}

fn may_publish(id: Str, outcome: Outcome?) -> Bool {
  is_allowed(:chair, db => db.results.put(id, PollResult { closed_at: opened_at, outcome }))
}

fn count_of_votes_for_a(voters: Size) -> Outcome {
  ranked_pairs.count(List.filled(voters, ranking_of(4, "A")), sample_poll().tiebreak, :by_loser)
}

test "a result is the count of three ballots or more, or else undecided" {
  expect may_publish("open", none) and not may_publish("open", count_of_votes_for_a(2))
  expect may_publish("popular", count_of_votes_for_a(3))
  expect not may_publish("popular", none) and not may_publish("popular", count_of_votes_for_a(2))
}

test "each ballot is counted once, even if it's like another, and only in its own poll" {
  var db = sample_state()  // Ann and Bo have both ranked A.
  db.ballots.insert(("open", "cy"), ballot_of("cy", "B"))
  for neighbor in ["ope", "open2"] { db.ballots.insert((neighbor, "di"), ballot_of("di", "B")) }
  closing.close(edit db, "open", opened_at)
  steps = db.results.get("open")?.outcome?.steps else []
  expect steps.map(step => describe(step.victory))
    == ["AD 2-0", "AC 2-0", "BD 1-0", "BC 1-0", "AB 2-1", "CD 0-0"]
}

// ## Formal votes

test "a roll and a quorum are fixed when their vote opens" {
  expect not is_allowed(:chair, db => db.save_roll(each("without ann", "open", "missing"), ["ann"]))
  expect not is_allowed(:chair, db => db.rolls.remove(("3 of 5", "ed")))
  eased = Paper { ..outing(), quorum: each(none, some(Quorum.ballots(3))) }
  expect not is_allowed(:chair, db => db.polls.put("3 of 5", Poll {
    ..formal_poll(),
    paper: eased,
  }))
}

test "a formal vote opens with a closing time, and a roll that can meet its quorum" {
  expect is_allowed(:chair, db => add_formal_vote(edit db, "new", 4))
  expect not is_allowed(:chair, db => add_formal_vote(edit db, "new", 3))
  expect not is_allowed(:chair, db => {
    add_formal_vote(edit db, "new", 4)
    db.polls.put("new", Poll { ..formal_poll(), closes_at: none })
  })
}

test "a formal vote's ballots are from its roll" {
  hers = ballot_of("ann", "B")
  expect is_allowed(:member, db => set_ballot(edit db, ("3 of 5", "ann"), hers))
  expect not is_allowed(:chair, db => set_ballot(edit db, ("without ann", "ann"), hers))
}

fn may_close_at(closes_at: Moment?) -> Bool {
  is_allowed(:chair, db => db.polls.put("3 of 5", Poll { ..formal_poll(), closes_at }))
}

test "a formal vote's closing time only moves later" {
  expect may_close_at(deadline) and may_close_at(deadline + 1ms)
  expect not may_close_at(deadline - 1ms) and not may_close_at(none)
}

test "a formal vote is counted just if it met its quorum" {
  expect may_publish("3 of 5", none) and not may_publish("4 of 5", none)
  short = PollResult { closed_at: deadline, outcome: count_of_votes_for_a(3) }
  expect not is_allowed(:chair, deadline, db => db.results.put("3 of 5", short))
}

test "a formal vote is only counted early if its whole roll has voted" {
  counted = PollResult { closed_at: deadline, outcome: count_of_votes_for_a(4) }
  expect is_allowed(:chair, deadline, db => db.results.put("4 of 5", counted))
  expect not is_allowed(:chair, deadline - 1ms, db => db.results.put("4 of 5", counted))
  expect may_publish("5 of 5", count_of_votes_for_a(5))
}

// ## Reminders

fn reminder_at(sent_at: Moment) -> Reminder {
  Reminder { sent_at, reached: Headcount { fewest: 2, most: 2 } }
}

fn may_remind(role: Role, id: Str, now: Moment = opened_at) -> Bool {
  is_allowed(role, now, db => db.reminders.put(id, reminder_at(now)))
}

test "only a chair sends a reminder, and only for an open formal vote" {
  expect may_remind(:chair, "3 of 5", deadline - 1ms) and not may_remind(:chair, "3 of 5", deadline)
  expect not may_remind(:member, "3 of 5") and not may_remind(:chair, each("open", "missing"))
}

test "a vote's reminders are at least 24 hours apart" {
  expect may_remind(:chair, "4 of 5", opened_at + 1m)
  expect not may_remind(:chair, "4 of 5", opened_at + 1m - 1ms)
  expect not is_allowed(:chair, db => db.reminders.remove("4 of 5"))
  expect not is_allowed(:chair, db => db.reminders.put("3 of 5", reminder_at(opened_at - 24h)))
}
