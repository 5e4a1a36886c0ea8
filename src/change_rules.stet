// The rules that every saved change has to keep, by subject. `State.rules` runs each group, and
// state.tests breaks each rule on purpose. Every rule is both checked as a change is saved, and
// proved for all the code that makes one.
part of state

fn is_by_chair(tx: Tx) -> Bool { tx.role >= Role.chair.rank() }

// ## People and invitations

fn keep_people_rules(before: State, after: State, edit tx: Tx) {
  State { names, people_revision, person_revisions, .. } = after

  only_own_name = names.all_changes(before.names, (member_id, _, _) => member_id == tx.user_id)
  kept_names =
    tx.keeps_rule("only a chair can set someone else's name", only_own_name or is_by_chair(tx))
  proved require kept_names

  is_newest = person_revisions.all_changes(before.person_revisions, (_, earlier, later) => {
    later == people_revision and people_revision > max(earlier else 0, before.people_revision)
  })

  kept_newest = tx.keeps_rule(
    "a person's revision only changes to a new one",
    is_newest and people_revision >= before.people_revision,
  )
  proved require kept_newest
}

// An invitation is renewed for as long as it's saved as unsent, so this limits who may save it so.
fn keep_invitation_rules(before: State, after: State, edit tx: Tx) {
  State { unsent_invitations, tracks_invitations, .. } = after

  // The first start after an upgrade takes over those that were waiting, and no chair asks for
  // that. It can't happen twice, since the flag is never cleared.
  is_taking_over = not before.tracks_invitations
  stays_tracked = tracks_invitations or is_taking_over

  only_chairs_renew = unsent_invitations.all_changes(before.unsent_invitations, (_, earlier, _) => {
    // The server itself renews one that hasn't gone yet, and removes it once it has.
    was_unsent = earlier is not none
    is_by_chair(tx) or was_unsent or is_taking_over
  })

  kept_renewing = tx.keeps_rule(
    "only a chair can renew an invitation that has gone",
    only_chairs_renew and stays_tracked,
  )
  proved require kept_renewing
}

// ## Drafts, and a poll's terms

fn keep_paper_rules(before: State, after: State, edit tx: Tx) {
  State { drafts, polls, .. } = after

  only_chairs_draft = drafts.all_changes(before.drafts, (_, _, _) => is_by_chair(tx))
  kept_drafts = tx.keeps_rule("only a chair can write a draft", only_chairs_draft)
  proved require kept_drafts

  terms_are_fixed = polls.all_changes(before.polls, (_, old_poll, new_poll) => {
    opened = old_poll else return true
    new_poll is some(poll)
      and poll.paper == opened.paper
      and poll.tiebreak == opened.tiebreak
      and poll.tiebreak_rule == opened.tiebreak_rule
  })

  kept_terms = tx.keeps_rule("a poll's paper and tiebreak are fixed when it opens", terms_are_fixed)
  proved require kept_terms

  opens_by_loser = polls.all_changes(before.polls, (_, old_poll, new_poll) => {
    old_poll is not none or new_poll?.tiebreak_rule == :by_loser
  })

  kept_by_loser = tx.keeps_rule("a new poll orders equal victories by loser", opens_by_loser)
  proved require kept_by_loser
}

// ## Opening and closing times
// A formal vote has more of these, below.

fn keep_timing_rules(before: State, after: State, edit tx: Tx) {
  State { polls, ballots, results, .. } = after

  only_chairs_open = polls.all_changes(before.polls, (id, old_poll, _) => {
    // Closing a poll clears its time.
    is_by_chair(tx) or (old_poll is not none and results.has(id))
  })

  kept_opening =
    tx.keeps_rule("only a chair can open a poll or set its closing time", only_chairs_open)
  proved require kept_opening

  only_chairs_close = results.all_changes(before.results, (id, _, _) => {
    is_by_chair(tx) or not before.is_open(id, tx.now)
  })

  kept_closing = tx.keeps_rule("only a chair can close a poll early", only_chairs_close)
  proved require kept_closing

  is_in_time = ballots.all_changes(before.ballots, (key, _, _) => before.is_open(key.0, tx.now))
  kept_in_time = tx.keeps_rule("a ballot only changes while its poll is open", is_in_time)
  proved require kept_in_time
}

// ## Ballots
// `State.invariants` checks what's in one.

fn keep_ballot_rules(before: State, after: State, edit tx: Tx) {
  State { ballots, ballot_revisions, .. } = after

  only_own_ballot = ballots.all_changes(before.ballots, (key, _, ballot) => {
    tx.role >= Role.member.rank()
      and key.1 == tx.user_id
      and (ballot is none or ballot?.owner == key.1)
  })

  kept_own_ballot =
    tx.keeps_rule("only a member has a ballot, and only they can change it", only_own_ballot)
  proved require kept_own_ballot

  is_revised = ballots.all_changes(before.ballots, (key, _, _) => {
    ballot_revisions.get(key) != before.ballot_revisions.get(key)
  })

  only_goes_up = ballot_revisions.all_changes(before.ballot_revisions, (_, earlier, later) => {
    later is some(revision) and revision > (earlier else 0)
  })

  kept_revisions =
    tx.keeps_rule("a ballot's revision goes up with each change", is_revised and only_goes_up)
  proved require kept_revisions
}

// ## Results

fn keep_result_rules(before: State, after: State, edit tx: Tx) {
  State { polls, results, .. } = after

  is_counted = results.all_changes(before.results, (id, _, new_result) => {
    poll = polls.get(id) else return false
    if after.ballot_count(id) < after.ballots_needed(id) { return new_result?.outcome is none }
    new_result?.outcome
      == ranked_pairs.count(after.rankings_in(id), poll.tiebreak, poll.tiebreak_rule)
  })

  kept_count =
    tx.keeps_rule("a result is the count of enough ballots, or else undecided", is_counted)
  proved require kept_count

  stays_closed = results.all_old_rows(before.results, _ => false)
    and polls.all_changes(before.polls, (id, old_poll, _) => {
      old_poll is none or before.is_open(id, tx.now) or results.has(id)
    })

  kept_closed = tx.keeps_rule("a closed poll stays closed, and keeps its result", stays_closed)
  proved require kept_closed
}

// ## Formal votes
// These come on top of the rules for any poll. A quorum is part of the paper, so it's fixed too.

fn keep_formal_vote_rules(before: State, after: State, edit tx: Tx) {
  State { polls, ballots, results, rolls, .. } = after

  can_be_decided = polls.all_changes(before.polls, (id, old_poll, new_poll) => {
    if old_poll is not none or new_poll?.paper.quorum is none { return true }
    new_poll?.closes_at is not none and after.roll_size(id) >= after.ballots_needed(id)
  })

  kept_decidable = tx.keeps_rule(
    "a formal vote opens with a closing time, and a roll that can meet its quorum",
    can_be_decided,
  )
  proved require kept_decidable

  roll_is_fixed = rolls.all_changes(before.rolls, (key, _, _) => {
    polls.has(key.0) and not before.polls.has(key.0)
  })

  kept_roll = tx.keeps_rule("a roll is fixed when its vote opens", roll_is_fixed)
  proved require kept_roll

  is_from_roll =
    ballots.all_changes(before.ballots, (key, _, _) => not after.is_left_off(key.0, key.1))
  kept_from_roll = tx.keeps_rule("a formal vote's ballots are from its roll", is_from_roll)
  proved require kept_from_roll

  only_moves_later = polls.all_changes(before.polls, (id, old_poll, new_poll) => {
    if old_poll?.paper.quorum is none or results.has(id) { return true }
    announced = old_poll?.closes_at else return true
    new_poll?.closes_at is some(deadline) and deadline >= announced
  })

  kept_later = tx.keeps_rule("a formal vote's closing time only moves later", only_moves_later)
  proved require kept_later

  waits_for_roll = results.all_changes(before.results, (id, _, new_result) => {
    if polls.get(id)?.paper.quorum is none or new_result?.outcome is none { return true }
    not before.is_open(id, tx.now) or after.ballot_count(id) >= after.roll_size(id)
  })

  kept_waiting =
    tx.keeps_rule("a formal vote is only counted early if its whole roll has voted", waits_for_roll)
  proved require kept_waiting
}

// ## Reminders

fn keep_reminder_rules(before: State, after: State, edit tx: Tx) {
  State { polls, reminders, .. } = after

  only_chairs_remind = reminders.all_changes(before.reminders, (id, _, _) => {
    is_by_chair(tx) and polls.get(id)?.paper.quorum is not none and before.is_open(id, tx.now)
  })

  kept_reminding = tx.keeps_rule(
    "only a chair sends a reminder, and only for an open formal vote",
    only_chairs_remind,
  )
  proved require kept_reminding

  is_spaced_out = reminders.all_changes(before.reminders, (_, earlier, later) => {
    later?.sent_at == tx.now and not (earlier is some(last) and tx.now < last.sent_at + 24h)
  })

  kept_spacing = tx.keeps_rule("a vote's reminders are at least 24 hours apart", is_spaced_out)
  proved require kept_spacing
}
