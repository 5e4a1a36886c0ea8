// The only ways to the saved ballots. A ballot's key names its voter, so the table is private to
// this module, and nothing here returns a key. Only `has_ballot` lets its caller choose a voter.
part of state

pub fn State.ballot_count(self, poll_id: Str) -> Int {
  claim result == @ballots.count_in(:under(poll_id))

  @ballots.count_under(poll_id)
}

// A claim in main.stet lets only `vote_mail.bulletin_for` call this.
pub fn State.has_ballot(self, poll_id: Str, voter: Str) -> Bool {
  claim result == (@saved_ballot(poll_id, voter) is not none)

  @ballots.has((poll_id, voter))
}

pub fn State.own_ballot(self, user: User, poll_id: Str) -> Ballot? {
  claim if result is not none { @ballots.row((poll_id, user.id))?.owner == user.id }
  claim if @ballots.row((poll_id, user.id))?.owner == user.id {
    result == @saved_ballot(poll_id, user.id)
  }

  stored = try @ballots.get((poll_id, user.id))
  stored.read(private_rows.read_as(user.id))
}

pub fn State.own_revision(self, user: User, poll_id: Str) -> Int {
  claim result == @saved_revision(poll_id, user.id)

  @ballot_revisions.get((poll_id, user.id)) else 0
}

pub fn State.save_own_ballot(edit self, tx: Tx, poll_id: Str, ranking: Ranking) {
  @ballots.put((poll_id, tx.user_id), Private(tx.user_id, Ballot { ranking, cast_at: tx.now }))
  @raise_own_revision(tx, poll_id)
}

pub fn State.remove_own_ballot(edit self, tx: Tx, poll_id: Str) {
  @ballots.remove((poll_id, tx.user_id))
  @raise_own_revision(tx, poll_id)
}

fn State.raise_own_revision(edit self, tx: Tx, poll_id: Str) {
  revision = @ballot_revisions.get((poll_id, tx.user_id)) else 0
  @ballot_revisions.put((poll_id, tx.user_id), revision + 1)
}

// A claim in main.stet lets only `closing.close` and `State.rules` call this.
pub fn State.rankings_in(self, poll_id: Str) -> List<Ranking> {
  // The count and the rule that checks it both rely on this, so it has claims of its own. The
  // first says that it's the poll's saved ballots, one for one.
  spec saved = @ballots.entries().filter(row => row.0.0 == poll_id)
  claim result == saved.map(row => unseal(row.1))
  claim result.size == @ballots.count_in(:under(poll_id))
  claim every voter: Text {
    if @ballots.row((poll_id, voter)) is some(stored) { result.has(unseal(stored)) }
  }

  rows = @ballots.all().under(poll_id).to_list()
  proof same_members_sorted(rows, saved, (a, b) => a.0 < b.0)
  rows.map(row => unseal(row.1))
}

fn unseal(stored: Private<Ballot>) -> Ranking {
  claim every ballot: Ballot {
    if stored == Private(stored.owner, ballot) { result == ballot.ranking }
  }

  stored.read(private_rows.read_as(stored.owner))?.ranking else panic("it's read as its owner")
}

// ## What the claims mean
// Code can't call these, so they may name any voter.

pub spec fn State.saved_ballot(self, poll_id: Str, voter: Str) -> Ballot? {
  stored = try @ballots.row((poll_id, voter))
  stored.read(private_rows.read_as(stored.owner))
}

pub spec fn State.saved_revision(self, poll_id: Str, voter: Str) -> Int {
  @ballot_revisions.row((poll_id, voter)) else 0
}

pub spec fn State.keeps_other_ballots(self, before: State, poll_id: Str, voter: Str) -> Bool {
  @ballots.differs_only_at(before.ballots, (poll_id, voter))
}

pub spec fn State.has_same_rolls(self, other: State) -> Bool { identical(@rolls, other.rolls) }

// The two agree on all that `viewer` may know. That leaves who else is on a roll, who else voted,
// and how.
pub spec fn State.differs_only_in_secrets(self, other: State, viewer: Str) -> Bool {
  identical(self, State {
    ..other,
    ballots: @ballots,
    ballot_revisions: @ballot_revisions,
    rolls: @rolls,
  })
    and every poll_id: Text {
      @ballots.count_in(:under(poll_id)) == other.ballots.count_in(:under(poll_id))
        and identical(@ballots.row((poll_id, viewer)), other.ballots.row((poll_id, viewer)))
        and @saved_revision(poll_id, viewer) == other.saved_revision(poll_id, viewer)
        and @rolls.count_in(:under(poll_id)) == other.rolls.count_in(:under(poll_id))
        and @rolls.row((poll_id, viewer)) == other.rolls.row((poll_id, viewer))
    }
}
