// The only ways to the rolls of formal votes. A member mustn't learn who else is on one, so the
// table is private to this module.
part of state

// An ordinary poll has no roll, so this is 0.
pub fn State.roll_size(self, poll_id: Str) -> Int {
  claim result == @rolls.count_in(:under(poll_id))

  @rolls.count_under(poll_id)
}

pub fn State.is_on_roll(self, poll_id: Str, member_id: Str) -> Bool {
  claim result == (@rolls.row((poll_id, member_id)) is not none)

  @rolls.has((poll_id, member_id))
}

pub fn State.ballots_needed(self, poll_id: Str) -> Int {
  claim result == turnout.ballots_needed(@polls.row(poll_id)?.paper.quorum, @roll_size(poll_id))

  turnout.ballots_needed(@quorum_of(poll_id), @roll_size(poll_id))
}

// Nobody is left off an ordinary poll.
pub fn State.is_left_off(self, poll_id: Str, member_id: Str) -> Bool {
  claim result
    == (@polls.row(poll_id)?.paper.quorum is not none and not @is_on_roll(poll_id, member_id))

  @quorum_of(poll_id) is not none and not @is_on_roll(poll_id, member_id)
}

fn State.quorum_of(self, poll_id: Str) -> Quorum? {
  try @polls.read(poll_id, poll => poll.paper.quorum)
}

pub fn State.save_roll(edit self, poll_id: Str, member_ids: [Text]) {
  for member_id in member_ids { @rolls.put((poll_id, member_id), ()) }
}

// A claim in main.stet lets only `vote_mail.announce` call this.
pub fn State.roll_of(self, poll_id: Str) -> List<Text> {
  @rolls.all().under(poll_id).keys().map(key => key.1)
}
