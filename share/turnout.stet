// How many ballots a poll needs. A form shows the message that follows each `where`.

// A poll that closes with fewer ballots ends undecided, since its totals would give them away.
pub const min_ballots = 3

pub type QuorumBallots = Int where it >= min_ballots, "Enter a whole number of ballots, from 3 up."
pub type QuorumPercent = Int where 1 <= it <= 100, "Enter a whole percentage from 1 to 100."

// A formal vote's quorum, as the chair wrote it.
pub type Quorum = ballots(QuorumBallots) | percent(QuorumPercent)

// An ordinary poll has no quorum.
pub fn ballots_needed(quorum: Quorum?, roll_size: Int) -> Int {
  claim result >= 3
  claim match quorum {
    none => result == 3
    some(:ballots(count)) => result == count

    // It's the fewest ballots, from three up, that make that share of the roll.
    some(:percent(share)) =>
      result * 100 >= share * roll_size and (result == 3 or (result - 1) * 100 < share * roll_size)
  }

  match quorum {
    none => min_ballots
    some(:ballots(count)) => count
    some(:percent(share)) => max(min_ballots, (share * roll_size).ceil_div(100))
  }
}

// What comes of a chair's closing a poll by hand.
pub type EarlyClosing = counted | undecided | refused

// An ordinary poll has no roll.
pub fn early_closing(ballot_count: Int, needed: Int, roll_size: Int?) -> EarlyClosing {
  if ballot_count < needed { return :undecided }
  if roll_size is some(everyone) and ballot_count < everyone { :refused } else { :counted }
}

pub const why_it_stays_open =
  "This vote has met its quorum, so it can't close early unless the whole roll has voted."
