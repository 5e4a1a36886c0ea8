// A poll that closes with fewer ballots ends undecided, since its totals would give them away.
pub const min_ballots = 3

pub fn is_enough(ballot_count: Int) -> Bool { ballot_count >= min_ballots }
