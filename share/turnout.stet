// Whether a poll has so few ballots that its totals are likely to give one away.
pub fn is_revealing(ballot_count: Int) -> Bool { ballot_count is 1 | 2 }
