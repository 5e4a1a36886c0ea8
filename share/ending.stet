// How a closed poll ended. The list of polls and the poll's own page both go by this.
import ./ranked_pairs { Outcome }
import ./turnout { min_ballots }

// Earlier releases counted a poll whatever its turnout, and their results stay as they were
// published. Only those can end in the last two ways.
pub type Ending =
  | undecided
  | counted(read Outcome)
  | counted_with_too_few(read Outcome)  // Its totals can give a ballot away.
  | counted_with_none                   // Its order is only the tiebreak's, so nobody won.

// There's no `outcome` if the poll wasn't counted.
pub fn ending_of(outcome: read Outcome?, ballot_count: Int) -> Ending {
  match outcome {
    none => :undecided
    some(_) if ballot_count == 0 => :counted_with_none
    some(count) if ballot_count < min_ballots => :counted_with_too_few(count)
    some(count) => :counted(count)
  }
}
