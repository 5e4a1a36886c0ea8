// How many people a reminder reaches.
//
// Someone who has left the club isn't mailed, so the true number would show a chair whether they
// had voted. This works from the turnout alone, and gives a range if that doesn't settle it.

pub data Headcount { fewest: Int, most: Int }

// The people on a roll. It leaves out those who left without ever accepting their invitation.
pub data Census {
  active: Size,    // They're mailed unless they've voted.
  invited: Size,   // They're mailed, and can't have voted.
  departed: Size,  // They aren't mailed, and may have voted before they left.
}

pub fn Census.headcount(self, ballot_count: Int) -> Headcount {
  // However the ballots are really split, the number who are mailed is in the range.
  claim every by_active in 0..=@active {
    if 0 <= ballot_count - by_active <= @departed {
      result.fewest <= @invited + @active - by_active <= result.most
    }
  }

  // Each end comes from a split that could be the real one, so the range is no wider than it must
  // be.
  claim if 0 <= ballot_count <= @active + @departed {
    @could_reach(result.fewest, ballot_count) and @could_reach(result.most, ballot_count)
  }

  Headcount {
    fewest: @invited + @active - min(ballot_count, @active),
    most: @invited + @active - max(ballot_count - @departed, 0),
  }
}

spec fn Census.could_reach(self, people: Int, ballot_count: Int) -> Bool {
  by_active = @invited + @active - people
  0 <= by_active <= @active and 0 <= ballot_count - by_active <= @departed
}

pub fn Headcount.is_exact(self) -> Bool { @fewest == @most }

pub fn Headcount.in_words(self) -> Text {
  if @is_exact() { @most.with_noun("person", "people") } else { "{@fewest} to {@most} people" }
}
