// What ballots say about a pair of options.
import ./paper { max_options }

pub type Place = Int where 1 <= it <= max_options

// Each option's place on one ballot, in the order of the paper. Options that share a place are
// tied, and one that was left out has none.
pub type Ranking = List<Place?>

fn prefers(ranking: [Place?], option: Size, rival: Size) -> Bool {
  claim result == (counted_place(ranking, option) < counted_place(ranking, rival))

  some(some(place)) = ranking.get(option) else return false
  some(some(rival_place)) = ranking.get(rival) else return true
  place < rival_place
}

// An omission counts as a place below every other, which all the omissions share.
spec fn counted_place(ranking: [Place?], option: Size) -> Int {
  if option < ranking.size and ranking[option] is some(place) { place } else { max_options + 1 }
}

// How many ballots put `option` above `rival`. The count's claims use this, and not `support`, so
// that a slip in the code can't change them too.
pub spec fn votes_over(rankings: [Ranking], option: Size, rival: Size) -> Int {
  rankings.count(ranking => counted_place(ranking, option) < counted_place(ranking, rival))
}

pub fn support(rankings: [Ranking], option: Size, rival: Size) -> Size {
  claim result == votes_over(rankings, option, rival)

  rankings.count(ranking => prefers(ranking, option, rival))
}

pub spec fn have_same_totals(one: [Ranking], other: [Ranking]) -> Bool {
  every option: Size {
    every rival: Size {
      votes_over(one, option, rival) == votes_over(other, option, rival)
    }
  }
}
