import random
import ./ranking { Place, rankings_of }
import ./victories { current_rule, describe, letter }

fn order_of(outcome: Outcome) -> Text { outcome.order.map(letter).join(" ") }

fn skipped(outcome: Outcome) -> List<Text> {
  outcome.steps.filter(step => not step.is_locked).map(step => {
    "{describe(step.victory)} for {step.settled_by.map(describe).join(", ")}"
  })
}

// This is the textbook choice of Tennessee's capital, where A is Memphis and B is Nashville.
test "the option with the most first places comes last if most people dislike it" (
  rule: TiebreakRule,
) {
  rankings = rankings_of(4, [(42, "A B C D"), (26, "B C D A"), (15, "C D B A"), (17, "D C B A")])
  outcome = count(rankings, [0, 1, 2, 3], rule)
  expect order_of(outcome) == "B C D A" and skipped(outcome).is_empty()
}

test "the weakest victory in a loop is skipped" (rule: TiebreakRule) {
  outcome = count(rankings_of(3, [(4, "A B C"), (3, "B C A"), (2, "C A B")]), [2, 1, 0], rule)
  expect order_of(outcome) == "A B C" and skipped(outcome) == ["CA 5-4 for AB 6-3, BC 7-2"]
}

test "the tiebreak decides a loop of equal victories" (rule: TiebreakRule) {
  rankings = rankings_of(3, [(1, "A B C"), (1, "B C A"), (1, "C A B")])
  expect order_of(count(rankings, [0, 1, 2], rule)) == "A B C"
  expect order_of(count(rankings, [1, 2, 0], rule)) == "B C A"
  expect order_of(count(rankings, [0, 2, 1], :by_winner)) == "C A B"
  expect order_of(count(rankings, [0, 2, 1], :by_loser)) == "A B C"
}

test "with no ballots, the order is the tiebreak" (rule: TiebreakRule) {
  expect order_of(count([], [2, 0, 3, 1], rule)) == "C A D B"
}

test "a draw never overrules a victory" {
  // C beats A, and both draw with B. The tiebreak would put A above B, and B above C.
  rankings = rankings_of(3, [(1, "C A B"), (1, "B C A")])
  (older, newer) = (count(rankings, [0, 1, 2], :by_winner), count(rankings, [0, 1, 2], :by_loser))
  expect order_of(older) == "C A B" and skipped(older) == ["BC 1-1 for CA 2-0, AB 1-1"]
  expect order_of(newer) == "B C A" and skipped(newer) == ["AB 1-1 for BC 1-1, CA 2-0"]
}

// ## Generated polls

type OptionCount = Int where 2 <= it <= 5
type VoterCount = Int where 0 <= it <= 9

// So few voters make plenty of loops, draws and equal victories.
pub fn random_poll(seed: u32, option_count: Size, voters: Size) -> (List<Ranking>, Tiebreak) {
  var rng = random.new(seed), tiebreak: List<Size> = List.filled_by(option_count, option => option)
  rng.shuffle(edit tiebreak)
  rankings = List.filled_by(voters, _ => {
    List.filled_by(option_count, _ => Place.of(rng.below(option_count + 1)))
  })

  (rankings, tiebreak)
}

pub fn every_order(option_count: Size) -> List<List<Size>> {
  if option_count == 0 { return [[]] }
  newest: Size = option_count - 1
  every_order(newest).flat_map(shorter => {
    List.filled_by(option_count, at => shorter[..at] + [newest] + shorter[at..])
  })
}

// Ranked pairs has a second definition, with no locks or loops in it. Of any two orders, the better
// is the one that agrees with the strongest victory on which they differ.
test "the order is the best of all possible orders" (
  seed: u32,
  options: OptionCount,
  voters: VoterCount,
  rule: TiebreakRule,
) {
  (rankings, tiebreak) = random_poll(seed, options, voters)
  strongest_first = victories.strongest_first(rankings, tiebreak, rule)
  orders = every_order(options)
  best = orders.max_by(order => {
    strongest_first.map(
      it => order.first_where(option => option == it.winner or option == it.loser) == it.winner
    )
  })

  expect best == count(rankings, tiebreak, rule).order
}

type LoopSize = Int where 2 <= it <= 30

// Each voter starts at a different option, and goes once around the same ring.
test "the top of the tiebreak wins any single loop that's perfectly even" (
  seed: u32,
  size: LoopSize,
) {
  (_, tiebreak) = random_poll(seed, size, 0)
  rankings: List<Ranking> = List.filled_by(size, voter => {
    List.filled_by(size, option => Place.of(1 + (voter + option) % size))
  })

  expect count(rankings, tiebreak, current_rule).order[0] == tiebreak[0]
}

test "the order in which ballots came makes no difference" (
  seed: u32,
  options: OptionCount,
  voters: VoterCount,
  rule: TiebreakRule,
) {
  (rankings, tiebreak) = random_poll(seed, options, voters)
  expect count(rankings, tiebreak, rule) == count(rankings.reversed(), tiebreak, rule)
}

test "the largest paper has one step for each pair" {
  (rankings, tiebreak) = random_poll(1, 30, 2_000)
  expect count(rankings, tiebreak, current_rule).steps.size == 435
}
