// The victories that have been locked in so far, and what follows from them.
import ./victories { Victory }

// Victories that lead from one option to another, as in A beat B, and B beat C.
pub type Chain = List<Victory>

pub spec fn leads(chain: [Victory], from: Size, to: Size) -> Bool {
  if chain.is_empty() { return from == to }
  chain[0].winner == from
    and chain[chain.size - 1].loser == to
    and every i in 1..chain.size { chain[i - 1].loser == chain[i].winner }
}

// `chains[a][b]` is the first chain that led from a to b. Victories are locked in from strongest to
// weakest, so no later chain between the two has a stronger weakest link.
pub type Locks {
  pub readonly option_count: Size,
  pub readonly locked: List<Victory>,
  pub readonly chains: List<List<Chain?>>,
}
  claim @chains.size == @option_count and every row in @chains { row.size == @option_count }
  claim every a in 0..@option_count { @chains[a][a] is not none }
  // Each chain is made of victories that are locked in.
  claim every a in 0..@option_count {
    every b in 0..@option_count {
      if @chains[a][b] is some(chain) {
        leads(chain, a, b) and every link in chain { @locked.has(link) }
      }
    }
  }
  // No chain is missed.
  claim every victory in @locked {
    victory.winner < @option_count
      and victory.loser < @option_count
      and @chains[victory.winner][victory.loser] is not none
  }
  claim every a in 0..@option_count {
    every b in 0..@option_count {
      every c in 0..@option_count {
        if @chains[a][b] is not none and @chains[b][c] is not none { @chains[a][c] is not none }
      }
    }
  }
  // There's never a loop.
  claim every a in 0..@option_count {
    every b in 0..@option_count { a == b or @chains[a][b] is none or @chains[b][a] is none }
  }

pub fn Locks.new(option_count: Size) -> Locks {
  claim result.option_count == option_count and result.locked.is_empty()

  chains: List<List<Chain?>> = List.filled_by(option_count, from => {
    List.filled_by(option_count, to => if from == to { some(List<Victory>()) } else { none })
  })

  Locks { option_count, locked: [], chains }
}

pub fn Locks.lock_in(edit self, victory: Victory) {
  require victory.winner < @option_count and victory.loser < @option_count
  require @chains[victory.loser][victory.winner] is none
  claim @option_count == old @option_count and @locked == old @locked + [victory]

  @chains = List.filled_by(@option_count, from => {
    List.filled_by(@option_count, to => @chain_with(victory, from, to))
  })

  @locked.push(victory)
}

// The chain that there would be between two options if `victory` were locked in too.
fn Locks.chain_with(self, victory: Victory, from: Size, to: Size) -> Chain? {
  if @chains[from][to] is some(earlier) { return earlier }
  to_winner = try @chains[from][victory.winner]
  from_loser = try @chains[victory.loser][to]
  to_winner + [victory] + from_loser
}

// The options from first to last, once every pair has been settled.
pub fn Locks.order(self) -> List<Size> {
  proved require every a in 0..@option_count {
    every b in 0..a { @chains[a][b] is not none or @chains[b][a] is not none }
  }

  claim @is_in_order(result, @option_count)
  claim every victory in @locked {
    victory.winner == victory.loser or comes_before(result, victory.winner, victory.loser)
  }

  // An option comes first unless it has lost to another, and last unless it has won.
  claim every option in 0..@option_count { result.first() == option or @has_lost(option) }
  claim every option in 0..@option_count { result.last() == option or @has_won(option) }

  var order = List<Size>()
  for option in 0..@option_count {
    invariant @is_in_order(order, option)

    first_behind = order.find_where(rival => @chains[option][rival] is not none)
    order.insert(first_behind else order.size, option)
  }

  prove every i in 1..order.size { @has_lost(order[i]) } by {
    ends_of_chain(self, order[0], order[i])
  }

  prove every i in 0..order.size - 1 { @has_won(order[i]) } by {
    ends_of_chain(self, order[i], order[order.size - 1])
  }

  order
}

// `order` has each of the first `count` options once, with a chain from each to all that follow it.
pub spec fn Locks.is_in_order(self, order: [Size], count: Size) -> Bool {
  order.size == count
    and count <= @option_count
    and (every option in order { option < count })
    and (every option in 0..count { order.has(option) })
    and every j in 0..count {
      every i in 0..j {
        order[i] != order[j] and @chains[order[i]][order[j]] is not none
      }
    }
}

pub spec fn comes_before(order: [Size], option: Size, rival: Size) -> Bool {
  every i, one in order {
    every j, other in order {
      if one == option and other == rival { i < j }
    }
  }
}

pub spec fn Locks.has_won(self, option: Size) -> Bool {
  any victory in @locked { victory.winner == option }
}

pub spec fn Locks.has_lost(self, option: Size) -> Bool {
  any victory in @locked { victory.loser == option }
}

proof fn ends_of_chain(locks: Locks, from: Size, to: Size) {
  require from < locks.option_count and to < locks.option_count and from != to
  require locks.chains[from][to] is not none
  claim locks.has_won(from) and locks.has_lost(to)
}
