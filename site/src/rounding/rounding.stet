// Rounds a ledger so that its lines still add up, and finds the other ways of doing so.
import ./border { Border, needs_cancel }
import ./chains
import ./cheapest { has_no_better_loop }
import ./closest {
  cheapest_leaves_no_better_loop, distance, nearest_has_no_better_loop, none_is_closer,
}
import ./ledger { Ledger, Spot, Step }

// Meets every need by a cheapest chain. From the nearest rounding, that leaves the least error that
// a balanced ledger can have.
pub fn balance(edit ledger: Ledger) {
  proved require ledger.is_nearest()
  claim ledger.matches(old ledger) and ledger.is_balanced()
  claim every other: Ledger {
    if ledger.matches(other) and other.is_balanced() { distance(ledger) <= distance(other) }
  } by {
    none_is_closer(ledger, other)
  }

  claim terminates
  claim never panics

  proof nearest_has_no_better_loop(ledger)
  lines = ledger.lines()
  for at, line in lines {
    while ledger.need(line) > 0 {
      // A chain only ends at a line that can meet it, so no earlier line gets a need again.
      invariant every done in lines[..at] { ledger.need(done) <= 0 }

      // And the rounding is always a closest one for the needs that have been met so far.
      invariant has_no_better_loop(ledger)
      decreases ledger.need(line)

      chain = chains.find(ledger, line, none, :closest)
      spec before = ledger
      chains.follow(edit ledger, chain, line)
      proof cheapest_leaves_no_better_loop(before, ledger, chain.steps)
    }
  }

  proof needs_cancel(Border { ledger, inside: lines })
}

// Takes one step, and then the chain that makes the lines add up again. Returns all of those steps.
pub fn switch(edit ledger: Ledger, first: Step, kept: List<Spot>) -> List<Step> {
  proved require ledger.is_balanced() and ledger.allows(first)
  claim ledger.matches(old ledger) and ledger.is_balanced()
  claim result.first() == first
  claim chains.is_chain(old ledger, result, first.from(), first.from())
  claim ledger.differs_just_at(old ledger, result)
  claim terminates
  claim never panics

  ledger.apply(first)
  chain = chains.find(ledger, first.to(), first.spot, :shortest(kept))
  chains.follow(edit ledger, chain, first.to())
  [first] + chain.steps
}
