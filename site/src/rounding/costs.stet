// Advice on which chain is best. Every chain keeps the rules, so only closeness relies on it.
import ./ledger { Ledger, Line, Spot, Step, max_side, max_unit }
import ./ways { Price, cheapest_ways }

// `closest` leaves the least error. `shortest` changes the fewest amounts, and then leaves the
// least error, but goes round the spots that are to be kept if it can.
pub type Aim = closest | shortest(kept: List<Spot>)

// For each step that can be reached, how much more it costs to come by that step than by the
// cheapest way from `start`. A chain is therefore a cheapest one if none of its steps is a detour.
pub fn detours(ledger: Ledger, steps: [Step], start: Line, aim: Aim) -> Map<Step, Int> {
  proved require ledger.has_line(start) and steps.size <= max_side * max_side
  proved require every step in steps { ledger.allows(step) }
  claim never panics

  priced = steps.map(step => (step, cost(ledger, step, aim)))
  cheapest = cheapest_ways(priced, start, ledger.lines())
  var found = Map<Step, Int>()
  for (step, price) in priced {
    before = cheapest.get(step.from()) else continue
    after = cheapest.get(step.to()) else continue
    found[step] = before + price - after
  }

  found
}

fn cost(ledger: Ledger, step: Step, aim: Aim) -> Price {
  proved require ledger.allows(step)

  added_error = ledger.unit - 2 * ledger.error(step.spot).abs()

  // A chain can't have more steps than there are lines, and none changes the error by a whole.
  line_count = ledger.height + ledger.width
  toll = 2 * Int(ledger.unit) * line_count
  match aim {
    :closest => added_error
    :shortest(kept) if kept.has(step.spot) => added_error + toll * line_count
    :shortest(_) => added_error + toll
  }
}
