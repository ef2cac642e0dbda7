// Advice on which chain is best. No rule relies on it, since every chain keeps the rules. Costs are
// whole numbers that are kept in floats, which can't overflow.
import ./ledger { Ledger, Line, Spot, Step }

// `closest` leaves the least error. `shortest` changes the fewest amounts, and then leaves the
// least error, but goes round the spots that are to be kept if it can.
pub type Aim = closest | shortest(kept: List<Spot>)

// For each step that can be reached, how much more it costs to come by that step than by the
// cheapest way from `start`. A chain is therefore a cheapest one if none of its steps is a detour.
pub fn detours(ledger: Ledger, steps: [Step], start: Line, aim: Aim) -> Map<Step, F64> {
  proved require every step in steps { ledger.allows(step) }

  priced = steps.map(step => (step, cost(ledger, step, aim)))
  cheapest = cheapest_ways(priced, start, ledger.height + ledger.width)
  var found = Map<Step, F64>()
  for (step, price) in priced {
    before = cheapest.get(step.from()) else continue
    after = cheapest.get(step.to()) else continue
    found[step] = before + price - after
  }

  found
}

fn cost(ledger: Ledger, step: Step, aim: Aim) -> F64 {
  proved require ledger.allows(step)

  unit = F64(ledger.unit)
  added_error = unit - 2.0 * F64(ledger.error(step.spot)).abs()

  // A chain can't have more steps than there are lines, and none changes the error by a whole.
  toll = 2.0 * unit * (F64(ledger.height) + F64(ledger.width))
  match aim {
    :closest => added_error
    :shortest(kept) if kept.has(step.spot) => added_error + toll * F64(ledger.height + ledger.width)
    :shortest(_) => added_error + toll
  }
}

// This is Bellman and Ford's method, since a step that takes back an earlier one has a negative
// cost.
fn cheapest_ways(priced: [(Step, F64)], start: Line, line_count: Int) -> Map<Line, F64> {
  var cheapest = Map<Line, F64>()
  cheapest[start] = 0.0
  for _ in 0..line_count {
    var is_settled = true
    for (step, price) in priced {
      total = (cheapest.get(step.from()) else continue) + price
      if cheapest.get(step.to()) is some(known) and known <= total { continue }
      cheapest[step.to()] = total
      is_settled = false
    }

    if is_settled { break }
  }

  cheapest
}
