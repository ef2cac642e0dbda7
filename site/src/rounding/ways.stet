// Finds the least that it costs to get to each line.
import ./ledger { Line, Step, max_side, max_unit }
import ./levels { Levels, are_paid_in_full }
import ./settling { are_settled, have_had_rounds, is_round, one_more_round }

const max_lines = 2 * max_side
const max_steps = max_side * max_side
const max_price = max_unit * (1 + 2 * max_lines * max_lines)

pub type Price = Int where -max_unit <= it <= max_price

// These limits are loose, and only there to show that no sum overflows.
pub type Fare = Int where -max_unit * max_steps * max_lines <= it <= max_price * max_lines

pub type Fares = Map<Line, Fare>

// This is Bellman and Ford's method, since a step that takes back an earlier one has a negative
// cost.
pub fn cheapest_ways(priced: [(Step, Price)], start: Line, lines: [Line]) -> Fares {
  proved require priced.size <= max_steps and lines.size <= max_lines
  proved require lines.has(start) and every (step, _) in priced { lines.has(step.to()) }
  claim result.get(start) is some(fare) and fare <= 0
  claim are_paid_in_full(result, priced, start)
  claim if any levels: Levels { levels.fit(priced) } { are_settled(result, priced) }
  claim never panics

  var cheapest = Fares()
  cheapest[start] = 0
  for round in 0..lines.size {
    invariant are_bounded(cheapest, lines, round * max_steps)
    invariant cheapest.get(start) is some(fare) and fare <= 0
    invariant are_paid_in_full(cheapest, priced, start)
    invariant have_had_rounds(cheapest, priced, lines, round)

    spec earlier = cheapest
    var is_settled = true
    for at, (step, price) in priced {
      invariant are_bounded(cheapest, lines, round * max_steps + at)
      invariant are_paid_in_full(cheapest, priced, start)
      invariant is_round(earlier, cheapest, priced, at)
      invariant if is_settled { cheapest == earlier } else { not are_settled(earlier, priced) }

      total = (cheapest.get(step.from()) else continue) + price
      if cheapest.get(step.to()) is some(known) and known <= total { continue }
      proof pigeonhole(
        cheapest.keys() + if cheapest.has(step.to()) { [] } else { [step.to()] },
        line => line,
        lines,
      )
      cheapest[step.to()] = total
      is_settled = false
    }

    if is_settled { break }
    proof one_more_round(earlier, cheapest, priced, lines, round)
  }

  cheapest
}

spec fn are_bounded(fares: Fares, lines: [Line], changes: Int) -> Bool {
  every line, fare in fares {
    lines.has(line) and -max_unit * changes <= fare <= max_price * (fares.size - 1)
  }
}
