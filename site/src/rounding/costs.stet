// Advice on which chain is best. Every chain keeps the rules, so only closeness relies on it.
import ./cheapest {
  are_all_priced, are_detours, are_sound, fares_give_sound_detours, has_no_better_loop, suit,
}
import ./ledger { Ledger, Line, Spot, Step, max_side }
import ./levels { Levels }
import ./ways { Price, cheapest_ways }

// `closest` leaves the least error. `shortest` changes the fewest amounts, and then leaves the
// least error, but goes round the spots that are to be kept if it can.
pub type Aim = closest | shortest(kept: List<Spot>)

// For each step that can be reached, how much more it costs to come by that step than by the
// cheapest way from `start`. A chain is therefore a cheapest one if none of its steps is a detour.
pub fn detours(ledger: Ledger, steps: [Step], start: Line, aim: Aim) -> Map<Step, Int> {
  proved require ledger.has_line(start) and steps.size <= max_side * max_side
  proved require every step in steps { ledger.allows(step) }
  spec has_all = every step: Step {
    if ledger.allows(step) and step.to() != start { steps.has(step) }
  }

  claim if aim == :closest and has_all and has_no_better_loop(ledger) {
    are_sound(result, ledger, start)
  }

  claim never panics

  priced = steps.map(step => (step, cost(ledger, step, aim)))
  fares = cheapest_ways(priced, start, ledger.lines())
  var found = Map<Step, Int>()
  for at, (step, price) in priced {
    invariant are_detours(found, fares, priced[..at])

    before = fares.get(step.from()) else continue
    after = fares.get(step.to()) else continue
    found[step] = before + price - after
  }

  prove every levels: Levels {
    if aim == :closest and has_all and suit(levels, ledger) { are_sound(found, ledger, start) }
  } by {
    prove levels.fit(priced)
    fares_give_sound_detours(found, fares, priced, ledger, start, levels)
  }

  found
}

fn cost(ledger: Ledger, step: Step, aim: Aim) -> Price {
  proved require ledger.allows(step)

  added_error = ledger.unit - 2 * ledger.error(step.spot).abs()

  // A chain can't have more steps than there are lines, and none changes the error by a whole.
  line_count = ledger.height + ledger.width
  toll = 2 * Int(ledger.unit) * line_count
  match aim {
    :closest => added_error
    :shortest(kept) if kept.has(step.spot) => added_error + toll * line_count
    :shortest(_) => added_error + toll
  }
}
