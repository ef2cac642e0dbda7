// Why a chain that takes no detour leaves no loop that would lower the error. The fares from its
// start become the new levels. Nothing in this file runs.
import ./ledger { Ledger, Line, Step }
import ./levels { Levels, are_paid_in_full }
import ./settling { are_settled }
import ./ways { Fares, Price }

// How much further from its exact amount a step leaves a spot.
pub spec fn added_error(ledger: Ledger, step: Step) -> Int {
  require ledger.has(step.spot)

  ledger.unit - 2 * ledger.error(step.spot).abs()
}

pub spec fn suit(levels: Levels, ledger: Ledger) -> Bool {
  every step: Step {
    if ledger.allows(step) { levels.climb(step) <= added_error(ledger, step) }
  }
}

pub spec fn has_no_better_loop(ledger: Ledger) -> Bool {
  opaque
  any levels: Levels { suit(levels, ledger) }
}

// The steps cost just what they climb, so no other way between their ends can cost less.
pub spec fn is_cheapest(ledger: Ledger, steps: [Step]) -> Bool {
  opaque
  any levels: Levels {
    suit(levels, ledger) and every step in steps {
      ledger.allows(step) and levels.climb(step) == added_error(ledger, step)
    }
  }
}

// What a search needs to know of its detours.
pub spec fn are_sound(detours: Map<Step, Int>, ledger: Ledger, start: Line) -> Bool {
  opaque
  are_measured_from_levels(detours, ledger)
    and cover_all_ways(detours, ledger, start)
    and every inside: List<Line> { has_direct_way_out(detours, inside, start) }
}

spec fn are_measured_from_levels(detours: Map<Step, Int>, ledger: Ledger) -> Bool {
  any levels: Levels {
    suit(levels, ledger) and every step, detour in detours {
      ledger.allows(step) and detour == added_error(ledger, step) - levels.climb(step)
    }
  }
}

spec fn cover_all_ways(detours: Map<Step, Int>, ledger: Ledger, start: Line) -> Bool {
  every step: Step {
    if ledger.allows(step) and step.to() != start {
      (if step.from() == start { detours.has(step) }) and every earlier, _ in detours {
        if earlier.to() == step.from() { detours.has(step) }
      }
    }
  }
}

pub spec fn has_direct_way_out(detours: Map<Step, Int>, inside: [Line], start: Line) -> Bool {
  if inside.has(start) and (any step, _ in detours { not inside.has(step.to()) }) {
    any step, detour in detours {
      detour == 0 and inside.has(step.from()) and not inside.has(step.to())
    }
  } else {
    true
  }
}

// Every step but those that go back to the start, at the error that it adds.
pub spec fn are_all_priced(priced: [(Step, Price)], ledger: Ledger, start: Line) -> Bool {
  (every (step, price) in priced { ledger.allows(step) and price == added_error(ledger, step) })
    and every step: Step {
      if ledger.allows(step) and step.to() != start {
        any (other, _) in priced { other == step }
      }
    }
}

pub spec fn are_detours(detours: Map<Step, Int>, fares: Fares, priced: [(Step, Price)]) -> Bool {
  (every (step, _) in priced {
    if fares.has(step.from()) and fares.has(step.to()) { detours.has(step) }
  })
    and every step, detour in detours {
      fares.get(step.from()) is some(before)
        and fares.get(step.to()) is some(after)
        and any (other, price) in priced { other == step and detour == before + price - after }
    }
}

pub proof fn fares_give_sound_detours(
  detours: Map<Step, Int>,
  fares: Fares,
  priced: [(Step, Price)],
  ledger: Ledger,
  start: Line,
  levels: Levels,
) {
  require suit(levels, ledger) and are_all_priced(priced, ledger, start)
  require are_settled(fares, priced) and are_paid_in_full(fares, priced, start)
  require fares.get(start) is some(fare) and fare <= 0
  require are_detours(detours, fares, priced)
  claim are_sound(detours, ledger, start)

  // The lines that have no fare go so high that any step down from them is cheap enough.
  lift = highest(fares.keys(), fares, levels)
  lifted = Levels.raised(levels, lift, [])
  next = Levels.set(lifted, fares)
  prove every line: Line {
    next.at(line) == if fares.get(line) is some(fare) { fare } else { levels.at(line) + lift }
  }

  prove levels.fit(priced)
  prove suit(next, ledger)
  prove cover_all_ways(detours, ledger, start)
  prove every inside: List<Line> { has_direct_way_out(detours, inside, start) } by {
    some_way_out_is_direct(detours, fares, priced, next, inside, start)
  }
}

// If every way out were a detour, the lines outside could all be higher than their fares.
proof fn some_way_out_is_direct(
  detours: Map<Step, Int>,
  fares: Fares,
  priced: [(Step, Price)],
  levels: Levels,
  inside: List<Line>,
  start: Line,
) {
  require levels.fit(priced) and every line, fare in fares { levels.at(line) == fare }
  require are_settled(fares, priced) and are_paid_in_full(fares, priced, start)
  require fares.get(start) is some(fare) and fare <= 0
  require are_detours(detours, fares, priced)
  require every step, detour in detours {
    every (other, price) in priced {
      if other == step { detour == price - levels.climb(step) }
    }
  }

  claim has_direct_way_out(detours, inside, start)

  if has_direct_way_out(detours, inside, start) { return }
  reached = inside.filter(line => fares.has(line))
  higher = Levels.raised(levels, 1, reached)
  prove every line: Line {
    higher.at(line) == levels.at(line) + Int(not (inside.has(line) and fares.has(line)))
  }

  prove higher.fit(priced)
}

// A chain that's made of steps that aren't detours is a cheapest one.
pub proof fn direct_is_cheapest(
  detours: Map<Step, Int>,
  ledger: Ledger,
  start: Line,
  steps: [Step],
) {
  require are_sound(detours, ledger, start) and every step in steps { detours.get(step) == 0 }
  claim is_cheapest(ledger, steps)
}

spec fn highest(lines: [Line], fares: Fares, levels: Levels) -> Int {
  claim every line in lines { (fares.get(line) else 0) - levels.at(line) <= result }

  line = lines.first() else return 0
  max((fares.get(line) else 0) - levels.at(line), highest(lines[1..], fares, levels))
}
