// Why the fares have settled after as many rounds as there are lines. Measure each fare from its
// line's level. Of those that a step has yet to pass on, the lowest can never fall again, so each
// round finishes with one more line. Nothing in this file runs.
import ./ledger { Line, Step }
import ./levels { Levels }
import ./ways { Fares, Price }

// Whether the fares in `now` have taken this step from the ones in `earlier`.
pub spec fn has_passed_on(earlier: Fares, now: Fares, step: Step, price: Price) -> Bool {
  if earlier.get(step.from()) is some(before) {
    now.get(step.to()) is some(after) and after <= before + price
  } else {
    true
  }
}

pub spec fn are_settled(fares: Fares, priced: [(Step, Price)]) -> Bool {
  every (step, price) in priced { has_passed_on(fares, fares, step, price) }
}

// What a round has done to the fares, once it has tried the first `count` steps.
pub spec fn is_round(earlier: Fares, now: Fares, priced: [(Step, Price)], count: Size) -> Bool {
  count <= priced.size
    and (every line, fare in earlier { now.get(line) is some(lower) and lower <= fare })
    and (every (step, price) in priced[..count] { has_passed_on(earlier, now, step, price) })
    and every floor: Levels {
      if is_floor(floor, earlier, priced) {
        every line, fare in now { earlier.get(line) == fare or fare >= floor.at(line) }
      }
    }
}

// Every fare that has yet to be passed on is at or above a floor.
spec fn is_floor(floor: Levels, fares: Fares, priced: [(Step, Price)]) -> Bool {
  floor.fit(priced) and every (step, price) in priced {
    has_passed_on(fares, fares, step, price) or above(floor, fares, step.from()) >= 0
  }
}

spec fn above(levels: Levels, fares: Fares, line: Line) -> Int {
  (fares.get(line) else 0) - levels.at(line)
}

spec fn is_finished(line: Line, levels: Levels, fares: Fares, priced: [(Step, Price)]) -> Bool {
  fares.has(line) and every (step, price) in priced {
    has_passed_on(fares, fares, step, price)
      or (step.from() != line and above(levels, fares, step.from()) >= above(levels, fares, line))
  }
}

spec fn finished(lines: [Line], levels: Levels, fares: Fares, priced: [(Step, Price)]) -> Int {
  lines.count(line => is_finished(line, levels, fares, priced))
}

pub spec fn have_had_rounds(
  fares: Fares,
  priced: [(Step, Price)],
  lines: [Line],
  rounds: Int,
) -> Bool {
  every levels: Levels {
    if levels.fit(priced) {
      are_settled(fares, priced) or finished(lines, levels, fares, priced) >= rounds
    }
  }
}

pub proof fn one_more_round(
  earlier: Fares,
  now: Fares,
  priced: [(Step, Price)],
  lines: [Line],
  rounds: Int,
) {
  require have_had_rounds(earlier, priced, lines, rounds) and not are_settled(earlier, priced)
  require is_round(earlier, now, priced, priced.size)
  require every line, _ in earlier { lines.has(line) }
  claim have_had_rounds(now, priced, lines, rounds + 1)

  prove every levels: Levels {
    if levels.fit(priced) {
      finished(lines, levels, now, priced) > finished(lines, levels, earlier, priced)
    }
  } by {
    finishes_a_line(earlier, now, priced, lines, levels)
  }
}

proof fn finishes_a_line(
  earlier: Fares,
  now: Fares,
  priced: [(Step, Price)],
  lines: [Line],
  levels: Levels,
) {
  require levels.fit(priced) and not are_settled(earlier, priced)
  require is_round(earlier, now, priced, priced.size)
  require every line, _ in earlier { lines.has(line) }
  claim finished(lines, levels, now, priced) > finished(lines, levels, earlier, priced)

  waiting = priced.filter(((step, price)) => not has_passed_on(earlier, earlier, step, price))
  prove waiting.size > 0
  lowest = lowest_of(waiting.map(((step, _)) => step.from()), levels, earlier)
  height = above(levels, earlier, lowest)
  floor = Levels.raised(levels, height, [])
  prove every line: Line { floor.at(line) == levels.at(line) + height }
  prove is_floor(floor, earlier, priced)
  prove every line, fare in now {
    earlier.get(line) == fare or above(levels, now, line) >= height
  }

  prove is_finished(lowest, levels, now, priced)
    and not is_finished(lowest, levels, earlier, priced)
  prove every line in lines {
    if is_finished(line, levels, earlier, priced) { is_finished(line, levels, now, priced) }
  }
}

spec fn lowest_of(lines: [Line], levels: Levels, fares: Fares) -> Line {
  require lines.size > 0
  claim lines.has(result)
  claim every line in lines { above(levels, fares, result) <= above(levels, fares, line) }

  if lines.size == 1 { return lines[0] }
  other = lowest_of(lines[1..], levels, fares)
  if above(levels, fares, other) < above(levels, fares, lines[0]) { other } else { lines[0] }
}
