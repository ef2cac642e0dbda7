// Give each line a level. If no step climbs more than it costs, then no loop of steps can cost less
// than nothing, since a loop ends at the level where it began. Nothing in this file runs.
import ./ledger { Line, Step }
import ./ways { Fares, Price }

// `raised` lifts every line but those that are listed. `set` gives a line its fare, if it has one.
pub spec type Levels = flat | raised(Levels, Int, List<Line>) | set(Levels, Fares)

pub spec fn Levels.at(self, line: Line) -> Int {
  match self {
    :flat => 0
    :raised(base, lift, spared) => base.at(line) + if spared.has(line) { 0 } else { lift }
    :set(base, fares) => if fares.get(line) is some(fare) { fare } else { base.at(line) }
  }
}

pub spec fn Levels.climb(self, step: Step) -> Int { @at(step.to()) - @at(step.from()) }

pub spec fn Levels.fit(self, priced: [(Step, Price)]) -> Bool {
  every (step, price) in priced { @climb(step) <= price }
}

// No fare is less than the climb to its line.
pub spec fn are_paid_in_full(fares: Fares, priced: [(Step, Price)], start: Line) -> Bool {
  every levels: Levels {
    if levels.fit(priced) {
      every line, fare in fares { fare >= levels.at(line) - levels.at(start) }
    }
  }
}
