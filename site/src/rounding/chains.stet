// A chain carries one need from a line that has it to a line that can meet it. Each line between
// them has one amount raised and another lowered, so its sum stays as it was.
import ./border { Border, has_way_out }
import ./cheapest {
  are_sound, direct_is_cheapest, has_direct_way_out, has_no_better_loop, is_cheapest,
}
import ./costs { Aim }
import ./ledger { Ledger, Line, Spot, Step }

// Each step starts where the one before it ended, and no amount is changed twice.
pub spec fn is_chain(ledger: Ledger, steps: [Step], from: Line, to: Line) -> Bool {
  (every step in steps { ledger.allows(step) })
    and (every at in 0..steps.size { steps[at].from() == line_after(from, steps[..at]) })
    and line_after(from, steps) == to
    and (every later in 0..steps.size {
      every earlier in 0..later { steps[earlier].spot != steps[later].spot }
    })
}

spec fn line_after(from: Line, steps: [Step]) -> Line {
  if steps.is_empty() { from } else { steps[steps.size - 1].to() }
}

pub data Chain { steps: List<Step>, end: Line }

// Spreads out from `start` a line at a time, until it comes to one that can meet a need.
pub fn find(ledger: Ledger, start: Line, locked: Spot?, aim: Aim) -> Chain {
  proved require ledger.has_line(start) and ledger.need(start) > 0
  claim is_chain(ledger, result.steps, start, result.end)
  claim ledger.has_line(result.end) and ledger.need(result.end) < 0
  claim every step in result.steps { locked != step.spot }
  spec seeks_closest = aim == :closest and locked is none and has_no_better_loop(ledger)
  claim if seeks_closest { is_cheapest(ledger, result.steps) }
  claim terminates
  claim never panics

  var open = ledger.steps().filter(step => locked != step.spot and step.to() != start)
  detours = costs.detours(ledger, open, start, aim)
  var routes = Routes()
  routes[start] = []
  loop {
    invariant routes.has(start) and are_dead_ends(routes, ledger, start, locked)
    invariant leads_to_new_lines(open, routes, ledger, locked)
    invariant if seeks_closest { are_direct(routes, open, detours) }
    decreases open.size

    proof can_go_on(open, routes, ledger, start, locked)
    proof if seeks_closest { can_go_on_directly(open, routes, detours, ledger, start) }
    ways_out = open.filter(step => routes.has(step.from()))
    step = ways_out.min_by(step => detours.get(step) else 0) else never
    prove if seeks_closest { detours.get(step) == 0 }
    route = (routes.get(step.from()) else never) + [step]
    proof if seeks_closest { direct_is_cheapest(detours, ledger, start, route) }
    if ledger.need(step.to()) < 0 { return Chain { steps: route, end: step.to() } }
    routes[step.to()] = route
    open.retain(other => other.to() != step.to())
  }
}

// The steps that lead to each line that a search has reached.
type Routes = Map<Line, List<Step>>

spec fn are_dead_ends(routes: Routes, ledger: Ledger, start: Line, locked: Spot?) -> Bool {
  every line, route in routes {
    ledger.has_line(line)
      and ledger.need(line) >= 0
      and is_chain(ledger, route, start, line)
      and every step in route {
        locked != step.spot and routes.has(step.from()) and routes.has(step.to())
      }
  }
}

spec fn leads_to_new_lines(open: [Step], routes: Routes, ledger: Ledger, locked: Spot?) -> Bool {
  every step: Step {
    open.has(step) == (ledger.allows(step) and locked != step.spot and not routes.has(step.to()))
  }
}

// No route has taken a detour, and each way on from them has been measured.
spec fn are_direct(routes: Routes, open: [Step], detours: Map<Step, Int>) -> Bool {
  (every _, route in routes {
    every step in route { detours.get(step) == 0 }
  })
    and every step in open {
      if routes.has(step.from()) { detours.has(step) }
    }
}

proof fn can_go_on(open: [Step], routes: Routes, ledger: Ledger, start: Line, locked: Spot?) {
  require routes.has(start) and ledger.has_line(start) and ledger.need(start) > 0
  require are_dead_ends(routes, ledger, start, locked)
  require leads_to_new_lines(open, routes, ledger, locked)
  claim any step in open { routes.has(step.from()) }

  border = Border { ledger, inside: routes.keys() }
  has_way_out(border, start, locked)
  prove every spot: Spot {
    if locked != spot and border.pull(spot) > 0 {
      way_out = Step { spot, is_up: ledger.error(spot) < 0 }
      open.has(way_out) and routes.has(way_out.from())
    }
  }
}

proof fn can_go_on_directly(
  open: [Step],
  routes: Routes,
  detours: Map<Step, Int>,
  ledger: Ledger,
  start: Line,
) {
  require routes.has(start) and leads_to_new_lines(open, routes, ledger, none)
  require are_sound(detours, ledger, start) and are_direct(routes, open, detours)
  require any step in open { routes.has(step.from()) }
  claim any step in open { routes.has(step.from()) and detours.get(step) == 0 }
  claim every _, detour in detours { detour >= 0 }
  claim every step in open {
    every next in open {
      if detours.has(step) and step.to() == next.from() { detours.has(next) }
    }
  }

  prove has_direct_way_out(detours, routes.keys(), start)
}

pub fn follow(edit ledger: Ledger, chain: Chain, start: Line) {
  proved require is_chain(ledger, chain.steps, start, chain.end)
  claim ledger.has_passed_need(old ledger, start, chain.end)
  claim ledger.differs_just_at(old ledger, chain.steps)

  for at, step in chain.steps {
    invariant ledger.has_passed_need(old ledger, start, line_after(start, chain.steps[..at]))
    invariant ledger.differs_just_at(old ledger, chain.steps[..at])

    ledger.apply(step)
  }
}
