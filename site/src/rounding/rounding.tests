// Three thirds and their total, in a table of one row. Each third is nearest to 33.
fn thirds() -> Ledger {
  Ledger([[100, 100, 100, -300], [-100, -100, -100, 300]], 4, 3)
}

test "rounding each amount by itself leaves a need, and balancing meets it" {
  var ledger = thirds()
  expect ledger.rounded == [[33, 33, 33, -100], [-33, -33, -33, 100]]
  expect ledger.need(:row(0)) == 1
  balance(edit ledger)
  expect ledger.rounded == [[34, 33, 33, -100], [-34, -33, -33, 100]]
}

test "switching one amount brings along the chain that keeps the lines at zero" {
  var ledger = thirds()
  balance(edit ledger)
  steps = switch(edit ledger, Step { spot: Spot { row: 0, column: 2 }, is_up: true }, [])
  expect ledger.rounded == [[33, 33, 34, -100], [-33, -33, -34, 100]]
  expect steps.map(step => (step.spot.row, step.spot.column)) == [(0, 2), (1, 2), (1, 0), (0, 0)]
}

test "a half goes away from zero, and a whole amount has no other way to go" {
  ledger = Ledger([[25, 175, -200], [-25, -175, 200]], 3, 2)
  expect ledger.rounded == [[13, 88, -100], [-13, -88, 100]]
  expect ledger.step_at(Spot { row: 0, column: 2 }) is none
}
