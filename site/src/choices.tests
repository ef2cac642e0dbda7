import ./samples { poll_of }

test "choices that aren't in the poll, or have no other rounding, are skipped" {
  closest = Sharing(poll_of([[1, 2]]))
  chosen = replay(closest, [:row(5), :everyone, :column(0), :column(2)])
  expect chosen.kept == [:column(0)] and chosen.sharing.sprinkles(:column(0)) == 34
}
