import random
import ./model
import ./poll { Cell, Count, max_answers, max_count }
import ./samples { MediumPoll, SmallPoll, Spread, figures_of, poll_of, scattered }

test "six equal cells, which would add up to 102, share a hundred" {
  sharing = Sharing(poll_of([[1, 1, 1], [1, 1, 1]]))
  expect figures_of(sharing).sorted() == [16, 16, 17, 17, 17, 17, 33, 33, 34, 50, 50, 100]
}

test "whole percentages and empty cells are left as they are" {
  sharing = Sharing(poll_of([[0, 3], [1, 0], [0, 0]]))
  expect figures_of(sharing) == [0, 75, 25, 0, 0, 0, 75, 25, 0, 25, 75, 100]
  expect sharing.distance() == 0
}

test "one person among billions may get no sprinkle" {
  sharing = Sharing(poll_of([[max_count, 1]]))
  expect figures_of(sharing) == [100, 0, 100, 100, 0, 100]
  expect sharing.rounded(:cell(Cell { row: 0, column: 0 })) == :up
  expect sharing.rounded(:cell(Cell { row: 0, column: 1 })) == :down
  expect sharing.rounded(:row(0)) == :exactly
}

test "the sharing is a closest one of all the honest tables" (small: SmallPoll) {
  sharing = Sharing(small.poll())
  tables = model.honest_tables(sharing.poll.counts)
  expect tables.has(model.Honest { figures: figures_of(sharing), distance: sharing.distance() })
  expect tables.all(other => other.distance >= sharing.distance())
}

test "no honest table is closer, for larger polls either" {
  var rng = random.new(each(0..60))
  (height, width, most) = (2 + rng.below(9), 2 + rng.below(9), 2 + rng.below(500))
  var counts = List.filled(height, List.filled(width, Count(1)))
  for edit row in counts {
    for edit count in row[1..] { count = rng.below(most) }
  }

  expect not model.has_closer_table(counts, figures_of(Sharing(poll_of(counts))))
}

test "nor is one closer when the counts are huge, lopsided or nearly tied" (drawn: MediumPoll) {
  poll = drawn.poll()
  expect not model.has_closer_table(poll.counts, figures_of(Sharing(poll)))
}

test "nor for the largest polls" {
  set_time_limit(120s)
  (height, width) = each((30, 30), (30, 4), (11, 30))
  poll = scattered(height, width, each(Spread.all), each(1, 2))
  expect not model.has_closer_table(poll.counts, figures_of(Sharing(poll)))
}

test "one person in billions decides which cell is rounded up" {
  largest = each(0..30)
  counts = List.filled_by(30, at => Count(max_count - Int(at != largest)))
  expect Sharing(poll_of([counts])).sprinkles(:column(largest)) == 4
}

test "the largest poll is shared, though every cell is nearest to no sprinkles" {
  set_time_limit(120s)
  counts = List.filled(max_answers, List.filled(max_answers, Count(max_count)))
  sharing = Sharing(poll_of(counts))
  expect sharing.poll.cells().sum(cell => sharing.sprinkles(:cell(cell))) == 100
  expect (sharing.poll.figures().count(figure => sharing.sprinkles(figure) == 4)) == 20
}
