import ../samples { MediumPoll, Spread, scattered }
import ./model { Line }

fn split_of(counts: List<People>) -> Split { Split(counts, counts.sum()) }

fn shares(counts: List<People>) -> List<Percent> { split_of(counts).percents }

test shares {
  [58, 82, 92, 20, 45] => [19, 28, 31, 7, 15]
  [10, 10, 10]         => [34, 33, 33]
  [1, 3, 4]            => [12, 38, 50]
  [3, 1, 4]            => [38, 12, 50]
  [1, 0, 299]          => [0, 0, 100]
  [7]                  => [100]
}

fn expect_as_modeled(counts: [Int], draws: [u8]) {
  var split = split_of(counts.map(count => People(count))), line = Line(counts.list())
  expect split.percents.map(it => Int(it)) == line.percents
  closest = split.distance()
  for draw in draws {
    at = Int(draw) % counts.size
    expect split.switch(at, line.kept.map(it => Answer(it))) == line.choose(at)
    expect split.percents.map(it => Int(it)) == line.percents
    expect split.distance() >= closest
  }
}

test "a line and its trades agree with a plain model" (drawn: MediumPoll, draws: List<u8>) {
  for row in drawn.poll().counts {
    if row.sum() > 0 { expect_as_modeled(row.map(count => Int(count)), draws) }
  }
}

test "and so do the longest lines, with counts in the billions" (spread: Spread, seed: u16) {
  counts = scattered(1, 30, spread, seed).counts[0].map(count => Int(count))
  expect_as_modeled(counts, List.filled_by(60, turn => u8.wrap(turn * turn + seed)))
}
