// Proves that no honest line is closer to the truth than the one that's rounded by rank. There's a
// bar that every fraction that's rounded up reaches, and that none that's rounded down passes. So
// what a share gains in closeness by going up, its partner loses at least as much of by going down.
import ./split { Split }

pub proof fn by_rank_is_closest(best: Split, other: Split) {
  require best.is_by_rank() and other.counts == best.counts
  claim best.distance_within(best.counts.size) <= other.distance_within(best.counts.size)

  spec bar = largest_shortfall(best, best.counts.size)
  prove every at in 0..best.counts.size {
    best.excess(at) <= 0 or best.excess(at) <= best.people - bar
  } by {
    clears_the_bar(best, at)
  }

  costs_so_far(best, other, bar, best.counts.size)
}

// The largest fraction that's rounded down, among the first `size` shares.
spec fn largest_shortfall(split: Split, size: Size) -> Int {
  require size <= split.counts.size
  claim result >= 0 and every at in 0..size { result >= -split.excess(at) }
  claim result == 0 or any at in 0..size { result == -split.excess(at) }

  if size == 0 {
    0
  } else {
    max(largest_shortfall(split, size - 1), -split.excess(size - 1))
  }
}

proof fn clears_the_bar(best: Split, up: Size) {
  require best.is_by_rank() and up < best.counts.size
  claim if best.excess(up) > 0 {
    best.excess(up) <= best.people - largest_shortfall(best, best.counts.size)
  }
}

proof fn costs_so_far(best: Split, other: Split, bar: Int, size: Size) {
  require other.counts == best.counts and size <= best.counts.size
  require every at in 0..best.counts.size {
    -bar <= best.excess(at) and (best.excess(at) <= 0 or best.excess(at) <= best.people - bar)
  }

  claim other.distance_within(size) - best.distance_within(size)
    >= (other.percents[..size].sum() - best.percents[..size].sum()) * (best.people - 2 * bar)

  if size == 0 { return }
  costs_so_far(best, other, bar, size - 1)
  spec gain = other.percents[size - 1] - best.percents[size - 1]
  prove -1 <= gain <= 1
  prove other.excess(size - 1).abs() - best.excess(size - 1).abs() >= gain * (best.people - 2 * bar)
}
