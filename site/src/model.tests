// A slow, plain model, written from the brief. It tries every way of rounding the cells.
import ./poll { Count }

// A table with its totals: each cell, then each row, then each column, and then everyone.
pub fn with_totals(cells: [List<Int>]) -> List<Int> {
  rows = cells.map(row => row.sum())
  columns = List.filled_by(cells[0].size, column => cells.sum(row => row[column]))
  cells.flat_map(row => row) + rows + columns + [rows.sum()]
}

// `distance` is in points, multiplied by the number of people.
pub data Honest { figures: List<Int>, distance: Int }

pub fn honest_tables(counts: [List<Count>]) -> List<Honest> {
  people = with_totals(counts.map(row => row.map(count => Int(count))))
  total = people[people.size - 1]
  width = counts[0].size
  var found = List<Honest>()
  for raised in 0..(1 << (counts.size * width)) {
    figures = with_totals(List.filled_by(counts.size, row => {
      List.filled_by(width, column => {
        100 * counts[row][column] / total + ((raised >> (row * width + column)) & 1)
      })
    }))

    gaps = List.filled_by(figures.size, at => (figures[at] * total - 100 * people[at]).abs())
    if gaps.all(gap => gap < total) { found.push(Honest { figures, distance: gaps.sum() }) }
  }

  found
}

// For a table that's too large to try every rounding of. Any two honest tables differ by loops of
// changes, so one is closest just if no loop lowers its distance. This finds the cheapest loops by
// Floyd and Warshall's method.
pub fn has_closer_table(counts: [List<Count>], figures: [Int]) -> Bool {
  people = with_totals(counts.map(row => row.map(count => Int(count))))
  total = people[people.size - 1]
  ends = ends_of_figures(counts.size, counts[0].size)
  size = counts.size + counts[0].size + 2
  var cost = List.filled(size, List.filled(size, 1000 * total))
  for at, (from, to) in ends {
    excess = figures[at] * total - 100 * people[at]
    if excess < 0 { cost[from][to] = total + 2 * excess }
    if excess > 0 { cost[to][from] = total - 2 * excess }
  }

  for via in 0..size {
    for from in 0..size {
      for to in 0..size {
        cost[from][to] = min(cost[from][to], cost[from][via] + cost[via][to])
      }

      if cost[from][from] < 0 { return true }
    }
  }

  false
}

// How many kept figures a change moves, how many figures in all, and how much distance it adds.
pub type Rank = (Int, Int, Int)

// The rank of the best loop of changes that rounds one figure the other way, in a table of any
// size. It keeps finding better ways from one end of that figure to the other until there are none.
pub fn best_change(counts: [List<Count>], figures: [Int], wanted: Int, kept: [Int]) -> Rank? {
  people = with_totals(counts.map(row => row.map(count => Int(count))))
  total = people[people.size - 1]
  var changes = Map<Int, (Int, Int, Rank)>()
  for at, (from, to) in ends_of_figures(counts.size, counts[0].size) {
    excess = figures[at] * total - 100 * people[at]
    rank = (Int(kept.has(at)), 1, total - 2 * excess.abs())
    if excess < 0 { changes[at] = (from, to, rank) }
    if excess > 0 { changes[at] = (to, from, rank) }
  }

  (end, start, first) = try changes.swap_remove(wanted)
  var best = Map<Int, Rank>(), is_settled = false
  best[start] = first
  while not is_settled {
    is_settled = true
    for _, (from, to, rank) in changes {
      so_far = best.get(from) else continue
      further = (so_far.0 + rank.0, so_far.1 + rank.1, so_far.2 + rank.2)
      if best.get(to) is some(known) and known <= further { continue }
      best[to] = further
      is_settled = false
    }
  }

  best.get(end)
}

// Sprinkles flow from a jar to the rows, through the cells to the columns, and on to a box.
fn ends_of_figures(height: Int, width: Int) -> List<(Int, Int)> {
  (jar, box) = (height + width, height + width + 1)
  List.filled_by(height * width, at => (at / width, height + at % width))
    + List.filled_by(height, row => (jar, Int(row)))
    + List.filled_by(width, column => (height + column, box))
}

expect not has_closer_table([[104, 896]], [10, 90, 100, 10, 90, 100])
expect has_closer_table([[104, 896]], [11, 89, 100, 11, 89, 100])
