// A slow, plain model, written from the brief. It tries every way of rounding the cells.
import ./poll { Count }

// A table with its totals: each cell, then each row, then each column, and then everyone.
pub fn with_totals(cells: [List<Int>]) -> List<Int> {
  rows = cells.map(row => row.sum())
  columns = List.filled_by(cells[0].size, column => cells.sum(row => row[column]))
  cells.flat_map(row => row) + rows + columns + [rows.sum()]
}

// `distance` is in points, multiplied by the number of people.
pub data Honest { figures: List<Int>, distance: Int }

pub fn honest_tables(counts: [List<Count>]) -> List<Honest> {
  people = with_totals(counts.map(row => row.map(count => Int(count))))
  total = people[people.size - 1]
  width = counts[0].size
  var found = List<Honest>()
  for raised in 0..(1 << (counts.size * width)) {
    figures = with_totals(List.filled_by(counts.size, row => {
      List.filled_by(width, column => {
        100 * counts[row][column] / total + ((raised >> (row * width + column)) & 1)
      })
    }))

    gaps = List.filled_by(figures.size, at => (figures[at] * total - 100 * people[at]).abs())
    if gaps.all(gap => gap < total) { found.push(Honest { figures, distance: gaps.sum() }) }
  }

  found
}
