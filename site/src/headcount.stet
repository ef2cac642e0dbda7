// Why gathering counts everybody once. Nothing in this file runs.
import ./gathering { Members, all_of }
import ./poll { Answer, Count, Poll, max_answers }

// Each pasted answer is a member of just one that's shown.
pub spec fn has_each_once(shown: [Members], size: Size) -> Bool {
  size <= max_answers
    and (every members in shown {
      members.size <= size and every answer in members { answer < size }
    })
    and is_permutation(shown.flat_map(members => members), all_of(size))
}

spec fn count_at(pasted: Poll, row: Answer, column: Answer) -> Int {
  claim result >= 0

  if row < pasted.height() and column < pasted.width() { pasted.counts[row][column] } else { 0 }
}

spec fn sum_along(pasted: Poll, row: Answer, columns: [Answer]) -> Int {
  claim result >= 0

  columns.sum(column => count_at(pasted, row, column))
}

pub spec fn sum_among(pasted: Poll, rows: [Answer], columns: [Answer]) -> Int {
  claim result >= 0

  rows.sum(row => sum_along(pasted, row, columns))
}

// Each cell has the people of the pasted cells that it stands for.
pub spec fn has_sums(
  counts: [List<Count>],
  pasted: Poll,
  rows: [Members],
  columns: [Members],
) -> Bool {
  counts.size == rows.size and every row in 0..rows.size {
    counts[row].size == columns.size and every column in 0..columns.size {
      counts[row][column] == sum_among(pasted, rows[row], columns[column])
    }
  }
}

proof fn regrouped(shown: [Members], size: Size, people: fn(Answer) -> Int) {
  require has_each_once(shown, size)
  claim shown.sum(members => members.sum(people)) == all_of(size).sum(people)

  prove every count in 0..=shown.size {
    shown[..count].flat_map(members => members).sum(people)
      == shown[..count].sum(members => members.sum(people))
  }

  // The members are just the pasted answers, in another order.
  permutation_sum(shown.flat_map(members => members), all_of(size), people)
}

spec fn row_total(pasted: Poll, row: Answer) -> Int {
  if row < pasted.height() { pasted.counts[row].sum(count => Int(count)) } else { 0 }
}

proof fn row_is_whole(pasted: Poll, row: Answer, columns: [Members]) {
  require has_each_once(columns, pasted.width())
  claim columns.sum(across => sum_along(pasted, row, across)) == row_total(pasted, row)

  regrouped(columns, pasted.width(), column => count_at(pasted, row, column))
}

proof fn rows_are_whole(pasted: Poll, rows: [Answer], columns: [Members]) {
  require has_each_once(columns, pasted.width())
  claim columns.sum(across => sum_among(pasted, rows, across))
    == rows.sum(row => row_total(pasted, row))

  prove every row in rows {
    row_total(pasted, row) == columns.sum(across => sum_along(pasted, row, across))
  } by {
    row_is_whole(pasted, row, columns)
  }

  sum_by_rows_or_columns(
    rows,
    columns,
    (row, across) => sum_along(pasted, row, across),
    row => row_total(pasted, row),
    across => sum_among(pasted, rows, across),
  )
}

pub proof fn nobody_is_lost(pasted: Poll, rows: [Members], columns: [Members]) {
  require has_each_once(rows, pasted.height()) and has_each_once(columns, pasted.width())
  claim rows.sum(down => columns.sum(across => sum_among(pasted, down, across))) == pasted.total()
  claim every down in rows {
    every across in columns { sum_among(pasted, down, across) <= pasted.total() }
  }

  prove every down in rows {
    columns.sum(across => sum_among(pasted, down, across))
      == down.sum(row => row_total(pasted, row))
  } by {
    rows_are_whole(pasted, down, columns)
  }

  regrouped(rows, pasted.height(), row => row_total(pasted, row))
  prove every count in 0..=pasted.height() {
    all_of(pasted.height())[..count].sum(row => row_total(pasted, row))
      == pasted.counts[..count].sum(row => row.sum(people => Int(people)))
  }
}

pub proof fn sums_add_up(counts: [List<Count>], pasted: Poll, rows: [Members], columns: [Members]) {
  require has_sums(counts, pasted, rows, columns)
  claim counts.sum(row => row.sum(count => Int(count)))
    == rows.sum(down => columns.sum(across => sum_among(pasted, down, across)))
}

pub spec fn are_as_pasted(shown: [Members], size: Size) -> Bool {
  shown.size == size and every at in 0..size { shown[at].size == 1 and shown[at][0] == at }
}

pub proof fn same_counts(counts: [List<Count>], pasted: Poll, rows: [Members], columns: [Members]) {
  require has_sums(counts, pasted, rows, columns)
  require are_as_pasted(rows, pasted.height()) and are_as_pasted(columns, pasted.width())
  claim counts == pasted.counts

  prove every row in 0..rows.size { counts[row] == pasted.counts[row] } by {
    prove every column in 0..columns.size { counts[row][column] == pasted.counts[row][column] } by {
      prove sum_along(pasted, row, columns[column]) == count_at(pasted, row, column)
    }
  }
}
