// Polls for tests to share.
import ./poll { Count, Poll, Question }

// The rows are named "R1", "R2" and so on, and the columns "C1", "C2".
pub fn poll_of(counts: List<List<Count>>) -> Poll {
  rows = Question { title: "Row", answers: List.filled_by(counts.size, at => "R{at + 1}") }
  columns = Question { title: "Column", answers: List.filled_by(counts[0].size, at => "C{at + 1}") }
  Poll.of(rows, columns, counts) else panic("a test's poll counts somebody")
}

// Small counts give many ties, empty cells and whole percentages, and large ones give few.
pub type Side = Int where 1 <= it <= 3
pub data SmallPoll { height: Side, width: Side, counts: [u8; 9], is_sparse: Bool }

pub fn SmallPoll.poll(self) -> Poll {
  var counts: List<List<Count>> = List.filled_by(@height, row => {
    List.filled_by(@width, column => {
      count = Count(@counts[row * 3 + column])
      if @is_sparse { count % 4 } else { count }
    })
  })

  if counts.all(row => row.all(count => count == 0)) { counts[0][0] = 1 }
  poll_of(counts)
}
