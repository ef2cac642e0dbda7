import ./poll { max_count }
import ./samples { MediumPoll, poll_of }
import ./sharing { Sharing }
import ./shop { poll_in }

const both = Boxes { rows: true, columns: true }

fn flavors(text: Str) -> List<Text> { Gathered(poll_in(text), both).poll.columns.answers }

test flavors {
  ",A,B,C,D\nX,4,87,5,4"         => ["B", "C", "Other"]
  ",A,B,C\nX,0,100,0"            => ["B", "Other"]
  ",A,B,C\nX,4,91,5"             => ["A", "B", "C"]
  ",oTHER,B,C\nX,60,36,4"        => ["B", "Other"]
  ",other,B,C\nX,4,48,48"        => ["other", "B", "C"]
  ",Other,B,C\nX,92,4,4"         => ["Other", "B", "C"]
  ",Others,Other jam,C\nX,9,9,0" => ["Others", "Other jam", "C"]
}

test "a question whose answers are all small isn't gathered" {
  pasted = poll_of([List.filled(21, Count(1))])
  expect gatherable(pasted, :by_columns) == [] and Gathered(pasted, both).poll == pasted
}

test "one person in billions makes an answer small" {
  short = each(0, 1)
  pasted = poll_of([[9_500_000_000, 500_000_000 - short, 0]])
  expect gatherable(pasted, :by_columns).size == 2 * short
}

test "Other may have more people than any count that can be pasted" {
  var counts = List.filled(30, List.filled(30, Count(max_count / 2)))
  counts[0].fill(max_count)
  for edit row in counts { row[0] = max_count }
  poll = Gathered(poll_of(counts), both).poll
  expect poll.counts == [[max_count, 29 * max_count], [29 * max_count, 841 * (max_count / 2)]]
  expect Sharing(poll).sprinkles(:row(1)) == 94
}

// Each pasted answer's name on the counter, from the rule's own words.
fn modeled(names: [Text], people: [Int], is_ticked: Bool) -> List<Text> {
  var renamed = names.list()
  for at, count in people {
    if 100 * count < 5 * people.sum() { renamed[at] = "Other" }
  }

  gathered = renamed.count(name => name == "Other")
  if is_ticked and 1 < gathered < names.size { renamed } else { names.list() }
}

fn in_order(names: [Text]) -> List<Text> {
  names.filter(name => name != "Other") + if names.has("Other") { ["Other"] } else { [] }
}

test "everybody is under their own answer or under Other, once" (drawn: MediumPoll, boxes: Boxes) {
  pasted = drawn.poll()
  by_row = List.filled_by(pasted.height(), row => pasted.people(:row(row)))
  by_column = List.filled_by(pasted.width(), column => pasted.people(:column(column)))
  rows = modeled(pasted.rows.answers, by_row, boxes.rows)
  columns = modeled(pasted.columns.answers, by_column, boxes.columns)
  var people = Map<(Text, Text), Int>()
  for cell in pasted.cells() {
    people.get_or_insert((rows[cell.row], columns[cell.column]), 0) += pasted.people(:cell(cell))
  }

  poll = Gathered(pasted, boxes).poll
  expect (poll.rows.answers, poll.columns.answers) == (in_order(rows), in_order(columns))
  for cell in poll.cells() {
    expect people.get((poll.rows.answers[cell.row], poll.columns.answers[cell.column]))
      == poll.people(:cell(cell))
  }
}
