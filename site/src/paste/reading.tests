import ../samples { SmallPoll }
import ./writing { Entries, Style, entries_of }

const expected: List<List<Count>> = [[1200, 0], [7, 35]]

test "a table reads the same from wherever it was copied" {
  text = each(
    "Age / Flavor\tJam\tSea salt\r\nUnder 30\t1,200\t\r\n30+\t7\t35\r\n",
    "\n\tAge / Flavor\tJam\t\"Sea\nsalt\"\t\n\tUnder 30\t1\u{a0}200\t-\t\n\t\t\t\t\n\t30+\t7\t35\t",
    "Age / Flavor, Jam, Sea salt\nUnder 30, \"1,200\", 0\n30+, 7, 35",
    "\u{feff}Age\\Flavor;Jam;Sea salt\nUnder 30;1 200;0\n30+;7;35",
    "| Age / Flavor | Jam | Sea salt |\n|---|--:|--:|\n| Under 30 | 1,200 | |\n| 30+ | 7 | 35 |",
    "Age / Flavor    Jam   Sea salt\nUnder 30      1,200   0\n30+               7   35",
  )
  Reading { poll, notes } = read(text)
  expect poll.rows == Question { title: "Age", answers: ["Under 30", "30+"] }
  expect poll.columns == Question { title: "Flavor", answers: ["Jam", "Sea salt"] }
  expect poll.counts == expected and notes.is_empty()
}

test "the corner can be blank or missing" {
  poll = read(
    each("\tA\tB\nX\t1200\t0\nY\t7\t35", "A\tB\nX\t1200\t0\nY\t7\t35", "A B\nX 1200 0\nY 7 35")
  ).poll
  expect poll.rows == Question { title: "Row", answers: ["X", "Y"], is_named: false }
  expect poll.columns == Question { title: "Column", answers: ["A", "B"], is_named: false }
  expect poll.counts == expected
}

fn questions_in(corner: Str) -> (Text, Text) {
  poll = read("{corner},A,B\nX,1,2").poll
  (poll.rows.title, poll.columns.title)
}

test questions_in {
  "Under/over 40 / Flavor"  => ("Under/over 40", "Flavor")
  "Age / Tea/coffee"        => ("Age", "Tea/coffee")
  "Age / Tea / coffee"      => ("Age", "Tea / coffee")
  "Age/Flavor"              => ("Age", "Flavor")
  "Age/ Tea/coffee"         => ("Age", "Tea/coffee")
  "Under/over 40 \\ Flavor" => ("Under/over 40", "Flavor")
  "/ Flavor"                => ("Row", "Flavor")
}

type Joints = List<u8> where it.size <= 3

// Words with any slashes between them, but for the spaced one that divides a corner.
fn name_with(joints: Joints) -> Text {
  marks = ["/", "/ ", " /", "\\", " \\ ", " ", "//"]
  "Tea{joints.map(joint => "{marks[Int(joint) % marks.size]}jam").join("")}"
}

test "two questions that are written as the page prints them read back, whatever slashes they have" (
  first: Joints,
  second: Joints,
) {
  (rows, columns) = (name_with(first), name_with(second))
  expect questions_in("{rows} / {columns}") == (rows, columns)
}

test "bare numbers are given names" {
  poll = read("1200\t\n7\t35").poll
  expect poll.rows.answers == ["Row 1", "Row 2"]
    and poll.columns.answers == ["Column 1", "Column 2"]
  expect poll.counts == expected
}

test "a first line of numbers is taken for names, with a note" {
  reading = read("Town,2025,2026\nAyr,3,4")
  expect reading.poll.columns.answers == ["2025", "2026"]
  expect reading.notes
    == [Note { text: "The numbers on the first line are taken as the columns' names." }]
}

test "a title above the table is left out" {
  reading = read("Spring poll\t\t\n\tA\tB\nX\t1200\t0\nY\t7\t35")
  expect reading.poll.counts == expected and reading.poll.columns.answers == ["A", "B"]
  expect reading.notes
    == [Note { text: "“Spring poll” is taken for a title, and left out.", is_harmless: true }]
  expect read("Age,,\nX,1200,0\nY,7,35").poll.counts == expected
}

test "pasted totals aren't counted as people" {
  reading = read(",All,A,B\nX,1200,1200,0\nY,42,7,35\nTOTAL,1242,1207,35")
  expect reading.poll.counts == expected
  expect reading.notes == [
    Note {
      text: "The row “TOTAL” is left out, since totals are worked out afresh.",
      is_harmless: true,
    },
    Note {
      text: "The column “All” is left out, since totals are worked out afresh.",
      is_harmless: true,
    },
  ]
}

test "a wrong total is pointed out, and an answer called All is kept" {
  reading = read(",All,Some\nX,1200,0\nY,7,35\nTotal,1207,36")
  expect reading.poll.counts == expected
  expect reading.notes == [
    Note {
      text: "The row “Total” is left out. It isn't the sum of the rest, so check the counts.",
    },
    Note {
      text: "The column “All” is counted as people. If it's a total or a subtotal, delete it.",
    },
  ]
}

test "a count that isn't a whole number of people is refused" {
  entry = each("-3", "+3", "1.5", "1.250", "1,25", ",125", "12%", "n/a", "10000000000", "1e3")
  expect read(";A;B\nX;1;{entry}") fails Problem.bad_count("X", "B", entry)
}

expect read(" \n\t\n") fails Problem.nothing
expect read("Doughnuts") fails Problem.no_table
expect read("Age,Jam,Maple") fails Problem.no_table
expect read(",A,B\nX,1\nY,2,3") fails Problem.uneven("X", 1, 2)
expect read("Age,A,B\nX,1,200,3\nY,2,300,4") fails Problem.uneven("X", 3, 2)
expect read(",A\n\"X,1") fails Problem.bad_quotes(2)
expect read(",Jam,JAM\nX,1,2") fails Problem.repeated("JAM")
expect read(",A,B\nX,0,-") fails Problem.nobody
expect read("1\n".repeat(30)).poll.height() == 30
expect read("1\n".repeat(31)) fails Problem.too_many
expect read("1 ".repeat(31)) fails Problem.too_many

test "a poll that's written out reads back" (small: SmallPoll) {
  (poll, gap) = (small.poll(), each("\t", ",", ";", " | ", "   "))
  var text = "Row / Column{gap}{poll.columns.answers.join(gap)}\n"
  for at, row in poll.counts {
    text += "{poll.rows.answers[at]}{gap}{row.map(count => "{count}").join(gap)}\n"
  }

  expect read(text).poll == poll
}

const scraps: List<Text> = [
  "\t", "\n", ",", "|", "\"", " ", "-", "/", "0", "12", "Total", "All", "é",
]

test "any jumble is read or refused, and never panics" (draws: List<u8>) {
  text = draws.map(draw => scraps[Int(draw) % scraps.size]).join("")
  _ = read(text) catch problem { expect not problem.sentence().is_empty() }
}

// What's pasted above the counts. `years` may have a title over them, or their question.
type Top = nothing | years | title | title_in_cell | question

test "whatever is above the counts, the form has the right people or says what it assumed" (
  small: SmallPoll,
  top: Top,
  style: Style,
) {
  poll = small.poll()
  zero = each("0", "-", if style.keeps_blanks { "" } else { "–" })
  rows = entries_of(poll)[1..].map(line => line.map(it => if it == "0" { Text(zero) } else { it }))
  years = [Text("Town")] + List.filled_by(poll.width(), at => "{2025 + at}")
  blanks = List.filled(poll.width(), Text(""))
  above: Entries = match top {
    :nothing => []
    :years => [years]
    :title => [[each("Poll", "Reader poll")], years]
    :title_in_cell => [[Text("Poll")] + blanks, years]
    :question if poll.width() == 1 => [years]  // It takes two columns to have a question over them.
    :question => [[Text(""), "Year"] + blanks[1..], years]
  }

  reading = read(style.write(above + rows)) catch _ { return }
  assumed = reading.notes.filter(note => {
    not note.is_harmless
      and not ["left out", "sum of", "subtotal", "only blanks"].any(
        words => note.text.contains(words)
      )
  })

  expect reading.poll.total() == poll.total() or not assumed.is_empty()
}
