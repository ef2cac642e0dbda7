import ./poll { Count, Question }

const titles: List<Text> = ["Member", "Row", "Column"]
const answers: List<Text> = ["Yes", "No", "Other", "Everyone", "Member", "1"]

data Drawn { title: u8, answers: [u8; 3] }

fn Drawn.question(self) -> Question {
  var names = List<Text>()
  for draw in @answers {
    answer = answers[Int(draw) % answers.size]
    if not names.has(answer) { names.push(answer) }
  }

  Question { title: titles[Int(@title) % titles.size], answers: names }
}

test "each figure has a name of its own, whatever the questions share" (
  rows: Drawn,
  columns: Drawn,
) {
  (down, across) = (rows.question(), columns.question())
  counts = down.answers.map(_ => across.answers.map(_ => Count(1)))
  poll = Poll.of(down, across, counts) else panic("it counts somebody")
  names = poll.figures().map(figure => name(poll, figure))
  expect names.filter(it => names.count(other => other == it) > 1) == []
}
