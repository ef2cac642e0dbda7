// Her choices as they're saved. They go by the pasted answers, so each means the same whichever
// boxes are ticked, and changing a box never has to change them.
import json { Json }
import ./choice { Choice, Wish }
import ./gathering { Boxes, Gathered, Members }
import ./groups/groups { Group, Share }
import ./poll { Answer, Cell }
import ./trays { Grouping }

// What a choice is about. A total has none for the question that it adds up, and a share is
// `within` a row or a column.
pub data Subject { row: Members?, column: Members?, within: Grouping? = none }
pub Subject is Json

// `boxes` were ticked when she chose it, and `reversed` has the choices that she gave up for it.
// Those never change. The last three fields are its marks, which later steps may set or clear.
pub data Pick {
  subject: Subject,
  percent: Int,
  boxes: Boxes,
  reversed: List<Subject>,

  // With these boxes it didn't carry over, and it's to stay off though Undo has cleared its way.
  left_off: List<Boxes> = [],

  // A run is the trades that she makes in a row with the same boxes. Choices are retried before a
  // run starts, but not while it's open, so that the table stays just as its trades left it. It's
  // open until she clears one of its boxes, or trades or undoes with others.
  starts_run: Bool = false,
  is_in_open_run: Bool = false,
}

pub Pick is Json

// Her picks without their marks.
pub spec fn as_chosen(picks: [Pick]) -> [Pick] {
  picks.map(pick => Pick { ..pick, left_off: [], starts_run: false, is_in_open_run: false })
}

pub fn has_open_run(picks: [Pick], boxes: Boxes) -> Bool {
  picks.last() is some(last) and last.is_in_open_run and last.boxes == boxes
}

pub fn with_other_runs_closed(picks: [Pick], boxes: Boxes) -> List<Pick> {
  claim as_chosen(result) == as_chosen(picks)

  picks.map(pick => Pick { ..pick, is_in_open_run: pick.is_in_open_run and pick.boxes == boxes })
}

// `is_open` is false if a tab that's behind has traded with a box that's since been cleared.
pub fn appended(picks: [Pick], pick: Pick, is_open: Bool) -> List<Pick> {
  with_other_runs_closed(picks, pick.boxes)
    + [Pick { ..pick, starts_run: not has_open_run(picks, pick.boxes), is_in_open_run: is_open }]
}

// Once a box is cleared, nothing stays left off with it, and no run that had it stays open.
pub fn with_marks_within(picks: [Pick], ticked: Boxes) -> List<Pick> {
  picks.map(pick => Pick {
    ..pick,
    left_off: pick.left_off.filter(it => it.is_within(ticked)),
    is_in_open_run: pick.is_in_open_run and pick.boxes.is_within(ticked),
  })
}

pub fn subject_of(gathered: Gathered, choice: Choice) -> Subject {
  require choice.is_in(gathered.poll)
  claim choice_about(gathered, result) == choice

  (rows, columns) = (gathered.rows, gathered.columns)
  match choice {
    :figure(:cell(cell)) => Subject { row: rows[cell.row], column: columns[cell.column] }
    :figure(:row(row)) => Subject { row: rows[row], column: none }
    :figure(:column(column)) => Subject { row: none, column: columns[column] }
    :figure(:everyone) => Subject { row: none, column: none }
    :share(share) => Subject {
      row: rows[share.cell().row],
      column: columns[share.cell().column],
      within: share.group.grouping,
    }
  }
}

// Returns none if one of its answers isn't shown.
pub fn choice_about(gathered: Gathered, subject: Subject) -> Choice? {
  claim if result is some(choice) { choice.is_in(gathered.poll) }

  match (subject.row, subject.column) {
    (some(down), some(across)) => {
      (row, column) = (try place_of(down, gathered.rows), try place_of(across, gathered.columns))
      grouping = subject.within else return Choice.figure(:cell(Cell { row, column }))
      (group, answer) = if grouping == :by_rows { (row, column) } else { (column, row) }
      Choice.share(Share { group: Group { grouping, answer: group }, answer })
    }
    (some(down), none) => Choice.figure(:row(try place_of(down, gathered.rows)))
    (none, some(across)) => Choice.figure(:column(try place_of(across, gathered.columns)))
    (none, none) => Choice.figure(:everyone)
  }
}

fn place_of(members: Members, shown: [Members]) -> Answer? { Answer(try shown.find(members)) }

pub fn Pick.of(gathered: Gathered, wish: Wish) -> Pick {
  require wish.choice.is_in(gathered.poll) and wish.reversed.all(it => it.is_in(gathered.poll))
  claim never panics

  Pick {
    subject: subject_of(gathered, wish.choice),
    percent: wish.percent,
    boxes: gathered.boxes,
    reversed: wish.reversed.map(choice => subject_of(gathered, choice)),
  }
}
