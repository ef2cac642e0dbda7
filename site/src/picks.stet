// Her choices as they're saved. They go by the pasted answers, so each means the same whichever
// boxes are ticked, and changing a box never has to change them.
import json { Json }
import ./choice { Choice, Wish }
import ./gathering { Boxes, Gathered, Members }
import ./groups/groups { Group, Share }
import ./poll { Answer, Cell }
import ./trays { Grouping }

// What a choice is about. A total has none for the question that it adds up, and a share is
// `within` a row or a column.
pub data Subject { row: Members?, column: Members?, within: Grouping? = none }
pub Subject is Json

// `boxes` were ticked when she chose it, and `reversed` has the choices that she gave up for it.
// With any boxes in `left_off` it didn't carry over, and Undo has since taken others back.
pub data Pick {
  subject: Subject,
  percent: Int,
  boxes: Boxes,
  reversed: List<Subject>,
  left_off: List<Boxes> = [],
}

pub Pick is Json

pub fn subject_of(gathered: Gathered, choice: Choice) -> Subject {
  require choice.is_in(gathered.poll)
  claim choice_about(gathered, result) == choice

  (rows, columns) = (gathered.rows, gathered.columns)
  match choice {
    :figure(:cell(cell)) => Subject { row: rows[cell.row], column: columns[cell.column] }
    :figure(:row(row)) => Subject { row: rows[row], column: none }
    :figure(:column(column)) => Subject { row: none, column: columns[column] }
    :figure(:everyone) => Subject { row: none, column: none }
    :share(share) => Subject {
      row: rows[share.cell().row],
      column: columns[share.cell().column],
      within: share.group.grouping,
    }
  }
}

// Returns none if one of its answers isn't shown.
fn choice_about(gathered: Gathered, subject: Subject) -> Choice? {
  claim if result is some(choice) { choice.is_in(gathered.poll) }

  match (subject.row, subject.column) {
    (some(down), some(across)) => {
      (row, column) = (try place_of(down, gathered.rows), try place_of(across, gathered.columns))
      grouping = subject.within else return Choice.figure(:cell(Cell { row, column }))
      (group, answer) = if grouping == :by_rows { (row, column) } else { (column, row) }
      Choice.share(Share { group: Group { grouping, answer: group }, answer })
    }
    (some(down), none) => Choice.figure(:row(try place_of(down, gathered.rows)))
    (none, some(across)) => Choice.figure(:column(try place_of(across, gathered.columns)))
    (none, none) => Choice.figure(:everyone)
  }
}

fn place_of(members: Members, shown: [Members]) -> Answer? { Answer(try shown.find(members)) }

pub fn Pick.of(gathered: Gathered, wish: Wish) -> Pick {
  require wish.choice.is_in(gathered.poll) and wish.reversed.all(it => it.is_in(gathered.poll))
  claim never panics

  Pick {
    subject: subject_of(gathered, wish.choice),
    percent: wish.percent,
    boxes: gathered.boxes,
    reversed: wish.reversed.map(choice => subject_of(gathered, choice)),
  }
}

// A wish `stands` until she chooses its figure again, or gives it up for another.
pub data Entry { wish: Wish, stands: Bool = true }

// What to replay with these boxes ticked. A choice that was reversed with the same boxes is still
// replayed, since the trades that followed were offered on the table that it left. If it was
// reversed with others, nothing here will trade it back, so its line starts again without it.
pub fn wishes(gathered: Gathered, picks: [Pick]) -> List<Wish> {
  wishes_in(entries_for(gathered, picks))
}

fn wishes_in(entries: [Entry]) -> List<Wish> { entries.map(entry => entry.wish) }

// The choices that stand and are shown, but that didn't fit in with those that are `listed`.
pub fn waiting(gathered: Gathered, picks: [Pick], listed: [Choice]) -> List<Subject> {
  entries_for(gathered, picks)
    .filter(entry => entry.stands and not listed.has(entry.wish.choice))
    .map(entry => subject_of(gathered, entry.wish.choice))
}

fn entries_for(gathered: Gathered, picks: [Pick]) -> List<Entry> {
  claim result == entered(gathered, picks)

  var entries = List<Entry>()
  for pick in picks { entries = with_pick(gathered, entries, pick) }
  entries
}

spec fn entered(gathered: Gathered, picks: [Pick]) -> List<Entry> {
  last = picks.last() else return []
  with_pick(gathered, entered(gathered, picks[..picks.size - 1]), last)
}

fn with_pick(gathered: Gathered, entries: [Entry], pick: Pick) -> List<Entry> {
  claim if pick.boxes == gathered.boxes
      and pick.left_off.is_empty()
      and choice_about(gathered, pick.subject) is some(own) {
    given_up = pick.reversed.filter_map(subject => choice_about(gathered, subject))
    wishes_in(result)
      == wishes_in(entries) + [Wish { choice: own, percent: pick.percent, reversed: given_up }]
  }

  choice = choice_about(gathered, pick.subject)
  reversed = pick.reversed.filter_map(subject => choice_about(gathered, subject))
  is_left_off = choice is none or pick.left_off.has(gathered.boxes)
  is_carried = is_left_off or pick.boxes != gathered.boxes
  ended = reversed + if choice is some(own) { [own] } else { [] }
  var next = entries.map(it => Entry { ..it, stands: it.stands and not ended.has(it.wish.choice) })
  if is_carried
      and entries.first_where(it => it.stands and ended.has(it.wish.choice)) is some(hit) {
    next.retain(it => it.stands or line_of(it.wish.choice) != line_of(hit.wish.choice))
  }

  if choice is some(own) and not is_left_off {
    next.push(Entry { wish: Wish { choice: own, percent: pick.percent, reversed, is_carried } })
  }

  next
}

// With the boxes that she chose it under, a choice is replayed as she made it, after all the rest.
pub proof fn saving_adds_her_wish(gathered: Gathered, entries: [Entry], wish: Wish) {
  require wish.choice.is_in(gathered.poll) and wish.reversed.all(it => it.is_in(gathered.poll))
  require not wish.is_carried

  spec pick = Pick.of(gathered, wish)
  claim if with_pick(gathered, entries, pick) returns later {
    wishes_in(later) == wishes_in(entries) + [wish]
  }
}

// Each group is rounded apart from the others, and from the counter, which is none.
fn line_of(choice: Choice) -> Group? {
  if choice is :share(share) { share.group } else { none }
}
