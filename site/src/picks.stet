// Her choices as they're saved. They go by the pasted answers, so each means the same whichever
// boxes are ticked, and changing a box never has to change them.
import json { Json }
import ./choice { Choice, Wish }
import ./choices
import ./gathering { Boxes, Gathered, Members }
import ./groups/groups { Group, Share }
import ./poll { Answer, Cell }
import ./sharing { Sharing }
import ./trays { Grouping }

// What a choice is about. A total has none for the question that it adds up, and a share is
// `within` a row or a column.
pub data Subject { row: Members?, column: Members?, within: Grouping? = none }
pub Subject is Json

// `boxes` were ticked when she chose it, and `reversed` has the choices that she gave up for it.
// With any boxes in `left_off` it didn't carry over, and Undo has since taken others back.
//
// A run is the trades that she makes in a row with the same boxes. It's open until she clears one
// of those, or trades or undoes with others. Until then, the table stays just as its trades left
// it.
pub data Pick {
  subject: Subject,
  percent: Int,
  boxes: Boxes,
  reversed: List<Subject>,
  left_off: List<Boxes> = [],
  starts_run: Bool = false,
  is_in_open_run: Bool = false,
}

pub Pick is Json

fn has_open_run(picks: [Pick], boxes: Boxes) -> Bool {
  picks.last() is some(last) and last.is_in_open_run and last.boxes == boxes
}

pub fn with_other_runs_closed(picks: [Pick], boxes: Boxes) -> List<Pick> {
  picks.map(pick => Pick { ..pick, is_in_open_run: pick.is_in_open_run and pick.boxes == boxes })
}

// `is_open` is false if a tab that's behind has traded with a box that's since been cleared.
pub fn with_trade(picks: [Pick], pick: Pick, is_open: Bool) -> List<Pick> {
  with_other_runs_closed(picks, pick.boxes)
    + [Pick { ..pick, starts_run: not has_open_run(picks, pick.boxes), is_in_open_run: is_open }]
}

pub fn subject_of(gathered: Gathered, choice: Choice) -> Subject {
  require choice.is_in(gathered.poll)
  claim choice_about(gathered, result) == choice

  (rows, columns) = (gathered.rows, gathered.columns)
  match choice {
    :figure(:cell(cell)) => Subject { row: rows[cell.row], column: columns[cell.column] }
    :figure(:row(row)) => Subject { row: rows[row], column: none }
    :figure(:column(column)) => Subject { row: none, column: columns[column] }
    :figure(:everyone) => Subject { row: none, column: none }
    :share(share) => Subject {
      row: rows[share.cell().row],
      column: columns[share.cell().column],
      within: share.group.grouping,
    }
  }
}

// Returns none if one of its answers isn't shown.
fn choice_about(gathered: Gathered, subject: Subject) -> Choice? {
  claim if result is some(choice) { choice.is_in(gathered.poll) }

  match (subject.row, subject.column) {
    (some(down), some(across)) => {
      (row, column) = (try place_of(down, gathered.rows), try place_of(across, gathered.columns))
      grouping = subject.within else return Choice.figure(:cell(Cell { row, column }))
      (group, answer) = if grouping == :by_rows { (row, column) } else { (column, row) }
      Choice.share(Share { group: Group { grouping, answer: group }, answer })
    }
    (some(down), none) => Choice.figure(:row(try place_of(down, gathered.rows)))
    (none, some(across)) => Choice.figure(:column(try place_of(across, gathered.columns)))
    (none, none) => Choice.figure(:everyone)
  }
}

fn place_of(members: Members, shown: [Members]) -> Answer? { Answer(try shown.find(members)) }

pub fn Pick.of(gathered: Gathered, wish: Wish) -> Pick {
  require wish.choice.is_in(gathered.poll) and wish.reversed.all(it => it.is_in(gathered.poll))
  claim never panics

  Pick {
    subject: subject_of(gathered, wish.choice),
    percent: wish.percent,
    boxes: gathered.boxes,
    reversed: wish.reversed.map(choice => subject_of(gathered, choice)),
  }
}

// A wish `stands` until she chooses its figure again, or gives it up for another. A retry never
// does.
pub data Entry { wish: Wish, stands: Bool = true }

// What to replay with these boxes ticked. A choice that was reversed with the same boxes is still
// replayed, since the trades that followed were offered on the table that it left. If it was
// reversed with others, nothing here will trade it back, so its line starts again without it.
pub fn wishes(gathered: Gathered, picks: [Pick]) -> List<Wish> {
  entries = entries_for(gathered, picks)
  wishes_in(if has_open_run(picks, gathered.boxes) { entries } else { with_retries(entries) })
}

// A choice that's been reversed may have kept another from carrying over, so before each run those
// that stand are tried again. Those that she made with these boxes go first. If all are listed
// already, no figure moves.
fn with_retries(entries: [Entry]) -> List<Entry> {
  standing = List.filled_by(entries.size, at => at).filter(at => entries[at].stands)
  in_turn = standing.sorted_by(at => entries[at].wish.is_carried)
  entries + in_turn.map(at => Entry { wish: retry(entries, at), stands: false })
}

fn retry(entries: [Entry], at: Int) -> Wish {
  require 0 <= at < entries.size
  claim result.is_carried
    and (result.choice, result.percent) == (entries[at].wish.choice, entries[at].wish.percent)

  // It only displaces a choice that's carried, and only a later one if it's carried too.
  claim every choice in result.reversed {
    any other in 0..entries.size {
      entries[other].wish.choice == choice
        and entries[other].stands
        and entries[other].wish.is_carried
        and (other > at or not entries[at].wish.is_carried)
    }
  }

  wish = entries[at].wish
  rivals = if wish.is_carried { entries[at + 1..] } else { entries }
  reversed = rivals.filter(it => it.stands and it.wish.is_carried).map(it => it.wish.choice)
  Wish { ..wish, reversed, is_carried: true, is_retry: true }
}

fn wishes_in(entries: [Entry]) -> List<Wish> { entries.map(entry => entry.wish) }

// The choices that stand and are shown, but that didn't fit in with those that are `listed`.
pub fn waiting(gathered: Gathered, picks: [Pick], listed: [Choice]) -> List<Subject> {
  entries_for(gathered, picks)
    .filter(entry => entry.stands and not listed.has(entry.wish.choice))
    .map(entry => subject_of(gathered, entry.wish.choice))
}

pub fn lists_any(gathered: Gathered, closest: Sharing, picks: [Pick], subjects: [Subject]) -> Bool {
  if subjects.is_empty() { return false }
  made = wishes(gathered, picks)
  choices.standing(choices.replay(closest, made), made)
    .any(choice => subjects.has(subject_of(gathered, choice)))
}

fn entries_for(gathered: Gathered, picks: [Pick]) -> List<Entry> {
  claim result == entered(gathered, picks)

  var entries = List<Entry>()
  for pick in picks { entries = after_pick(gathered, entries, pick) }
  entries
}

spec fn entered(gathered: Gathered, picks: [Pick]) -> List<Entry> {
  last = picks.last() else return []
  after_pick(gathered, entered(gathered, picks[..picks.size - 1]), last)
}

fn after_pick(gathered: Gathered, entries: [Entry], pick: Pick) -> List<Entry> {
  if pick.starts_run and pick.boxes == gathered.boxes {
    with_pick(gathered, with_retries(entries), pick)
  } else {
    with_pick(gathered, entries, pick)
  }
}

fn with_pick(gathered: Gathered, entries: [Entry], pick: Pick) -> List<Entry> {
  claim if pick.boxes == gathered.boxes
      and pick.left_off.is_empty()
      and choice_about(gathered, pick.subject) is some(own) {
    given_up = pick.reversed.filter_map(subject => choice_about(gathered, subject))
    wishes_in(result)
      == wishes_in(entries) + [Wish { choice: own, percent: pick.percent, reversed: given_up }]
  }

  choice = choice_about(gathered, pick.subject)
  reversed = pick.reversed.filter_map(subject => choice_about(gathered, subject))
  is_left_off = choice is none or pick.left_off.has(gathered.boxes)
  is_carried = is_left_off or pick.boxes != gathered.boxes
  ended = reversed + if choice is some(own) { [own] } else { [] }
  var next = entries.map(it => Entry { ..it, stands: it.stands and not ended.has(it.wish.choice) })
  if is_carried
      and entries.first_where(it => it.stands and ended.has(it.wish.choice)) is some(hit) {
    next.retain(it => it.stands or line_of(it.wish.choice) != line_of(hit.wish.choice))
  }

  if choice is some(own) and not is_left_off {
    next.push(Entry { wish: Wish { choice: own, percent: pick.percent, reversed, is_carried } })
  }

  next
}

// With the boxes that she chose it under, a choice is replayed as she made it, after all the rest.
pub proof fn saving_adds_her_wish(gathered: Gathered, picks: [Pick], wish: Wish) {
  require wish.choice.is_in(gathered.poll) and wish.reversed.all(it => it.is_in(gathered.poll))
  require not wish.is_carried and not wish.is_retry

  spec pick = Pick.of(gathered, wish)
  claim if with_trade(picks, pick, true) returns saved
      and wishes(gathered, picks) returns before
      and after_pick(gathered, entered(gathered, picks), saved[picks.size]) returns _
      and wishes(gathered, saved) returns after {
    after == before + [wish]
  }

  spec closed = with_other_runs_closed(picks, gathered.boxes)
  closing_runs_changes_no_entry(gathered, picks, closed)
  prove pick.reversed.filter_map(subject => choice_about(gathered, subject)) == wish.reversed
}

proof fn closing_runs_changes_no_entry(gathered: Gathered, picks: [Pick], closed: [Pick]) {
  require closed.size == picks.size
  require every at in 0..picks.size {
    closed[at] == Pick { ..picks[at], is_in_open_run: closed[at].is_in_open_run }
  }

  claim entered(gathered, closed) == entered(gathered, picks)

  if picks.is_empty() { return }
  closing_runs_changes_no_entry(gathered, picks[..picks.size - 1], closed[..picks.size - 1])
}

// Each group is rounded apart from the others, and from the counter, which is none.
fn line_of(choice: Choice) -> Group? {
  if choice is :share(share) { share.group } else { none }
}
