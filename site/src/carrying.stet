// Turns her saved picks into the wishes to replay, for the boxes that are ticked now.
import ./choice { Choice, Wish }
import ./gathering { Gathered }
import ./groups/groups { Group }
import ./picks {
  Pick, Subject, appended, choice_about, has_open_run, subject_of, with_other_runs_closed,
}

// A wish `stands` until she chooses its figure again, or gives it up for another. A retry never
// does. That only matters while her picks are being gone through, so no other file sees it.
data Entry { wish: Wish, stands: Bool = true }

pub fn wishes(gathered: Gathered, picks: [Pick]) -> List<Wish> {
  entries = entries_for(gathered, picks)
  wishes_in(if has_open_run(picks, gathered.boxes) { entries } else { with_retries(entries) })
}

fn wishes_in(entries: [Entry]) -> List<Wish> { entries.map(entry => entry.wish) }

// The choices that stand and are shown, but that didn't fit in with those that are `listed`.
pub fn waiting(gathered: Gathered, picks: [Pick], listed: [Choice]) -> List<Subject> {
  entries_for(gathered, picks)
    .filter(entry => entry.stands and not listed.has(entry.wish.choice))
    .map(entry => subject_of(gathered, entry.wish.choice))
}

fn entries_for(gathered: Gathered, picks: [Pick]) -> List<Entry> {
  claim result == entered(gathered, picks)

  var entries = List<Entry>()
  for pick in picks { entries = enter(gathered, entries, pick) }
  entries
}

spec fn entered(gathered: Gathered, picks: [Pick]) -> List<Entry> {
  last = picks.last() else return []
  enter(gathered, entered(gathered, picks[..picks.size - 1]), last)
}

// A choice that was reversed with these boxes is still replayed, since the trades that followed
// were offered on the table that it left. If it was reversed with others, nothing here will trade
// it back, so its line starts again without it.
fn enter(gathered: Gathered, take entries: List<Entry>, pick: Pick) -> List<Entry> {
  claim if pick.boxes == gathered.boxes
      and pick.left_off.is_empty()
      and choice_about(gathered, pick.subject) is some(own) {
    given_up = pick.reversed.filter_map(subject => choice_about(gathered, subject))
    wishes_in(result)
      == wishes_in(if pick.starts_run { with_retries(entries) } else { entries })
        + [Wish { choice: own, percent: pick.percent, reversed: given_up }]
  }

  starts_run_here = pick.starts_run and pick.boxes == gathered.boxes
  var next = if starts_run_here { with_retries(entries) } else { entries }
  wish = wish_from(gathered, pick)
  ended = end(edit next, ended_by(gathered, pick))
  if wish?.origin != :own and ended is some(choice) { restart_line(edit next, line_of(choice)) }
  if wish is some(found) { next.push(Entry { wish: found }) }
  next
}

// Returns none if one of its answers isn't shown, or Undo has left it off.
fn wish_from(gathered: Gathered, pick: Pick) -> Wish? {
  if pick.left_off.has(gathered.boxes) { return none }
  Wish {
    choice: try choice_about(gathered, pick.subject),
    percent: pick.percent,
    reversed: pick.reversed.filter_map(subject => choice_about(gathered, subject)),
    origin: if pick.boxes == gathered.boxes { :own } else { :carried },
  }
}

// A pick ends these even if it gives no wish of its own.
fn ended_by(gathered: Gathered, pick: Pick) -> List<Choice> {
  (pick.reversed + [pick.subject]).filter_map(subject => choice_about(gathered, subject))
}

// Returns the first of these choices that still stood.
fn end(edit entries: List<Entry>, choices: [Choice]) -> Choice? {
  first = entries.first_where(it => it.stands and choices.has(it.wish.choice))?.wish.choice
  entries = entries.map(it => Entry { ..it, stands: it.stands and not choices.has(it.wish.choice) })
  first
}

fn restart_line(edit entries: List<Entry>, line: Group?) {
  entries.retain(entry => entry.stands or line_of(entry.wish.choice) != line)
}

// Each group is rounded apart from the others, and from the counter, which is none.
fn line_of(choice: Choice) -> Group? {
  if choice is :share(share) { share.group } else { none }
}

// A choice that's been reversed may have kept another from carrying over, so before each run those
// that stand are tried again. Her own go first. If all are listed already, no figure moves.
fn with_retries(entries: [Entry]) -> List<Entry> {
  standing = List.filled_by(entries.size, at => at).filter(at => entries[at].stands)
  in_turn = standing.sorted_by(at => entries[at].wish.origin != :own)
  entries + in_turn.map(at => Entry { wish: retry(entries, at), stands: false })
}

fn retry(entries: [Entry], at: Int) -> Wish {
  require 0 <= at < entries.size
  claim result.origin == :retry
    and (result.choice, result.percent) == (entries[at].wish.choice, entries[at].wish.percent)

  // It only displaces a choice that's carried, and only a later one if it's carried too.
  claim every choice in result.reversed {
    any other in 0..entries.size {
      entries[other].wish.choice == choice
        and entries[other].stands
        and entries[other].wish.origin == :carried
        and (other > at or entries[at].wish.origin == :own)
    }
  }

  wish = entries[at].wish
  rivals = if wish.origin == :own { entries } else { entries[at + 1..] }
  displaced = rivals.filter(it => it.stands and it.wish.origin == :carried)
  Wish { ..wish, reversed: displaced.map(it => it.wish.choice), origin: :retry }
}

// With the boxes that she chose it under, a choice is replayed as she made it, after all the rest.
pub proof fn saving_adds_her_wish(gathered: Gathered, picks: [Pick], wish: Wish) {
  require wish.choice.is_in(gathered.poll) and wish.reversed.all(it => it.is_in(gathered.poll))
  require wish.origin == :own

  spec pick = Pick.of(gathered, wish)
  claim if appended(picks, pick, true) returns saved
      and wishes(gathered, picks) returns before
      and enter(gathered, entered(gathered, picks), saved[picks.size]) returns _
      and wishes(gathered, saved) returns after {
    after == before + [wish]
  }

  spec closed = with_other_runs_closed(picks, gathered.boxes)
  closing_runs_changes_no_entry(gathered, picks, closed)
  prove pick.reversed.filter_map(subject => choice_about(gathered, subject)) == wish.reversed
}

proof fn closing_runs_changes_no_entry(gathered: Gathered, picks: [Pick], closed: [Pick]) {
  require closed.size == picks.size
  require every at in 0..picks.size {
    closed[at] == Pick { ..picks[at], is_in_open_run: closed[at].is_in_open_run }
  }

  claim entered(gathered, closed) == entered(gathered, picks)

  if picks.is_empty() { return }
  closing_runs_changes_no_entry(gathered, picks[..picks.size - 1], closed[..picks.size - 1])
}
