// What Undo does to her picks.
import ./carrying
import ./choice { Choice }
import ./choices
import ./gathering { Boxes, Gathered }
import ./picks { Pick, Subject, as_chosen, subject_of, with_other_runs_closed }
import ./sharing { Sharing }

// Takes back the last choice that's `listed`, and lets none that was waiting take its place.
// `closest` is the table that her choices are replayed on.
pub fn undone(picks: [Pick], listed: [Choice], gathered: Gathered, closest: Sharing) -> List<Pick> {
  claim as_chosen(result) == as_chosen(
    if listed.last() is some(last) {
      without_last_about(picks, subject_of(gathered, last))
    } else {
      picks
    }
  )

  subject = subject_of(gathered, listed.last() else return picks)
  waiting = carrying.waiting(gathered, picks, listed)
  var rest = with_other_runs_closed(without_last_about(picks, subject), gathered.boxes)

  // If Undo hasn't cleared the way for any of them, a later trade still may.
  if lists_any(gathered, closest, rest, waiting) {
    for other in waiting { leave_off(edit rest, other, gathered.boxes) }
  }

  rest
}

fn without_last_about(picks: [Pick], subject: Subject) -> List<Pick> {
  claim result
    == if picks.find_last_where(pick => pick.subject == subject) is some(at) {
      picks.without(at)
    } else {
      picks
    }

  var rest = picks.list()
  if picks.find_last_where(pick => pick.subject == subject) is some(at) { _ = rest.remove(at) }
  rest
}

fn lists_any(gathered: Gathered, closest: Sharing, picks: [Pick], subjects: [Subject]) -> Bool {
  if subjects.is_empty() { return false }
  made = carrying.wishes(gathered, picks)
  choices.standing(choices.replay(closest, made), made)
    .any(choice => subjects.has(subject_of(gathered, choice)))
}

// Keeps her last choice about `subject` off the list with these boxes.
fn leave_off(edit picks: List<Pick>, subject: Subject, boxes: Boxes) {
  claim as_chosen(picks) == as_chosen(old picks)

  at = picks.find_last_where(pick => pick.subject == subject) else return
  picks[at].left_off.push(boxes)
}
