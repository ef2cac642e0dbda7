// An editor may prefer another honest table to the closest one. Each of her choices is a figure or
// a share to round the other way. Those on the counter are replayed apart from each group's.
import ./choice { Choice }
import ./groups/groups { Group, Shares }
import ./poll { Figure, Poll, Question }
import ./sharing { Sharing }
import ./trades { alternative }

// `kept` has the figures that are still as she chose them.
pub data Chosen { sharing: Sharing, kept: List<Figure> }

// A choice is a place in the table. It still means the same if a name has been corrected, but not
// if an answer has moved to another place.
pub fn carry_over(from: Poll, to: Poll) -> Bool {
  from.counts == to.counts
    and none_moved(from.rows, to.rows)
    and none_moved(from.columns, to.columns)
}

fn none_moved(from: Question, to: Question) -> Bool {
  to.answers.all(
    name => not from.answers.has(name) or from.answers.find(name) == to.answers.find(name)
  )
}

pub fn replay(closest: Sharing, choices: [Figure]) -> Chosen {
  claim result.sharing.poll == closest.poll
  claim result == replayed(closest, choices)
  claim every figure in result.kept { closest.poll.has(figure) }

  // The ticket relies on this when it says that no table is closer.
  claim if result.kept.is_empty() { result.sharing == closest }
  claim terminates
  claim never panics

  var chosen = Chosen { sharing: closest, kept: [] }
  for figure in choices { chosen = chosen.after(figure) }
  chosen
}

// A choice is made on the table that the ones before it left, so Undo gives that table back.
spec fn replayed(closest: Sharing, choices: [Figure]) -> Chosen {
  last = choices.last() else return Chosen { sharing: closest, kept: [] }
  replayed(closest, choices[..choices.size - 1]).after(last)
}

// Choices come back from storage, so any that makes no sense for this poll is skipped.
fn Chosen.after(take self, figure: Figure) -> Chosen {
  // She gets just the table that the ticket offered.
  claim if @sharing.poll.has(figure) and alternative(@sharing, figure, @kept) is some(offer) {
    result.sharing == offer.after
      and result.kept == @kept.filter(earlier => not offer.changed.has(earlier)) + [figure]
  } else {
    result == self
  }

  claim result.sharing.poll == @sharing.poll
  claim every listed in result.kept { @kept.has(listed) or @sharing.poll.has(listed) }

  // An earlier choice stays on her list for just as long as its figure hasn't moved.
  claim every earlier: Figure {
    if earlier != figure and @sharing.poll.has(earlier) {
      result.kept.has(earlier)
        == (@kept.has(earlier) and result.sharing.sprinkles(earlier) == @sharing.sprinkles(earlier))
    }
  }

  if not @sharing.poll.has(figure) { return self }
  var sharing = @sharing, kept = @kept
  changed = sharing.switch(figure, kept)
  kept.retain(earlier => not changed.has(earlier))
  if not changed.is_empty() { kept.push(figure) }
  Chosen { sharing, kept }
}

// A group's line after her choices within it. It's none if nobody is in the group.
pub fn shares(sharing: Sharing, group: Group, choices: [Choice]) -> Shares? {
  require group.is_in(sharing.poll)
  claim result
    == groups.first_shares(sharing, group).map(first => replayed_in(group, first, choices))
  claim (result is none) == (sharing.poll.people(group.total()) == 0)
  claim if result is some(line) { line.is_of(sharing, group) }
  claim never panics

  var line = try groups.first_shares(sharing, group)
  for choice in choices {
    if choice is :share(share) and share.group == group { line = line.after(share.answer) }
  }

  line
}

// Only a choice within the group changes its line, and Undo gives back the line before it.
spec fn replayed_in(group: Group, first: Shares, choices: [Choice]) -> Shares {
  last = choices.last() else return first
  before = replayed_in(group, first, choices[..choices.size - 1])
  if last is :share(share) and share.group == group { before.after(share.answer) } else { before }
}

// Her one list, which has the choices that still stand, in the order that she last made them.
pub fn standing(chosen: Chosen, choices: [Choice]) -> List<Choice> {
  var made = List<Choice>()
  for choice in choices {
    made.retain(earlier => earlier != choice)
    made.push(choice)
  }

  made.filter(choice => match choice {
    :figure(figure) => chosen.kept.has(figure)
    :share(share) => share.group.is_in(chosen.sharing.poll)
      and shares(chosen.sharing, share.group, choices) is some(line)
      and line.kept.has(share.answer)
  })
}
