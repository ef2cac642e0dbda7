// An editor may prefer another honest table to the closest one. Each of her choices is a figure or
// a share to round the other way. Those on the counter are replayed apart from each group's.
import ./choice { Choice, Wish }
import ./granting { Tradable, grant }
import ./groups/groups { Group, Share, Shares }
import ./poll { Figure }
import ./sharing { Sharing }
import ./trades { alternative }
import ./turns { moves_by_one }

// `kept` has the figures that are still as she chose them.
pub data Chosen { sharing: Sharing, kept: List<Figure> }

pub fn replay(closest: Sharing, wishes: [Wish]) -> Chosen {
  claim result.sharing.poll == closest.poll
  claim result == replayed(closest, wishes)
  claim every figure in result.kept { closest.poll.has(figure) }

  // Whatever is on her list has the number that she chose.
  claim every figure in result.kept {
    any wish in wishes {
      wish.choice == :figure(figure) and wish.percent == result.sharing.sprinkles(figure)
    }
  }

  // The ticket relies on this when it says that no table is closer.
  claim if result.kept.is_empty() { result.sharing == closest }
  claim terminates
  claim never panics

  var chosen = Chosen { sharing: closest, kept: [] }
  for wish in wishes { chosen = chosen.granting(wish) }
  chosen
}

// A choice is made on the table that the ones before it left, so Undo gives that table back.
pub spec fn replayed(closest: Sharing, wishes: [Wish]) -> Chosen {
  last = wishes.last() else return Chosen { sharing: closest, kept: [] }
  replayed(closest, wishes[..wishes.size - 1]).granting(last)
}

// A wish changes nothing here unless it's about a figure that has another rounding.
fn Chosen.granting(take self, wish: Wish) -> Chosen {
  claim result.sharing.poll == @sharing.poll
  claim result == self
    or wish.choice is :figure(figure)
      and @sharing.poll.has(figure)
      and result.kept.has(figure)
      and result.sharing.sprinkles(figure) == wish.percent

  // An earlier choice that stays on her list keeps its number.
  claim every listed in result.kept {
    wish.choice == :figure(listed)
      or @kept.has(listed)
        and if @sharing.poll.has(listed) {
          result.sharing.sprinkles(listed) == @sharing.sprinkles(listed)
        }
  }

  // Carrying a choice over never costs her another.
  claim every earlier in @kept {
    if wish.origin != :own {
      result.kept.has(earlier) or wish.reversed.has(:figure(earlier))
    }
  }

  :figure(figure) = wish.choice else return self
  if not @sharing.poll.has(figure) or @sharing.rounded(figure) == :exactly { return self }
  grant(self, wish, figure, other => :figure(other))
}

Chosen is Tradable {
  Place = Figure

  fn number_at(self, figure: Figure) -> Int { @sharing.sprinkles(figure) }
  fn kept_places(self) -> List<Figure> { @kept }
  fn keeping(take self, take kept: List<Figure>) -> Chosen { Chosen { ..self, kept } }
  fn traded_at(take self, figure: Figure) -> Chosen { @after(figure) }
}

// Choices come back from storage, so any that makes no sense for this poll is skipped.
fn Chosen.after(take self, figure: Figure) -> Chosen {
  // She gets just the table that the ticket offered.
  claim if @sharing.poll.has(figure) and alternative(@sharing, figure, @kept) is some(offer) {
    result.sharing == offer.after
      and result.kept == @kept.filter(earlier => not offer.changed.has(earlier)) + [figure]
  } else {
    result == self
  }

  claim result.sharing.poll == @sharing.poll
  claim every listed in result.kept { @kept.has(listed) or @sharing.poll.has(listed) }

  // A figure has only one other rounding, whichever choices its chain goes round.
  claim if @sharing.poll.has(figure) and @sharing.rounded(figure) != :exactly {
    result.sharing.sprinkles(figure) - @sharing.sprinkles(figure)
      == if @sharing.rounded(figure) == :up { -1 } else { 1 }
  }

  // An earlier choice stays on her list for just as long as its figure hasn't moved.
  claim every earlier: Figure {
    if earlier != figure and @sharing.poll.has(earlier) {
      result.kept.has(earlier)
        == (@kept.has(earlier) and result.sharing.sprinkles(earlier) == @sharing.sprinkles(earlier))
    }
  }

  if not @sharing.poll.has(figure) { return self }
  spec before = @sharing
  var sharing = @sharing, kept = @kept
  changed = sharing.switch(figure, kept)
  kept.retain(earlier => not changed.has(earlier))
  if not changed.is_empty() {
    proof moves_by_one(before, sharing, figure)
    kept.push(figure)
  }

  Chosen { sharing, kept }
}

// A group's line after her choices within it. It's none if nobody is in the group.
pub fn shares(sharing: Sharing, group: Group, wishes: [Wish]) -> Shares? {
  require group.is_in(sharing.poll)
  claim result
    == groups.first_shares(sharing, group).map(first => replayed_in(group, first, wishes))
  claim (result is none) == (sharing.poll.people(group.total()) == 0)
  claim if result is some(line) { line.is_of(sharing, group) }

  // Whatever is on her list has the number that she chose.
  claim if result is some(line) { has_her_numbers(group, line, wishes) }
  claim never panics

  var line = try groups.first_shares(sharing, group)
  for at, wish in wishes {
    invariant has_her_numbers(group, line, wishes[..at])

    line = granting_in(group, line, wish)
  }

  line
}

spec fn has_her_numbers(group: Group, line: Shares, wishes: [Wish]) -> Bool {
  every answer in line.kept {
    any wish in wishes {
      wish.choice == :share(Share { group, answer })
        and line.split.percents.get(answer) == wish.percent
    }
  }
}

// Undo gives back the line before a choice.
spec fn replayed_in(group: Group, first: Shares, wishes: [Wish]) -> Shares {
  last = wishes.last() else return first
  granting_in(group, replayed_in(group, first, wishes[..wishes.size - 1]), last)
}

// A wish changes nothing here unless it's about one of this group's shares that has a trade.
fn granting_in(group: Group, take line: Shares, wish: Wish) -> Shares {
  claim every answer in result.kept {
    wish.choice == :share(Share { group, answer })
        and result.split.percents.get(answer) == wish.percent
      or line.kept.has(answer)
        and result.split.percents.get(answer) == line.split.percents.get(answer)
  }

  claim every earlier in line.kept {
    if wish.origin != :own {
      result.kept.has(earlier) or wish.reversed.has(:share(Share { group, answer: earlier }))
    }
  }

  :share(share) = wish.choice else return line
  if share.group != group or line.trade(share.answer) is none { return line }
  grant(line, wish, share.answer, answer => :share(Share { group, answer }))
}

// Makes the trades that the ticket offers for a choice, and returns the wish that will make them
// again after `made`. That's none if there are no trades.
pub fn Chosen.choose(edit self, choice: Choice, made: [Wish]) -> Wish? {
  claim if result is some(wish) { wish.choice == choice and wish.origin == :own }

  claim if choice is :figure(figure) and result is some(wish) {
    (old self).granting(wish) == (old self).after(figure)
  }

  claim if choice is :share(share) and result is some(wish) {
    shares(@sharing, share.group, made) is some(line) and wish_for(share, line) == wish
  }

  match choice {
    :figure(figure) => @choose_figure(figure)
    :share(share) if share.group.is_in(@sharing.poll) =>
      wish_for(share, try shares(@sharing, share.group, made))
    :share(_) => none
  }
}

fn Chosen.choose_figure(edit self, figure: Figure) -> Wish? {
  claim self == (old self).after(figure)

  // Replaying the wish gives just the table that the ticket offered.
  claim if result is some(wish) { (old self).granting(wish) == self } else { self == old self }

  if not @sharing.poll.has(figure) or @sharing.rounded(figure) == :exactly { return none }
  had = copy @kept
  self = @after(figure)
  reversed = had.filter(earlier => not @kept.has(earlier)).map(earlier => Choice.figure(earlier))
  prove every earlier: Figure {
    reversed.has(:figure(earlier)) == (had.has(earlier) and not @kept.has(earlier))
  }

  Wish { choice: :figure(figure), percent: @sharing.sprinkles(figure), reversed }
}

fn wish_for(share: Share, line: Shares) -> Wish? {
  // Replaying the wish gives just the line that the ticket offered.
  claim line.after(share.answer)
    == if result is some(wish) { granting_in(share.group, line, wish) } else { line }

  trade = try line.trade(share.answer)
  partner = Choice.share(Share { ..share, answer: trade.partner })
  reversed: List<Choice> = if line.kept.has(trade.partner) { [partner] } else { [] }
  Wish { choice: :share(share), percent: trade.after.percents[share.answer], reversed }
}

// Makes these choices in turn from the closest table, and returns the wishes of those with trades.
pub fn choose_all(closest: Sharing, choices: [Choice]) -> List<Wish> {
  var chosen = Chosen { sharing: closest, kept: [] }, made = List<Wish>()
  for choice in choices {
    if chosen.choose(choice, made) is some(wish) { made.push(wish) }
  }

  made
}

// Her one list, which has the choices that still stand, in the order that she last made them.
pub fn standing(chosen: Chosen, wishes: [Wish]) -> List<Choice> {
  var made = List<Choice>()
  for wish in wishes {
    if wish.origin == :retry { continue }
    made.retain(earlier => earlier != wish.choice)
    made.push(wish.choice)
  }

  made.filter(choice => match choice {
    :figure(figure) => chosen.kept.has(figure)
    :share(share) => share.group.is_in(chosen.sharing.poll)
      and shares(chosen.sharing, share.group, wishes) is some(line)
      and line.kept.has(share.answer)
  })
}
