// A group is the people on one tray, and its shares are percentages of just those people.
import json { Json }
import ../poll { Answer, Cell, Figure, Poll }
import ../sharing { Sharing }
import ../trays { Grouping }
import ./split { People, Percent, Split }

pub data Group { grouping: Grouping, answer: Answer }
pub Group is Json

// The part of a group that gave an answer to the other question.
pub data Share { group: Group, answer: Answer }
pub Share is Json

pub fn Group.is_in(self, poll: Poll) -> Bool { poll.has(@total()) }

// The figure on the counter that has the whole group.
pub fn Group.total(self) -> Figure {
  if @grouping == :by_rows { :row(@answer) } else { :column(@answer) }
}

// The figure on the counter that has everyone who gave an answer, in any group.
pub fn answer_total(grouping: Grouping, answer: Answer) -> Figure {
  if grouping == :by_rows { :column(answer) } else { :row(answer) }
}

pub fn Share.is_in(self, poll: Poll) -> Bool { poll.has(:cell(@cell())) }

pub fn Share.cell(self) -> Cell {
  if @group.grouping == :by_rows {
    Cell { row: @group.answer, column: @answer }
  } else {
    Cell { row: @answer, column: @group.answer }
  }
}

// The counter's own totals, after any trades.
pub fn everyone(sharing: Sharing, grouping: Grouping) -> Split {
  size = grouping.across(sharing.poll).answers.size
  Split.of(
    List.filled_by(size, answer => People(sharing.poll.people(answer_total(grouping, answer)))),
    List.filled_by(size, answer => Percent(sharing.sprinkles(answer_total(grouping, answer)))),
    sharing.poll.total(),
  )
}

fn counts_in(poll: Poll, group: Group) -> List<People> {
  require group.is_in(poll)

  List.filled_by(group.grouping.across(poll).answers.size, answer => {
    People(poll.people(:cell(Share { group, answer }.cell())))
  })
}

// A group whose true shares are all exactly everyone's `follows_counter`, and has no rounding of
// its own. `kept` has the answers whose shares are still as she chose them.
pub data Shares { split: Split, follows_counter: Bool, kept: List<Answer> = [] }

// A group's line before any of its own trades. It's none if nobody is in the group.
pub fn first_shares(sharing: Sharing, group: Group) -> Shares? {
  require group.is_in(sharing.poll)

  (counts, people) = (counts_in(sharing.poll, group), sharing.poll.people(group.total()))
  if people == 0 { return none }
  overall = everyone(sharing, group.grouping)
  if are_alike(counts, people, overall) {
    return Shares { split: Split.of(counts, overall.percents, people), follows_counter: true }
  }

  Shares { split: Split(counts, people), follows_counter: false }
}

pub data ShareTrade { partner: Answer, after: Split }

// Returns none if the share is whole, or its rounding is the counter's.
pub fn Shares.trade(self, answer: Answer) -> ShareTrade? {
  if @follows_counter or answer >= @split.counts.size { return none }
  var after = copy @split
  partner = try after.switch(answer, @kept)
  ShareTrade { partner, after }
}

// Choices come back from storage, so any that has no trade is skipped.
pub fn Shares.after(take self, answer: Answer) -> Shares {
  trade = @trade(answer) else return self
  kept = @kept.filter(earlier => earlier != answer and earlier != trade.partner) + [answer]
  Shares { ..self, split: trade.after, kept }
}

// With billions of people, these products are too large for an Int.
fn are_alike(counts: [People], people: People, other: Split) -> Bool {
  require counts.size == other.counts.size

  for at, count in counts {
    if i128(count) * other.people != i128(other.counts[at]) * people { return false }
  }

  true
}
