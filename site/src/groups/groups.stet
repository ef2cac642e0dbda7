// A group is the people on one tray, and its shares are percentages of just those people.
import json { Json }
import ../bookkeeping { one_more_column, people_within }
import ../granting { Tradable }
import ../poll { Answer, Cell, Figure, Poll }
import ../promises { totals_add_up }
import ../sharing { Sharing }
import ../trays { Grouping }
import ./split { People, Percent, Split }

pub data Group { grouping: Grouping, answer: Answer }
pub Group is Json

// The part of a group that gave an answer to the other question.
pub data Share { group: Group, answer: Answer }
pub Share is Json

pub fn Group.is_in(self, poll: Poll) -> Bool { poll.has(@total()) }

// The figure on the counter that has the whole group.
pub fn Group.total(self) -> Figure {
  if @grouping == :by_rows { :row(@answer) } else { :column(@answer) }
}

// The figure on the counter that has everyone who gave an answer, in any group.
pub fn answer_total(grouping: Grouping, answer: Answer) -> Figure {
  if grouping == :by_rows { :column(answer) } else { :row(answer) }
}

pub fn Share.is_in(self, poll: Poll) -> Bool { poll.has(:cell(@cell())) }

pub fn Share.cell(self) -> Cell {
  if @group.grouping == :by_rows {
    Cell { row: @group.answer, column: @answer }
  } else {
    Cell { row: @answer, column: @group.answer }
  }
}

// The counter's own totals, after any trades.
pub fn everyone(sharing: Sharing, grouping: Grouping) -> Split {
  claim result.people == sharing.poll.total()
  claim result.counts.size == grouping.across(sharing.poll).answers.size
  claim every answer in 0..result.counts.size {
    result.counts[answer] == sharing.poll.people(answer_total(grouping, answer))
      and result.percents[answer] == sharing.sprinkles(answer_total(grouping, answer))
  }

  claim never panics

  size = grouping.across(sharing.poll).answers.size
  counts =
    List.filled_by(size, answer => People(sharing.poll.people(answer_total(grouping, answer))))
  percents =
    List.filled_by(size, answer => Percent(sharing.sprinkles(answer_total(grouping, answer))))
  prove percents.sum() == 100 by { answers_add_up(sharing, grouping, percents) }
  prove counts.sum() == sharing.poll.total() by {
    answers_have_everyone(sharing.poll, grouping, counts)
  }

  Split.of(counts, percents, sharing.poll.total())
}

fn counts_in(poll: Poll, group: Group) -> List<People> {
  require group.is_in(poll)
  claim are_counts_of(result, poll, group) and result.sum() == poll.people(group.total())

  List.filled_by(group.grouping.across(poll).answers.size, answer => {
    People(poll.people(:cell(Share { group, answer }.cell())))
  })
}

pub spec fn are_counts_of(counts: [People], poll: Poll, group: Group) -> Bool {
  require group.is_in(poll)

  if group.grouping == :by_rows {
    counts.size == poll.width()
      and every column in 0..counts.size { counts[column] == poll.counts[group.answer][column] }
  } else {
    counts.size == poll.height()
      and every row in 0..counts.size { counts[row] == poll.counts[row][group.answer] }
  }
}

// A group whose true shares are all exactly everyone's `follows_counter`, and has no rounding of
// its own. `kept` has the answers whose shares are still as she chose them.
pub data Shares { split: Split, follows_counter: Bool, kept: List<Answer> = [] }

// A group's line before any of its own trades. It's none if nobody is in the group.
pub fn first_shares(sharing: Sharing, group: Group) -> Shares? {
  require group.is_in(sharing.poll)
  claim (result is none) == (sharing.poll.people(group.total()) == 0)
  claim if result is some(line) {
    line.is_of(sharing, group)
      and line.kept.is_empty()
      and (line.follows_counter or line.split.is_by_rank())
  }

  claim never panics

  (counts, people) = (counts_in(sharing.poll, group), sharing.poll.people(group.total()))
  if people == 0 { return none }
  overall = everyone(sharing, group.grouping)
  if are_alike(counts, people, overall) {
    prove every at in 0..counts.size {
      -people < overall.percents[at] * people - 100 * counts[at] < people
    } by {
      stays_near(overall.percents[at], overall.counts[at], overall.people, counts[at], people)
    }

    return Shares { split: Split.of(counts, overall.percents, people), follows_counter: true }
  }

  Shares { split: Split(counts, people), follows_counter: false }
}

// What stays true of a group's line, whatever she chooses within it.
pub spec fn Shares.is_of(self, sharing: Sharing, group: Group) -> Bool {
  require group.is_in(sharing.poll)

  (poll, size) = (sharing.poll, @split.counts.size)
  are_counts_of(@split.counts, poll, group)
    and @split.people == poll.people(group.total())
    and @follows_counter == (every at in 0..size {
      @split.counts[at] * poll.total()
        == poll.people(answer_total(group.grouping, at)) * @split.people
    })
    and every at in 0..size {
      if @follows_counter {
        @split.percents[at] == sharing.sprinkles(answer_total(group.grouping, at))
      }
    }
}

pub data ShareTrade { partner: Answer, after: Split }

// Returns none if the share is whole, or its rounding is the counter's.
pub fn Shares.trade(self, answer: Answer) -> ShareTrade? {
  claim (result is none)
    == (@follows_counter or answer >= @split.counts.size or @split.rounded(answer) == :exactly)
  claim if result is some(trade) {
    @split.is_partner(trade.partner, answer, @kept)
      and @split.differs_at(trade.after, answer, trade.partner)
  }

  claim never panics

  if @follows_counter or answer >= @split.counts.size { return none }
  var after = copy @split
  partner = try after.switch(answer, @kept)
  ShareTrade { partner, after }
}

// Choices come back from storage, so any that has no trade is skipped.
pub fn Shares.after(take self, answer: Answer) -> Shares {
  // She gets just the line that the ticket offered.
  claim if @trade(answer) is some(offer) {
    result.split == offer.after and result.kept.last() == answer
  } else {
    result == self
  }

  claim result.follows_counter == @follows_counter
  claim result.split.counts == @split.counts and result.split.people == @split.people

  // An earlier choice stays on her list for just as long as its share hasn't moved.
  claim every earlier in 0..@split.counts.size {
    if earlier != answer {
      result.kept.has(earlier)
        == (@kept.has(earlier) and result.split.percents[earlier] == @split.percents[earlier])
    }
  }

  claim never panics

  trade = @trade(answer) else return self
  kept = @kept.filter(earlier => earlier != answer and earlier != trade.partner) + [answer]
  Shares { ..self, split: trade.after, kept }
}

pub Shares is Tradable {
  Place = Answer

  fn number_at(self, answer: Answer) -> Int { @split.percents[answer] }
  fn kept_places(self) -> List<Answer> { @kept }
  fn keeping(take self, take kept: List<Answer>) -> Shares { Shares { ..self, kept } }
  fn traded_at(take self, answer: Answer) -> Shares { @after(answer) }
}

// With billions of people, these products are too large for an Int.
fn are_alike(counts: [People], people: People, other: Split) -> Bool {
  require counts.size == other.counts.size
  claim result
    == every at in 0..counts.size { counts[at] * other.people == other.counts[at] * people }

  for at, count in counts {
    if i128(count) * other.people != i128(other.counts[at]) * people { return false }
  }

  true
}

// A rounding of one fraction is a rounding of any that's equal to it.
proof fn stays_near(percent: Int, part: Int, whole: Int, count: Int, people: Int) {
  require whole > 0 and people > 0 and count * whole == part * people
  require -whole < percent * whole - 100 * part < whole
  claim -people < percent * people - 100 * count < people

  // Its distance from the truth is the same, over another denominator.
  prove (percent * people - 100 * count) * whole == (percent * whole - 100 * part) * people
}

proof fn answers_add_up(sharing: Sharing, grouping: Grouping, percents: [Percent]) {
  require percents.size == grouping.across(sharing.poll).answers.size
  require every at in 0..percents.size {
    percents[at] == sharing.sprinkles(answer_total(grouping, at))
  }

  claim percents.sum() == 100

  totals_add_up(sharing)
}

proof fn answers_have_everyone(poll: Poll, grouping: Grouping, counts: [People]) {
  require counts.size == grouping.across(poll).answers.size
  require every at in 0..counts.size { counts[at] == poll.people(answer_total(grouping, at)) }
  claim counts.sum() == poll.total()

  if grouping == :by_rows {
    columns_so_far(poll, counts, poll.width())
    prove every height in 0..=poll.height() {
      people_within(poll, height, poll.width())
        == poll.counts[..height].sum(row => row.sum(people => Int(people)))
    }
  } else {
    prove every height in 0..=poll.height() {
      counts[..height].sum() == poll.counts[..height].sum(row => row.sum(people => Int(people)))
    }
  }
}

proof fn columns_so_far(poll: Poll, counts: [People], width: Size) {
  require counts.size == poll.width() and width <= poll.width()
  require every column in 0..counts.size { counts[column] == poll.people(:column(column)) }
  claim counts[..width].sum() == people_within(poll, poll.height(), width)

  if width == 0 { return }
  columns_so_far(poll, counts, width - 1)
  one_more_column(poll, poll.height(), width - 1)
  prove poll.counts[..poll.height()] == poll.counts
}
