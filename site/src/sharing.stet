// A way of sharing one hundred sprinkles among a poll's cells. promises.stet says what's true of
// every such value.
import ./bookkeeping { figure_at, is_ledger_of, ledger_of, sign, spot_of }
import ./poll { Figure, Poll }
import ./rounding/closest
import ./rounding/ledger { Ledger, max_unit }
import ./rounding/rounding
import ./tally
import ./turns { cells_among, chain_alternates, take_turns }

pub type Rounded = down | exactly | up

pub type Sharing { pub readonly poll: Poll, pub readonly ledger: Ledger }
  claim is_ledger_of(@ledger, @poll) and @ledger.is_balanced()

// Of all the sharings that keep the rules, this is one whose figures are closest to the truth.
pub fn Sharing.new(take poll: Poll) -> Sharing {
  claim result.poll == poll
  claim every other: Sharing {
    if other.poll == poll {
      closest.distance(result.ledger) <= closest.distance(other.ledger)
    }
  }

  claim terminates
  claim never panics

  var ledger = ledger_of(poll)
  rounding.balance(edit ledger)
  Sharing { poll, ledger }
}

// A figure's sprinkles are also its rounded percentage.
pub fn Sharing.sprinkles(self, figure: Figure) -> Int {
  require @poll.has(figure)

  sign(figure) * @ledger.whole(spot_of(@poll, figure))
}

pub fn Sharing.rounded(self, figure: Figure) -> Rounded {
  require @poll.has(figure)

  excess = @excess(figure)
  if excess > 0 { :up } else if excess < 0 { :down } else { :exactly }
}

// How far a figure is above its true percentage, multiplied by the poll's total.
pub fn Sharing.excess(self, figure: Figure) -> Int {
  require @poll.has(figure)
  claim result.abs() < max_unit

  @sprinkles(figure) * @poll.total() - 100 * @poll.people(figure)
}

// The distances of all the figures from the truth, added up, and multiplied by the poll's total.
pub fn Sharing.distance(self) -> Int {
  claim result == closest.distance(@ledger)
  claim never panics

  proof tally.figures_cover_ledger(self)
  @poll.figures().sum(figure => @excess(figure).abs())
}

// Rounds a figure the other way, along with as few others as it takes to keep the rules. Those in
// `kept` are left alone if they can be. Returns what changed, in the order of the chain.
pub fn Sharing.switch(edit self, figure: Figure, kept: [Figure]) -> List<Figure> {
  require @poll.has(figure)
  claim @poll == old @poll
  claim if old @rounded(figure) == :exactly { result.is_empty() } else { result.first() == figure }
  claim every other in result { @poll.has(other) }
  claim every other: Figure {
    if @poll.has(other) {
      result.has(other) == (@sprinkles(other) != old @sprinkles(other))
    }
  }

  claim every other: Figure { result.count_of(other) <= 1 }
  claim take_turns(old self, cells_among(result))
  claim terminates
  claim never panics

  first = @ledger.step_at(spot_of(@poll, figure)) else return []
  steps = rounding.switch(edit @ledger, first, kept.map(other => spot_of(@poll, other)))
  proof chain_alternates(old self, steps, first.from(), first.from())
  steps.map(step => figure_at(@poll, step.spot))
}
