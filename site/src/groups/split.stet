// Splits one hundred points among a group's answers. Each line is rounded by itself, so this needs
// none of the counter's chains.
import ../poll { Answer, max_answers, max_people }
import ../sharing { Rounded }

pub type People = Int where 0 <= it <= max_people
pub type Percent = Int where 0 <= it <= 100

pub type Split {
  pub readonly counts: List<People>,
  pub readonly percents: List<Percent>,
  pub readonly people: People,
}
  claim @counts.size <= max_answers and @people == @counts.sum() and @people > 0
  claim is_honest(@percents, @counts, @people)

// The shares add up to 100, and each is less than a point from the truth.
pub spec fn is_honest(percents: [Percent], counts: [People], people: Int) -> Bool {
  percents.sum() == 100 and are_near(percents, counts, people)
}

spec fn are_near(percents: [Percent], counts: [People], people: Int) -> Bool {
  percents.size == counts.size
    and every at in 0..counts.size { -people < percents[at] * people - 100 * counts[at] < people }
}

// Of two shares, the one with the larger rank has the better case for being rounded up.
type Rank = (Int, Int, Int)

fn rank(counts: [People], people: People, at: Answer) -> Rank {
  require at < counts.size and people > 0

  (100 * counts[at] % people, counts[at], -at)
}

fn places(size: Size) -> List<Answer> {
  require size <= max_answers
  claim result.size == size and every at in 0..size { result[at] == at }

  List.filled_by(size, at => at)
}

pub fn Split.new(take counts: List<People>, people: People) -> Split {
  require counts.size <= max_answers and people == counts.sum() and people > 0
  claim result.counts == counts and result.is_by_rank()
  claim terminates
  claim never panics

  var percents: List<Percent> = counts.map(count => 100 * count / people)
  proof excesses_add_up(percents, counts, people)
  while percents.sum() < 100 {
    invariant are_near(percents, counts, people) and percents.sum() <= 100
    invariant are_by_rank(percents, counts, people)
    decreases 100 - percents.sum()

    proof excesses_add_up(percents, counts, people)
    next = places(counts.size)
      .filter(at => percents[at] * people < 100 * counts[at])
      .max_by(at => rank(counts, people, at))
    percents[next else panic("a line that's short has a share that's rounded down")] += 1
  }

  Split { counts, percents, people }
}

// A line whose figures were settled elsewhere.
pub fn Split.of(take counts: List<People>, take percents: List<Percent>, people: People) -> Split {
  require counts.size <= max_answers and people == counts.sum() and people > 0
  proved require is_honest(percents, counts, people)

  Split { counts, percents, people }
}

// Every share that's rounded up outranks every one that's rounded down.
pub spec fn are_by_rank(percents: [Percent], counts: [People], people: Int) -> Bool {
  require percents.size == counts.size and people > 0

  every up in 0..counts.size {
    every down in 0..counts.size {
      if percents[up] * people > 100 * counts[up] and percents[down] * people < 100 * counts[down] {
        outranks(counts, people, up, down)
      }
    }
  }
}

pub spec fn Split.is_by_rank(self) -> Bool { are_by_rank(@percents, @counts, @people) }

// This is written from the rule's own words, so it doesn't use `rank`.
spec fn outranks(counts: [People], people: Int, a: Size, b: Size) -> Bool {
  require a < counts.size and b < counts.size and people > 0

  (of_a, of_b) = (100 * counts[a] % people, 100 * counts[b] % people)
  if of_a != of_b { return of_a > of_b }
  if counts[a] != counts[b] { counts[a] > counts[b] } else { a < b }
}

// If no share is rounded one way, the line is off the other way by at least as much as any share.
proof fn excesses_add_up(percents: [Percent], counts: [People], people: Int) {
  require percents.size == counts.size

  spec whole = percents.sum() * people - 100 * counts.sum()
  claim if every at in 0..counts.size { percents[at] * people <= 100 * counts[at] } {
    whole <= 0 and every at in 0..counts.size { whole <= percents[at] * people - 100 * counts[at] }
  }

  claim if every at in 0..counts.size { percents[at] * people >= 100 * counts[at] } {
    whole >= 0 and every at in 0..counts.size { whole >= percents[at] * people - 100 * counts[at] }
  }

  if counts.size > 0 {
    excesses_add_up(percents[..counts.size - 1], counts[..counts.size - 1], people)
  }
}

// How far a share is above its true percentage, multiplied by the group's size.
pub fn Split.excess(self, at: Size) -> Int {
  require at < @counts.size

  @percents[at] * @people - 100 * @counts[at]
}

pub fn Split.rounded(self, at: Size) -> Rounded {
  require at < @counts.size

  excess = @excess(at)
  if excess > 0 { :up } else if excess < 0 { :down } else { :exactly }
}

// The distances of all the shares from the truth, added up, and multiplied by the group's size.
pub fn Split.distance(self) -> Int {
  claim result == @distance_within(@counts.size)

  places(@counts.size).sum(at => @excess(at).abs())
}

pub spec fn Split.distance_within(self, size: Size) -> Int {
  require size <= @counts.size

  range_list(0, size).sum(at => (@percents[at] * @people - 100 * @counts[at]).abs())
}

// How much further from the truth this is than the line that's rounded by rank.
pub fn Split.extra_distance(self) -> Int { @distance() - Split(@counts, @people).distance() }

// Rounds a share the other way, and returns the one that it traded a point with. That's only in
// `kept` if there's no other. A whole share has no trade.
pub fn Split.switch(edit self, at: Answer, kept: [Answer]) -> Answer? {
  require at < @counts.size
  claim (result is none) == (old @rounded(at) == :exactly)
  claim if result is some(partner) {
    (old self).is_partner(partner, at, kept) and (old self).differs_at(self, at, partner)
  } else {
    self == old self
  }

  claim never panics

  rounded = @rounded(at)
  if rounded == :exactly { return none }
  proof excesses_add_up(@percents, @counts, @people)
  others =
    places(@counts.size).filter(other => @rounded(other) != rounded and @rounded(other) != :exactly)
  found = if rounded == :down {
    others.min_by(other => (kept.has(other), rank(@counts, @people, other)))
  } else {
    others.max_by(other => (not kept.has(other), rank(@counts, @people, other)))
  }

  partner = found else panic("a line that adds up is rounded both ways, or not at all")
  (giver, taker) = if rounded == :up { (at, partner) } else { (partner, at) }
  @percents[giver] -= 1
  @percents[taker] += 1
  partner
}

// Going up, a share takes from the lowest-ranked that's rounded up. Going down, it gives to the
// highest-ranked that's rounded down. Either way, it passes over those in `kept` if it can.
pub spec fn Split.is_partner(self, partner: Answer, at: Answer, kept: [Answer]) -> Bool {
  require at < @counts.size

  opposite: Rounded = if @rounded(at) == :up { :down } else { :up }
  partner < @counts.size and @rounded(partner) == opposite and every other in 0..@counts.size {
    if other != partner and @rounded(other) == opposite {
      if kept.has(other) != kept.has(partner) {
        kept.has(other)
      } else {
        outranks(@counts, @people, other, partner) == (opposite == :up)
      }
    }
  }
}

pub spec fn Split.differs_at(self, other: Split, a: Answer, b: Answer) -> Bool {
  (other.counts, other.people) == (@counts, @people) and every at in 0..@counts.size {
    (other.percents[at] != @percents[at]) == (at == a or at == b)
  }
}
