// A slow, plain model of one group's line, written from the rules alone.

pub data Line { counts: List<Int>, percents: List<Int>, kept: List<Int> }

// The shares that aren't whole, from the highest-ranked down.
fn ranked(counts: [Int]) -> List<Int> {
  people = counts.sum()
  List
    .filled_by(counts.size, at => Int(at))
    .filter(at => 100 * counts[at] % people != 0)
    .sorted_by(at => (-(100 * counts[at] % people), -counts[at], at))
}

pub fn Line.new(counts: List<Int>) -> Line {
  var percents = counts.map(count => 100 * count / counts.sum())
  for at in ranked(counts)[..100 - percents.sum()] { percents[at] += 1 }
  Line { counts, percents, kept: [] }
}

fn Line.is_up(self, at: Int) -> Bool { @percents[at] * @counts.sum() > 100 * @counts[at] }

// Returns the share that it traded with.
pub fn Line.choose(edit self, at: Int) -> Int? {
  from_top = ranked(@counts)
  if not from_top.has(at) { return none }
  (step, others) = if @is_up(at) {
    (-1, from_top.filter(other => not @is_up(other)))
  } else {
    (1, from_top.reversed().filter(other => @is_up(other)))
  }

  partner = others.first_where(other => not @kept.has(other)) else others[0]
  @percents[at] += step
  @percents[partner] -= step
  @kept = @kept.filter(other => other != at and other != partner) + [at]
  partner
}
