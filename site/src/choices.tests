import ./choice { Origin }
import ./groups/model as line_model
import ./model { Rank }
import ./poll { Poll }
import ./samples {
  MediumPoll, SmallPoll, Spread, drawn_choice, drawn_figures, figures_of, poll_of, scattered,
  traded,
}

test "choices that aren't in the poll, or have no other rounding, are skipped" {
  closest = Sharing(poll_of([[1, 2]]))
  chosen = traded(closest, [:row(5), :everyone, :column(0), :column(2)])
  expect chosen.kept == [:column(0)] and chosen.sharing.sprinkles(:column(0)) == 34
}

fn places(sharing: Sharing, figures: [Figure]) -> List<Int> {
  all = sharing.poll.figures()
  figures.map(figure => all.find(figure) else panic("it's in the poll"))
}

fn rank(before: [Int], after: [Int], kept: [Int], added_distance: Int) -> Rank {
  moved = List.filled_by(before.size, at => Int(at)).filter(at => before[at] != after[at])
  (moved.count(at => kept.has(at)), moved.size, added_distance)
}

// How good the change is that choosing `figure` makes, or none if it makes none.
fn rank_of_choice(now: Chosen, figure: Figure) -> Rank? {
  (before, after) = (now.sharing, now.after(figure).sharing)
  if after == before { return none }
  kept = places(before, now.kept)
  rank(figures_of(before), figures_of(after), kept, after.distance() - before.distance())
}

type Draws = List<u8> where it.size <= 12

test "after any choices, the next spares as many as any honest table can" (
  small: SmallPoll,
  draws: Draws,
) {
  poll = small.poll()
  now = traded(Sharing(poll), drawn_figures(poll, draws))
  (before, kept) = (figures_of(now.sharing), places(now.sharing, now.kept))
  tables = model.honest_tables(poll.counts)
  for at, figure in poll.figures() {
    best = tables
      .filter(table => table.figures[at] != before[at])
      .map(table => rank(before, table.figures, kept, table.distance - now.sharing.distance()))
      .min_by(found => found)
    expect rank_of_choice(now, figure) == best
    expect model.best_change(poll.counts, before, at, kept) == best
  }
}

test "and so it does in a larger poll, with a short chain that stays close" (
  drawn: MediumPoll,
  draws: List<u8>,
) {
  poll = drawn.poll()
  now = traded(Sharing(poll), drawn_figures(poll, draws))
  (before, kept) = (figures_of(now.sharing), places(now.sharing, now.kept))
  for at, figure in poll.figures() {
    expect rank_of_choice(now, figure) == model.best_change(poll.counts, before, at, kept)
  }
}

test "the list has each choice that has stood ever since she last made it" (
  drawn: MediumPoll,
  draws: Draws,
) {
  closest = Sharing(drawn.poll())
  made = drawn_figures(closest.poll, draws)
  tables = List.filled_by(made.size + 1, count => traded(closest, made[..count]).sharing)
  var standing = List<Figure>()
  for at, figure in made {
    chosen = tables[at + 1].sprinkles(figure)
    has_stood = tables[at + 1..].all(table => table.sprinkles(figure) == chosen)
    if chosen != tables[at].sprinkles(figure) and has_stood { standing.push(figure) }
  }

  expect traded(closest, made).kept == standing
}

// Costs are at their highest when there are billions of people, and no way round what's kept.
test "and so it does in the largest polls, however much is kept" {
  set_time_limit(120s)
  poll = scattered(30, 30, each(Spread.billions, :near_ties, :lopsided), 1)
  (closest, figures) = (Sharing(poll), poll.figures())
  for kept in [[], figures.filter(figure => closest.rounded(figure) == :up), figures] {
    now = Chosen { sharing: closest, kept }
    for at in 0..figures.size by 118 {
      expect rank_of_choice(now, figures[at])
        == model.best_change(poll.counts, figures_of(closest), at, places(closest, kept))
    }
  }
}

test "a share that isn't in the poll, is whole, or has no rounding of its own is skipped" {
  closest = Sharing(poll_of([[1, 1, 1], [1, 3, 4], [0, 0, 0], [7, 5, 4]]))
  made = [(0, 1), (1, 2), (1, 3), (2, 0), (4, 0), (1, 0)].map(((row, answer)) => {
    Choice.share(Share { group: Group { grouping: :by_rows, answer: row }, answer })
  })

  wishes = choose_all(closest, made)
  expect standing(replay(closest, wishes), wishes) == made[5..]
}

// The model's line for a group that's rounded by itself.
fn modeled(poll: Poll, group: Group, made: [Choice]) -> line_model.Line? {
  lines = poll.counts.map(row => row.map(count => Int(count)))
  by_columns = List.filled_by(poll.width(), column => lines.map(row => row[column]))
  (own, other) = if group.grouping == :by_rows { (lines, by_columns) } else { (by_columns, lines) }
  counts = own[group.answer]
  scaled = other.map(line => i128(line.sum()) * counts.sum())
  if counts.map(count => i128(count) * poll.total()) == scaled { return none }
  var line = line_model.Line(counts)
  for choice in made {
    if choice is :share(share) and share.group == group { _ = line.choose(share.answer) }
  }

  line
}

test "choices of both kinds make one list, and each group has just its own trades" (
  small: SmallPoll,
  draws: List<u8>,
) {
  poll = small.poll()
  made = draws.map(draw => drawn_choice(poll, draw))
  closest = Sharing(poll)
  var listed = List<Choice>(), wishes = List<Wish>(), chosen = replay(closest, [])
  for at, choice in made {
    so_far = made[..=at]
    if chosen.choose(choice, wishes) is some(wish) { wishes.push(wish) }
    chosen = replay(closest, wishes)
    listed = (listed.filter(earlier => earlier != choice) + [choice]).filter(it => match it {
      :figure(figure) => chosen.kept.has(figure)
      :share(share) => modeled(poll, share.group, so_far)?.kept.has(share.answer) == true
    })

    expect standing(chosen, wishes) == listed
    expect listed.filter(it => it is :figure(_)) == chosen.kept.map(it => Choice.figure(it))
    if choice is :share(share) and modeled(poll, share.group, so_far) is some(line) {
      expect shares(chosen.sharing, share.group, wishes)?.split.percents.map(it => Int(it))
        == line.percents
    }
  }
}

test "choices that are given their numbers make the same trades as they did without" (
  drawn: MediumPoll,
  draws: List<u8>,
) {
  closest = Sharing(drawn.poll())
  made = drawn_figures(closest.poll, draws)
  var plain = Chosen { sharing: closest, kept: [] }
  for figure in made { plain = plain.after(figure) }
  expect traded(closest, made) == plain
}

const first_row = Group { grouping: :by_rows, answer: 0 }

// Three answers that are 33.3…% each, on the counter or within the first group.
fn thirds(is_share: Bool) -> (Sharing, List<Choice>) {
  all: List<Choice> = List.filled_by(3, answer => {
    if is_share { :share(Share { group: first_row, answer }) } else { :figure(:column(answer)) }
  })

  (Sharing(poll_of(if is_share { [[1, 1, 1], [0, 1, 9]] } else { [[1, 1, 1]] })), all)
}

// Returns the three numbers, and the answers that are listed.
fn granted(is_share: Bool, wanted: [(Int, Int)], origin: Origin) -> (List<Int>, List<Int>) {
  (closest, all) = thirds(is_share)
  wishes = wanted.map(((at, percent)) => Wish { choice: all[at], percent, origin })
  chosen = replay(closest, wishes)
  line = shares(chosen.sharing, first_row, wishes) else panic("the group has people")
  listed = standing(chosen, wishes).filter_map(choice => all.find(choice))
  (line.split.percents.map(it => Int(it)), listed.map(it => Int(it)))
}

test "a wish is listed if its figure has her number already, and not if it never could" {
  (is_share, origin) = (each(true, false), each(Origin.own, :carried))
  expect granted(is_share, [(0, 34), (1, 33), (2, 35)], origin) == ([34, 33, 33], [0, 1])
}

test "a wish that's carried over never reverses another" {
  is_share = each(true, false)
  expect granted(is_share, [(1, 34), (2, 34)], :carried) == ([33, 34, 33], [1])
  expect granted(is_share, [(1, 34), (2, 34)], :own) == ([33, 33, 34], [2])
}

test "a wish reverses just the choice that she gave up for it, though another would do as well" {
  (closest, all) = thirds(each(true, false))
  given_up = each(0, 1)
  wishes = [
    Wish { choice: all[0], percent: 33 },
    Wish { choice: all[1], percent: 33 },
    Wish { choice: all[2], percent: 33, reversed: [all[given_up]] },
  ]
  expect standing(replay(closest, wishes), wishes) == [all[1 - given_up], all[2]]
}
