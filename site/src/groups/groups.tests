import ../poll { max_count }
import ../samples { poll_of }

fn percents(sharing: Sharing, grouping: Grouping) -> List<List<Percent>> {
  List.filled_by(grouping.down(sharing.poll).answers.size, answer => {
    first_shares(sharing, Group { grouping, answer })?.split.percents else []
  })
}

test "each group is rounded by itself, and an empty one has no shares" {
  sharing = Sharing(poll_of([[10, 10, 10], [1, 3, 4], [0, 0, 0]]))
  expect percents(sharing, :by_rows) == [[34, 33, 33], [12, 38, 50], []]
  expect percents(sharing, :by_columns) == [[91, 9, 0], [77, 23, 0], [71, 29, 0]]
  expect everyone(sharing, :by_rows).percents == [29, 34, 37]
  expect everyone(sharing, :by_columns).percents == [79, 21, 0]
}

test "only a group that's exactly like everyone follows the counter's trades" {
  var sharing = Sharing(poll_of([[1, 1, 1], [5, 4, 3], [3, 4, 5]]))
  _ = sharing.switch(:column(2), [])
  expect everyone(sharing, :by_rows).percents == [33, 33, 34]
  expect percents(sharing, :by_rows) == [[33, 33, 34], [42, 33, 25], [25, 33, 42]]
}

test "one person in billions makes a group unlike everyone" {
  short = each(0, 1)
  var counts = List.filled(30, List.filled(30, poll.Count(max_count)))
  counts[29][29] -= short
  found = first_shares(Sharing(poll_of(counts)), Group { grouping: each(Grouping.all), answer: 0 })
  expect found?.follows_counter == (short == 0)
}
