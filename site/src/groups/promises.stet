// What must hold of each group's shares, proved for every poll and whatever she has chosen.
import ../choice { Wish }
import ../choices
import ../sharing { Sharing }
import ./closest { by_rank_is_closest }
import ./groups { Group, Share }
import ./split { Split }

pub proof fn each_group_makes_100(sharing: Sharing, group: Group, made: [Wish]) {
  require group.is_in(sharing.poll) and sharing.poll.people(group.total()) > 0
  claim choices.shares(sharing, group, made) is some(line)
    and line.split.percents.size == group.grouping.across(sharing.poll).answers.size
    and line.split.percents.sum() == 100
}

pub proof fn share_is_rounded_down_or_up(sharing: Sharing, share: Share, made: [Wish]) {
  require share.is_in(sharing.poll) and sharing.poll.people(share.group.total()) > 0

  spec count = sharing.poll.people(:cell(share.cell()))
  spec people = sharing.poll.people(share.group.total())
  spec down = 100 * count / people
  claim choices.shares(sharing, share.group, made) is some(line)
    and (line.split.percents[share.answer] == down
      or line.split.percents[share.answer] == down + 1 and 100 * count % people != 0)
}

pub proof fn everyone_matches_the_counter(sharing: Sharing) {
  claim every column in 0..sharing.poll.width() {
    groups.everyone(sharing, :by_rows).percents[column] == sharing.sprinkles(:column(column))
  }

  claim every row in 0..sharing.poll.height() {
    groups.everyone(sharing, :by_columns).percents[row] == sharing.sprinkles(:row(row))
  }
}

// The counter is the same without a share, wherever in her list it comes.
pub proof fn no_share_moves_a_sprinkle(closest: Sharing, made: [Wish], at: Size) {
  require at < made.size and made[at].choice is :share(_)
  claim choices.replayed(closest, made) == choices.replayed(closest, made.without(at))

  if at < made.size - 1 {
    no_share_moves_a_sprinkle(closest, made[..made.size - 1], at)
  }
}

// The ticket relies on this when it says that no honest shares are closer.
pub proof fn none_is_closer_than_by_rank(other: Split) {
  claim other.extra_distance() >= 0

  by_rank_is_closest(Split(other.counts, other.people), other)
}
