// Lays out each group's own shares as a table for print, with everyone's along the bottom.
import ../audit { nearest_percent }
import ../choice { Choice }
import ../choices
import ../groups/groups { Group, Share }
import ../groups/split { Split }
import ../poll { Answer, Poll }
import ../sharing { Sharing }
import ../trays { Grouping }
import ../words
import ./layout { Version }

pub const small_group_note =
  "* A small group, of fewer than 30 people. Treat its percentages with caution."

pub fn headings(poll: Poll, grouping: Grouping) -> List<Text> {
  layout.headings(poll, grouping) + ["People"]
}

// `split` is none if nobody is in the group. `own` is none if the figures are the counter's.
pub data Line { name: Text, split: Split?, own: Group? = none, is_small: Bool = false }

pub fn lines(sharing: Sharing, made: [Choice], grouping: Grouping) -> List<Line> {
  names = grouping.down(sharing.poll).answers
  of_groups = List.filled_by(names.size, answer => {
    group = Group { grouping, answer }
    shares = choices.shares(sharing, group, made)
      else return Line { name: names[answer], split: none, own: group }
    is_small = shares.split.people < 30
    Line {
      name: if is_small { "{names[answer]}*" } else { names[answer] },
      split: shares.split,
      own: if shares.follows_counter { none } else { group },
      is_small,
    }
  })

  of_groups + [Line { name: "Everyone", split: groups.everyone(sharing, grouping) }]
}

// What she would be choosing, if she rounded a figure in this line the other way.
pub fn Line.choice(self, grouping: Grouping, answer: Answer) -> Choice {
  group = @own else return :figure(groups.answer_total(grouping, answer))
  :share(Share { group, answer })
}

pub fn Line.share(self, version: Version, at: Size) -> Text {
  split = @split else return "–"
  count = split.counts[at]
  match version {
    :honest => words.honest_percent(split.percents[at], count)
    :ordinary => "{nearest_percent(count, split.people)}%"
    :truth => words.percent_of(count, split.people)
    :counts => count.with_commas()
  }
}

pub fn Line.total(self, version: Version) -> Text {
  if @split is none { return "–" }
  if version == :counts { @people() } else { "100%" }
}

pub fn Line.people(self) -> Text {
  if @split is some(split) { split.people.with_commas() } else { "0" }
}

pub fn Line.adds_up_one_by_one(self) -> Bool {
  split = @split else return true
  split.counts.sum(count => nearest_percent(count, split.people)) == 100
}

// The honest table, for another program to take.
pub fn texts(sharing: Sharing, made: [Choice], grouping: Grouping) -> List<List<Text>> {
  (all, width) = (lines(sharing, made, grouping), grouping.across(sharing.poll).answers.size)
  body = all.map(line => {
    shares = List.filled_by(width, at => line.share(:honest, at))
    [line.name] + shares + [line.total(:honest), line.people()]
  })

  var printed = [headings(sharing.poll, grouping)] + body
  printed.push([layout.source_line(sharing.poll, "each group")])
  if all.any(line => line.is_small) { printed.push([small_group_note]) }
  printed
}
