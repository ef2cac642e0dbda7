// Lays out each group's own shares as a table for print, with everyone's along the bottom.
import ../audit { nearest_percent }
import ../choice { Choice, Wish }
import ../choices
import ../groups/groups { Group, Share }
import ../groups/split { Split }
import ../poll { Answer, Figure, Poll, max_answers }
import ../sharing { Sharing }
import ../trays { Grouping }
import ./layout { in_print, named_questions }
import ./versions { Version }

pub const small_group_note =
  "* A small group, of fewer than 30 people. Treat its percentages with caution."

pub fn headings(poll: Poll, grouping: Grouping) -> List<Text> {
  layout.headings(poll, grouping) + ["People"]
}

// `split` is none if nobody is in the group. `own` is none if the figures are the counter's.
pub data Line { name: Text, split: Split?, own: Group? = none, is_small: Bool = false }

pub fn lines(sharing: Sharing, made: [Wish], grouping: Grouping) -> List<Line> {
  height = grouping.down(sharing.poll).answers.size
  List.filled_by(height, answer => line_of(sharing, made, Group { grouping, answer }))
    + [Line { name: "Everyone", split: groups.everyone(sharing, grouping) }]
}

fn line_of(sharing: Sharing, made: [Wish], group: Group) -> Line {
  require group.is_in(sharing.poll)

  spec width = group.grouping.across(sharing.poll).answers.size
  claim is_line_of(result.texts(width), sharing, made, group)
  claim result.is_small == (1 <= sharing.poll.people(group.total()) <= 29)
  claim if result.split is some(split) { split.counts.size == width }

  name = group.grouping.down(sharing.poll).answers[group.answer]
  shares = choices.shares(sharing, group, made) else return Line { name, split: none, own: group }
  Line {
    name,
    split: shares.split,
    own: if shares.follows_counter { none } else { group },
    is_small: shares.split.people < 30,
  }
}

pub fn Line.mark(self) -> Str {
  if @is_small { "*" } else { "" }
}

// What she would be choosing, if she rounded a figure in this line the other way.
pub fn Line.choice(self, grouping: Grouping, answer: Answer) -> Choice {
  group = @own else return :figure(groups.answer_total(grouping, answer))
  :share(Share { group, answer })
}

pub fn Line.share(self, version: Version, at: Size) -> Text {
  split = @split else return "–"
  version.write(split.percents[at], split.counts[at], split.people)
}

pub fn Line.total(self, version: Version) -> Text {
  if @split is none { return "–" }
  if version == :counts { @people() } else { "100%" }
}

pub fn Line.people(self) -> Text {
  if @split is some(split) { split.people.with_commas() } else { "0" }
}

pub fn Line.adds_up_one_by_one(self) -> Bool {
  split = @split else return true
  split.counts.sum(count => nearest_percent(count, split.people)) == 100
}

fn Line.texts(self, width: Size) -> List<Text> {
  require width <= max_answers
    and if @split is some(split) { split.counts.size == width } else { true }
  claim result.size == width + 3 and result[0] == if @is_small { "{@name}*" } else { @name }
  claim if @split is some(split) {
    (every at in 0..width {
      result[at + 1] == in_print(split.percents[at], split.counts[at])
    })
      and result[width + 1] == "100%"
      and result[width + 2] == split.people.with_commas()
  } else {
    (every at in 0..=width { result[at + 1] == "–" }) and result[width + 2] == "0"
  }

  claim never panics

  ["{@name}{@mark()}"]
    + List.filled_by(width, at => @share(:honest, at))
    + [@total(:honest), @people()]
}

// The honest table, for another program to take.
pub fn texts(sharing: Sharing, made: [Wish], grouping: Grouping) -> List<List<Text>> {
  claim is_printed(result, sharing, made, grouping)
  claim never panics

  (all, width) = (lines(sharing, made, grouping), grouping.across(sharing.poll).answers.size)
  var printed = [headings(sharing.poll, grouping)] + all.map(line => line.texts(width))
  printed.push([layout.source_line(sharing.poll, "each group")])
  if all.any(line => line.is_small) { printed.push([small_group_note]) }
  printed
}

// This is written from a reader's side, so it shares only the notes' words with the code above.
pub spec fn is_printed(
  printed: [List<Text>],
  sharing: Sharing,
  made: [Wish],
  grouping: Grouping,
) -> Bool {
  (poll, down, across) = (sharing.poll, grouping.down(sharing.poll), grouping.across(sharing.poll))
  height = down.answers.size
  has_small = any answer in 0..height { 1 <= poll.people(Group { grouping, answer }.total()) <= 29 }
  printed.size == height + 3 + Int(has_small)
    and printed[0] == [named_questions(down, across)] + across.answers + ["Total", "People"]
    and (every answer in 0..height {
      is_line_of(printed[answer + 1], sharing, made, Group { grouping, answer })
    })
    and is_everyones_line(printed[height + 1], sharing, grouping)
    and printed[height + 2] == [layout.source_line(poll, "each group")]
    and if has_small { printed[height + 3] == [small_group_note] }
}

spec fn is_line_of(line: [Text], sharing: Sharing, made: [Wish], group: Group) -> Bool {
  require group.is_in(sharing.poll)

  (poll, grouping) = (sharing.poll, group.grouping)
  (name, width) = (grouping.down(poll).answers[group.answer], grouping.across(poll).answers.size)
  people = poll.people(group.total())
  line.size == width + 3
    and line[0] == (if 1 <= people <= 29 { "{name}*" } else { name })
    and if choices.shares(sharing, group, made) is some(shares) {
      (every at in 0..width {
        line[at + 1] == in_print(shares.split.percents[at], shares.split.counts[at])
      })
        and line[width + 1] == "100%"
        and line[width + 2] == people.with_commas()
    } else {
      (every at in 0..=width { line[at + 1] == "–" }) and line[width + 2] == "0"
    }
}

spec fn is_everyones_line(line: [Text], sharing: Sharing, grouping: Grouping) -> Bool {
  width = grouping.across(sharing.poll).answers.size
  line.size == width + 3
    and line[0] == "Everyone"
    and line[width + 1] == "100%"
    and line[width + 2] == sharing.poll.total().with_commas()
    and every at in 0..width {
      total: Figure = if grouping == :by_rows { :column(at) } else { :row(at) }
      line[at + 1] == in_print(sharing.sprinkles(total), sharing.poll.people(total))
    }
}
