// Which of the two tables is handed over to be copied or saved.
import ../choice { Wish }
import ../sharing { Sharing }
import ../trays { Grouping }
import ./group_layout
import ./layout

// What the newsletter's figures are percentages of.
pub table Base | title: Str {
  everyone     | "Everyone"
  each_group   | "Each group"
}

pub fn texts(
  sharing: Sharing,
  made: [Wish],
  grouping: Grouping,
  base: Base,
  notes: [Text],
) -> List<List<Text>> {
  claim result.size >= notes.size
  claim every at in 0..notes.size { result[result.size - notes.size + at] == [notes[at]] }
  claim if base == :everyone {
    layout.is_printed(result[..result.size - notes.size], sharing, grouping)
  } else {
    group_layout.is_printed(result[..result.size - notes.size], sharing, made, grouping)
  }

  claim never panics

  var printed = match base {
    :everyone => layout.texts(sharing, grouping)
    :each_group => group_layout.texts(sharing, made, grouping)
  }

  printed.append(notes.map(note => [note]))
  printed
}
