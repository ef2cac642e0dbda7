// Which of the two tables is handed over to be copied or saved.
import ../choice { Wish }
import ../sharing { Sharing }
import ../trays { Grouping }
import ./group_layout
import ./layout

// What the newsletter's figures are percentages of.
pub table Base | title: Str {
  everyone     | "Everyone"
  each_group   | "Each group"
}

// All that decides what's copied or saved. `made` has her wishes, and `notes` go under the table.
pub data Printout {
  sharing: Sharing,
  made: List<Wish>,
  grouping: Grouping,
  base: Base,
  notes: List<Text>,
}

pub fn texts(printout: Printout) -> List<List<Text>> {
  spec notes = printout.notes
  claim result.size >= notes.size
  claim every at in 0..notes.size { result[result.size - notes.size + at] == [notes[at]] }
  claim if printout.base == :everyone {
    layout.is_printed(result[..result.size - notes.size], printout.sharing, printout.grouping)
  } else {
    group_layout.is_printed(
      result[..result.size - notes.size],
      printout.sharing,
      printout.made,
      printout.grouping,
    )
  }

  claim never panics

  var printed = match printout.base {
    :everyone => layout.texts(printout.sharing, printout.grouping)
    :each_group => group_layout.texts(printout.sharing, printout.made, printout.grouping)
  }

  printed.append(printout.notes.map(note => [note]))
  printed
}
