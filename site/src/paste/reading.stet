// Reads a poll from the text that someone pasted.
import unicode
import ../poll { Count, Poll, Question, max_answers }
import ./counts { is_blank, read_count }
import ./doubts
import ./first_line
import ./note { Note }
import ./problems { Problem }
import ./splitting { Lines }
import ./titles
import ./totals { Heading, PastedTable, max_pasted }

// The notes tell the person what was assumed or left out.
pub data Reading { poll: Poll, notes: List<Note> }

pub fn read(text: Str) -> Reading fails Problem {
  paste = titles.parted(text)
  mended = first_line.mended(paste.lines, paste.form)
  var about_totals = List<Note>()
  table = table_in(mended.lines).without_totals(edit about_totals)
  poll = poll_in(table, mended.lines[0][0])
  Reading { poll, notes: titles.notes(paste) + about_totals + doubts.about(paste, mended, table) }
}

fn table_in(lines: Lines) -> PastedTable {
  if lines.size < 2 or lines[0].size < 2 { fail Problem.no_table }
  columns = named(lines[0][1..], "Column")
  rows = named(lines[1..].map(line => line[0]), "Row")
  var counts = List<List<Count?>>()
  for at, row in rows {
    entries = lines[at + 1][1..]
    if entries.size != columns.size { fail Problem.uneven(row.name, entries.size, columns.size) }
    counts.push(List.filled_by(entries.size, column => {
      entry = entries[column]
      count = read_count(entry) else fail Problem.bad_count(row.name, columns[column].name, entry)
      if is_blank(entry) { none } else { some(count) }
    }))
  }

  if max(rows.size, columns.size) > max_pasted { fail Problem.too_many }
  PastedTable { rows, columns, counts }
}

fn named(names: [Text], kind: Str) -> List<Heading> {
  List.filled_by(names.size, at => {
    is_given = not names[at].is_empty()
    Heading { name: if is_given { names[at] } else { "{kind} {at + 1}" }, is_given }
  })
}

// The corner of the table may name the two questions, as in "Age / Flavor". A name may have a slash
// of its own, so the mark that's least likely to be part of one divides them.
fn poll_in(table: PastedTable, corner: Str) -> Poll {
  divider = [" / ", "\\"].first_where(mark => corner.contains(mark)) else "/"
  (first, second) = corner.cut_text(divider)
  rows = question(first, "Row", table.rows)
  columns = question(second else "", "Column", table.columns)
  counts = table.counts.map(row => row.map(count => Count(count else 0)))
  Poll.of(rows, columns, counts) else fail Problem.nobody
}

fn question(title: Str, fallback: Str, headings: [Heading]) -> Question {
  answers = headings.map(heading => heading.name)
  if answers.size > max_answers { fail Problem.too_many }
  var seen = Set<Text>()
  for answer in answers {
    if not seen.add(unicode.name_key(answer)) { fail Problem.repeated(answer) }
  }

  is_named = not title.is_blank()
  Question { title: if is_named { title.trim() } else { fallback }, answers, is_named }
}
