// Finds the totals in a pasted table, which would otherwise count everybody twice.
import unicode
import ../poll { Count }
import ./note { Note }

// A name that wasn't given is made up, as "Row 3" is. The rest is what `mark_sums` has found.
pub data Heading { name: Text, is_given: Bool, is_sum: Bool = false, is_total: Bool = false }

// Each total takes another pass over the table, so a long one would take minutes. This has room for
// the most answers, with two totals for each.
pub const max_pasted = 100

// A table whose counts have been read, and which may still have its totals. A blank is none.
pub data PastedTable { rows: List<Heading>, columns: List<Heading>, counts: List<List<Count?>> }
  where rows.size <= max_pasted and columns.size <= max_pasted

// A total hides whether another one adds up, so this looks again after any is left out.
pub fn PastedTable.without_totals(take self, edit notes: List<Note>) -> PastedTable {
  var pasted = self
  loop {
    notes_before = notes.size
    for kind in ["row", "column"] {
      pasted.drop_plainly_named(kind, edit notes)
      while pasted.next_total() is some(at) { notes.push(afresh(kind, pasted.remove_row(at))) }
      pasted.mark_sums()
      pasted = pasted.transposed()
    }

    if notes.size == notes_before { break }
  }

  warn_of_kept("row", pasted.rows, edit notes)
  warn_of_kept("column", pasted.columns, edit notes)
  pasted
}

// A total may be a little off, and a subtotal may add up any rows, so a name is enough to warn of.
fn warn_of_kept(kind: Str, headings: [Heading], edit notes: List<Note>) {
  likeness_of = likenesses(headings)
  for at, heading in headings {
    is_suspect = likeness_of[at] != :unlike or is_like_subtotal(heading.name)
    if heading.is_sum {
      notes.push(counted_twice(kind, heading.name))
    } else if is_suspect and headings.size > 1 {
      notes.push(counted_as_people(kind, heading.name))
    }
  }
}

// Two rows can each be the sum of the rest, so the likeliest totals go first, from the last up.
fn PastedTable.drop_plainly_named(edit self, kind: Str, edit notes: List<Note>) {
  rows = likenesses(@rows)
  for at in reverse 0..rows.size {
    if @rows.size < 2 or rows[at] is :unlike | :slight { continue }
    if @totals().has(at) {
      notes.push(afresh(kind, @remove_row(at)))
    } else if rows[at] == :certain {
      // This may be an answer, as for an eclipse, and another row's sum may take it in.
      @mark_sums()
      notes.push(doubted(kind, @remove_row(at)))
    }
  }
}

fn PastedTable.next_total(self) -> Int? {
  if @rows.size < 2 { return none }
  if @totals().last() is some(at) { return at }
  if @rows.find_last_where(row => row.is_total) is some(at) { return at }
  @repeated_total()
}

fn PastedTable.mark_sums(edit self) {
  columns = likenesses(@columns)
  for at in @totals() { @rows[at].is_total = true }
  for at in @sums_of_rest(column => columns[column] != :unlike or columns.size > 2) {
    if @rows.size > 2 { @rows[at].is_sum = true }
  }
}

// The rows that are the sum of the rest, and named like totals.
fn PastedTable.totals(self) -> List<Int> {
  (rows, columns) = (likenesses(@rows), likenesses(@columns))
  @sums_of_rest(column => columns[column] != :unlike).filter(at => rows[at] != :unlike)
}

// The rows that are the sum of all the others. One may be blank where it meets a column that's
// such a sum too, and that `may_be_total`.
fn PastedTable.sums_of_rest(self, may_be_total: fn(Int) -> Bool) -> List<Int> {
  (of_rows, of_columns) = (@misses(), @transposed().misses())
  places(@rows.size).filter(row => match of_rows[row] {
    [] => true
    [column] =>
      @counts[row][column] is none and of_columns[column] == [row] and may_be_total(column)
    else => false
  })
}

// For each row, the columns in which it isn't the sum of the other rows.
fn PastedTable.misses(self) -> List<List<Int>> {
  sums = add_up(@counts, @columns.size)
  @counts.map(row => places(row.size).filter(at => sums[at] != 2 * (row[at] else 0)))
}

// A total that's given twice, as by "Base" and "All ages", is the sum of the rest but for its copy.
fn PastedTable.repeated_total(self) -> Int? {
  (rows, sums) = (likenesses(@rows), add_up(@counts, @columns.size))
  named = places(rows.size).filter(at => rows[at] != :unlike)
  named.last_where(at => {
    copies = named.count(other => @counts[other] == @counts[at])
    rows.size - copies >= 2 and sums == @counts[at].map(count => (copies + 1) * (count else 0))
  })
}

fn add_up(counts: [List<Count?>], width: Size) -> List<Int> {
  List.filled_by(width, column => counts.sum(row => Int(row[column] else 0)))
}

fn places(size: Size) -> List<Int> { List.filled_by(size, at => at) }

// Returns the row's name.
fn PastedTable.remove_row(edit self, at: Int) -> Text {
  _ = @counts.remove(at)
  @rows.remove(at).name
}

fn PastedTable.transposed(take self) -> PastedTable {
  counts = List.filled_by(@columns.size, column => @counts.map(row => row[column]))
  PastedTable { rows: @columns, columns: @rows, counts }
}

// How much a name is like a total's. "All" can also be an answer, as in "All, some or none", so
// only a name that's certain is left out whatever its counts are.
type Likeness = unlike | slight | whole_name | certain

fn likenesses(headings: [Heading]) -> List<Likeness> {
  if_unnamed: Likeness = if headings.any(heading => heading.is_given) { :slight } else { :unlike }
  headings.map(heading => if heading.is_given { likeness(heading.name) } else { if_unnamed })
}

fn likeness(name: Str) -> Likeness {
  match plain_words(name) {
    ["total" | "totals"] | ["grand" | "row" | "column", "total"] => :certain
    ["all" | "overall" | "everyone" | "sum" | "base"] => :whole_name
    ["total" | "totals" | "all" | "overall" | "everyone" | "sum" | "base", ..] => :slight
    else => :unlike
  }
}

// Such a name is only warned of, and never gets its row left out.
fn is_like_subtotal(name: Str) -> Bool { plain_words(name).any(word => subtotal_words.has(word)) }

const subtotal_words: List<Text> = [
  "total", "totals", "subtotal", "subtotals", "sub-total", "sub-totals", "net",
]

// Words without capitals or punctuation. "All-nighters" and "Everyone's" are one word each.
fn plain_words(name: Str) -> List<Text> {
  key = unicode.name_key(name)
  unicode
    .split_where(key, char => is_mark(char) and char is not '-' | '\'' | '’')
    .map(word => Text(unicode.trim_where(word, is_mark)))
    .filter(word => not word.is_empty())
}

fn is_mark(char: Char) -> Bool { char.is_space() or unicode.is_punctuation_or_symbol(char) }

fn afresh(kind: Str, name: Str) -> Note {
  Note {
    text: "The {kind} “{name}” is left out, since totals are worked out afresh.",
    is_harmless: true,
  }
}

fn doubted(kind: Str, name: Str) -> Note {
  Note {
    text: "The {kind} “{name}” is left out. It isn't the sum of the rest, so check the counts.",
  }
}

fn counted_twice(kind: Str, name: Str) -> Note {
  Note {
    text: "The {kind} “{name}” is the sum of the rest. If it's a total, delete it, or everyone is counted twice.",
  }
}

fn counted_as_people(kind: Str, name: Str) -> Note {
  Note {
    text: "The {kind} “{name}” is counted as people. If it's a total or a subtotal, delete it.",
  }
}
