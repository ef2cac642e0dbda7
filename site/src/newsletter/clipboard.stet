// Writes a printed table as text, to be pasted into a spreadsheet or a document.
import extra/data_table/clipboard_text

// The library puts a line in quotes if it has a "<", a "*" or a comma, and a document would show
// those. So it only gets the headings and any line with an awkward name. The rest is figures and
// notes, which a spreadsheet can take as they are.
pub fn write(printed: [List<Text>]) -> Text {
  var text = clipboard_text.write(printed[..1])
  for line in printed[1..] {
    is_safe = if line is [note] {
      not hides_formula(note)
    } else {
      is_plain(line[0].strip_suffix("*") else line[0])
    }

    text += if is_safe { "{line.join("\t")}\r\n" } else { clipboard_text.write([line]) }
  }

  text
}

// A note on Other has her names in it, and a spreadsheet may split it at commas or semicolons.
fn hides_formula(note: Str) -> Bool {
  note.replace(";", ",")
    .split(',')
    .list()
    .any(part => part.trim().bytes.first() is some('=' | '+' | '-' | '@'))
}

fn is_plain(name: Text) -> Bool { clipboard_text.write([[name]]) == "{name}\r\n" }

expect write([["", "Jam"], ["Old*", "<1%"], ["1,200 people"], ["* Small"]])
  == "\tJam\r\nOld*\t<1%\r\n1,200 people\r\n* Small\r\n"

expect write([["A"], ["Other: 18-24, 65+."], ["Other: B, =1+1."]])
  == "A\r\nOther: 18-24, 65+.\r\n\"Other: B, =1+1.\"\r\n"

test "any name reads back as it was, and none is left for a spreadsheet to run" (name: Text) {
  written = each(name, "={name}", "{name}*", "@{name}*")
  printed: List<List<Text>> = [[written, written], [written, "<1%"]]
  expect clipboard_text.read(write(printed)) == printed
  expect not ["=", "@", "\"=", "\"@"].any(sign => write(printed).contains("\r\n{sign}"))
    or name.contains("\r\n")
}
