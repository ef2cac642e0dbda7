import test_tabs { BrowserTab, css, open_tab }
import ../reading_back { choose, label, open_saved, open_served, serve, sprinkles }
import ../samples { MediumPoll, as_choices, drawn_figures }
import ../saved_forms { SavedForm }

with test_tabs

const closest: List<List<Int>> = [
  [5, 7, 8, 1, 4],
  [6, 9, 5, 5, 3],
  [8, 7, 4, 6, 2],
  [10, 3, 1, 6, 0],
]

const traded: List<List<Int>> = [[5, 7, 7, 2, 4], [7, 9, 5, 4, 3], [8, 7, 4, 6, 2], [9, 3, 2, 6, 0]]

test "the trades that were shown are made, saved, and can be undone" {
  tab = open_tab("/")
  tab.hover(label("65 and up · Glazed"))
  expect not tab.is_visible("Make these trades")
  tab.click(label("65 and up · Glazed"))
  tab.click("Make these trades")
  expect sprinkles(tab, 4, 5) == traded and tab.is_focused(css("aside"))
  tab.reload()
  expect sprinkles(tab, 4, 5) == traded
  expect tab.texts(css(".choices li")) == ["65 and up · Glazed is 9"]
  expect tab.is_visible(
    "In all, that's 0.66… points further from the truth than the closest table."
  )
  tab.click("Undo")
  expect sprinkles(tab, 4, 5) == closest
  expect tab.is_visible("No honest table is closer to the truth than this one.")
}

test "a later chain goes round an earlier choice" {
  tab = open_tab("/")
  choose(tab, "65 and up · Glazed")
  tab.click(label("25 to 44 · Glazed"))
  expect tab.texts(css(".trades .change")).all(line => not line.contains("65 and up · Glazed"))
  tab.click(css("aside .primary"))
  expect tab.texts(css(".choices li")) == ["65 and up · Glazed is 9", "25 to 44 · Glazed is 6"]
  tab.click("Undo")
  expect sprinkles(tab, 4, 5) == traded
  choose(tab, "65 and up")
  tab.click("Back to the closest")
  expect sprinkles(tab, 4, 5) == closest
}

test "a chain that has to reverse an earlier choice says so" {
  tab = open_served(",Yes,No\nAll,104,896")
  choose(tab, "Yes")
  expect sprinkles(tab, 1, 2) == [[11, 89]]
  tab.click(label("No"))
  expect tab.texts(css(".price, .caution")) == [
    "In all, the figures would be 0.8 points closer to the truth.",
    "This would reverse your choice for Yes.",
  ]
  tab.click("Make this trade")
  expect tab.texts(css(".choices li")) == ["No is 90"]
}

test "so does one that rounds her own figure back, and the button counts several" {
  tab = open_served(",A,B,C\nX,1,1,1")
  for name in ["A", "X · C"] { choose(tab, name) }
  named: List<Text> = [
    "This would reverse your choice for A.",
    "This would reverse your choice for X · C.",
  ]
  tab.hover(label("A"))
  expect tab.texts(css(".caution")) == named
  tab.click(label("A"))
  expect tab.texts(css(".caution")) == named + ["This would reverse your choices for 2 figures."]
}

test "a tie is called a tie" {
  tab = open_served(",A,B,C\nX,1,1,1")
  tab.hover(label("X · B"))
  expect tab.texts(css(".price")) == ["It's a tie: the table would be just as close to the truth."]
}

test "new counts start from their own closest table" {
  tab = open_tab("/")
  choose(tab, "Under 25 · Glazed")
  serve(tab, ",Yes,No\nAll,104,896")
  expect sprinkles(tab, 1, 2) == [[10, 90]] and tab.count(css(".choices li")) == 0
}

test "choices made in two tabs are both kept" {
  (tab, other) = (open_tab("/"), open_tab("/"))
  tab.click(label("65 and up · Glazed"))
  other.click(label("45 to 64 · Blueberry"))
  tab.click(css("aside .primary"))
  other.click(css("aside .primary"))
  expect tab.texts(css(".choices li")) == ["65 and up · Glazed is 9", "45 to 64 · Blueberry is 3"]
  expect sprinkles(tab, 4, 5) == sprinkles(other, 4, 5)
}

test "serving the same counts again keeps the choices" {
  tab = open_tab("/")
  choose(tab, "65 and up · Glazed")
  tab.click("Paste your counts")
  tab.click("What's on the counter")
  tab.click("Serve the doughnuts")
  expect sprinkles(tab, 4, 5) == traded
}

// The number that the counter shows for each name.
fn on_counter(tab: BrowserTab, names: [Text]) -> Map<Text, Text> {
  numbers = tab.texts(css(".label .number"))
  Map.of(List.filled_by(names.size, at => at), at => (names[at], numbers[at].replace("%", "")))
}

// Follows the ticket's lines, such as "From R1 · C2 10 → 9", as someone with a pencil would.
fn pencilled(tab: BrowserTab, take table: Map<Text, Text>) -> Map<Text, Text> {
  for line in tab.texts(css("aside .change")) {
    (start, some(to)) = line.cut_text(" → ") else panic("it has an arrow")
    (subject, some(from)) = start.cut_last(' ') else panic("it has a name")
    name = subject.replace("From ", "").replace("to ", "")
    expect table.get(name) == from
    if subject.starts_with("From ") {
      expect to.to_int() == from.to_int().map(number => number - 1)
    }

    if subject.starts_with("to ") {
      expect to.to_int() == from.to_int().map(number => number + 1)
    }

    table[name] = to
  }

  table
}

type Move = choose(u8) | undo | reload
type Moves = List<Move> where it.size <= 5

test "whatever was chosen before, the ticket's trades are the ones that are made" (
  drawn: MediumPoll,
  draws: [u8; 4],
  form: SavedForm,
  moves: Moves,
) {
  poll = drawn.poll()
  names = poll.figures().map(figure => words.name(poll, figure))
  tab = open_saved(poll, as_choices(drawn_figures(poll, draws)), form: form)
  var table = on_counter(tab, names), earlier = List<Map<Text, Text>>()
  for move in moves {
    match move {
      :choose(draw) => {
        name = names[Int(draw) % names.size]
        listed = tab.texts(css(".choices li")).map(line => Text(line.cut_text(" is ").0))
        tab.click(label(name))
        after = pencilled(tab, table)
        expect tab.texts(css(".caution:not(.of-several)"))
          == listed
            .filter(other => after.get(other) != table.get(other))
            .map(other => "This would reverse your choice for {other}.")
        if after == table {
          tab.click("Let go")
        } else {
          tab.click(css("aside .primary"))
          expect after.get(name) != table.get(name)
          earlier.push(replace(edit table, after))
        }
      }
      :undo => if earlier.pop() is some(before) {
        tab.click("Undo")
        table = before
      }
      :reload => tab.reload()
    }

    expect on_counter(tab, names) == table
  }
}

test "the choices outlast a paste with other line endings, or a name that's corrected" {
  tab = open_tab("/")
  tab.paste(label("Glazed"), "Age\tGlazde\tJam\r\nYoung\t10\t20\r\nOld\t5\t6\r\n")
  tab.click("Serve the doughnuts")
  choose(tab, "Young · Jam")
  serve(tab, "Age\t{each("Glazde", "Glazed")}\tJam\nYoung\t10\t20\nOld\t5\t6\n")
  expect tab.texts(css(".choices li")) == ["Young · Jam is 48"]
}

test "a row and a column with the same answer are told apart by their questions" {
  tab = open_served("Member / Likes jam,Yes,No\nYes,10,20\nNo,5,6")
  for seat in ["#seat-0-1", "#seat-1-0"] {
    tab.click(css(seat))
    tab.click("Make this trade")
  }

  expect tab.texts(css(".choices li")) == ["Yes (Likes jam) is 37", "Yes (Member) is 74"]
}
