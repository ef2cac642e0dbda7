// What must hold of the boxes, read from the page itself through drawn sessions in two tabs.
import random
import test_tabs { BrowserTab, css, open_tab }
import ../poll { Count, Poll, max_count }
import ../reading_back { box, entry, handed_lines, open_saved, table_lines }
import ../samples { poll_of, with_tails }
import ../saved_forms { SavedForm }

with test_tabs

fn all_shown(tab: BrowserTab) -> List<Text> {
  tab.hover(css("h1"))
  tab.texts(css("thead th, tbody b, .entry, .footnote, .label .number, .choices li, .closeness"))
}

// The pasted names that an answer in the table stands for, going by the notes under it.
fn members(tab: BrowserTab, question: Str, name: Text) -> List<Text> {
  if name != "Other" { return [name] }
  note = tab.texts(css(".other"))
    .filter_map(it => it.strip_prefix("Other in {question}: ").map(rest => Text(rest)))
  note[0].replace(".", "").split_text(", ").list().map(it => Text(it))
}

fn expect_counted_once(tab: BrowserTab, pasted: Poll) {
  tab.click("Counts")
  (names, headings) = (tab.texts(css("tbody b")), tab.texts(css("thead th")))
  rows = names[..names.size - 1].map(name => members(tab, "Row", name))
  columns = headings[1..headings.size - 1].map(name => members(tab, "Column", name))
  expect rows.flat_map(it => it).sorted() == pasted.rows.answers.sorted()
  expect columns.flat_map(it => it).sorted() == pasted.columns.answers.sorted()
  counts = tab.texts(css(".entry:not(.total)"))
  for at, count in counts {
    cells = pasted.cells().filter(cell => {
      rows[at / columns.size].has(pasted.rows.answers[cell.row])
        and columns[at % columns.size].has(pasted.columns.answers[cell.column])
    })

    expect count == cells.sum(cell => pasted.people(:cell(cell))).with_commas()
  }

  expect counts.size == rows.size * columns.size and tab.count(css(".sprinkle")) == 100
  tab.click("Honest")
}

fn trade(tab: BrowserTab, line: Int, place: Int) {
  tab.click(entry(line % tab.count(css("tbody b")), place % (tab.count(css("thead th")) - 3)))
  tab.click(if tab.count(css("aside .primary")) == 1 { css("aside .primary") } else { "Let go" })
}

type Move = trade | share | undo | rows | columns | reload

test "whatever she does, everybody is counted once, and a box can be changed back" {
  set_time_limit(120s)
  seed = each(0..5)
  pasted = with_tails(seed)
  tabs = [open_saved(pasted, form: SavedForm.all[seed % 2]), open_tab("/")]
  var rng = random.new(seed)
  for _ in 0..14 {
    tab = tabs[rng.below(2)]
    move = Move.all[rng.below(Move.all.size)]
    match move {
      :trade | :share => {
        if move == :share { tab.click("Each group") }
        for _ in 0..2 { trade(tab, rng.below(60), rng.below(60)) }
        tab.click("Everyone")
      }
      :undo => if tab.is_visible("Undo") { tab.click("Undo") }
      :rows | :columns => {
        target = box(if move == :rows { "Row" } else { "Column" })
        (had, was_clear) = (all_shown(tab), not tab.is_checked(target))
        tab.click(target)
        if was_clear {
          tab.click(target)
          expect all_shown(tab) == had
          tab.click(target)
        }

        expect_counted_once(tab, pasted)
      }
      :reload => tab.reload()
    }

    expect all_shown(tabs[0]) == all_shown(tabs[1])
  }
}

test "the largest poll is gathered both ways, though Other has hundreds of billions of people" {
  set_time_limit(120s)
  pasted = poll_of(List.filled_by(30, row => {
    List.filled_by(
      30,
      column => Count(if row == 3 or column == 7 { max_count } else { max_count / 2 - row }),
    )
  }))

  tab = open_saved(pasted)
  for question in ["Row", "Column"] { tab.click(box(question)) }
  expect table_lines(tab) == ["R4: <1% 6% 6%", "Other: 6% 88% 94%", "Total: 6% 94% 100%"]
  expect handed_lines(tab).size == 7
  expect_counted_once(tab, pasted)
}
