import test_tabs { css }
import ../reading_back { box, handed_lines, open_served }
import ../samples { write_ins }
import ./group_layout { small_group_note }

with test_tabs

const flavors_note = "Other in Flavor: Maple, Lemon, Plain."

test "the note is under every version of both tables, until the box is cleared" {
  tab = open_served(write_ins, ticked: ["Flavor"])
  tab.click(each("Everyone", "Each group"))
  for version in ["One by one", "Unrounded", "Counts", "Honest"] {
    tab.click(version)
    expect tab.texts(css(".footnote"))[1..] == [flavors_note]
  }

  tab.click(box("Flavor"))
  expect tab.count(css(".footnote")) == 1 and handed_lines(tab).size == 5
}

test "the note comes last when she copies or saves" {
  tab = open_served(write_ins, ticked: ["Flavor"])
  expect handed_lines(tab) == [
    "Age / Flavor|Glazed|Jam|Cocoa|Other|Total",
    "Young|19%|14%|14%|4%|51%",
    "Old|11%|21%|14%|3%|49%",
    "Total|30%|35%|28%|7%|100%",
    "Percentages of everyone. 411 people answered. Figures are rounded down or up so that they add up.",
    flavors_note,
  ]
  tab.click("Each group")
  tab.click("Flavor")
  expect handed_lines(tab)[4..] == [
    "Other*|57%|43%|100%|28",
    "Everyone|51%|49%|100%|411",
    "Percentages of each group. 411 people answered. Figures are rounded down or up so that they add up.",
    small_group_note,
    flavors_note,
  ]
}

test "a note has her own names, in her order" {
  (counts, question, note) = each(
    (
      "Age / Flavor,Glazed,OTHER,Jam,Lemon,Plain\nYoung,40,6,3,2,0\nOld,41,4,2,2,0",
      "Flavor",
      "Other in Flavor: OTHER, Lemon, Plain.",
    ),
    (
      "Town / Vote,Yes,No,Unsure\nElm,1,2,1\nAsh,50,40,2\nOak,2,2,0",
      "Town",
      "Other in Town: Elm, Oak.",
    ),
  )
  tab = open_served(counts, ticked: [question])
  expect tab.texts(css(".other")) == [note] and handed_lines(tab).last() == note
}

test "each question has its own note, with no title that she didn't give" {
  tab = open_served("Town,Maybe,Yes,No\nElm,1,2,0\nAsh,1,90,2\nOak,0,3,1", ticked: [
    "Column", "Town",
  ])
  if each(true, false) { tab.click("Column") }
  notes: List<Text> = ["Other in Town: Elm, Oak.", "Other: Maybe, No."]
  expect tab.texts(css(".other")) == notes and handed_lines(tab)[5..] == notes
}

test "a question with a slash in its name is printed whole" {
  counts = "Under/over 40 / Flavor,Glazed,Jam,Maple,Lemon\nUnder,50,40,1,2\nOver,30,45,2,1"
  tab = open_served(counts)
  expect tab.texts(css(".grouping button")) == ["Under/over 40", "Flavor"]
  for target in [box("Flavor"), "Flavor"] { tab.click(target) }
  printed = handed_lines(tab)
  expect printed[0] == "Flavor / Under/over 40|Under|Over|Total"
  expect printed.last() == "Other in Flavor: Maple, Lemon."
}

test "both notes follow the footnote, and the rows' comes first even when she groups by the columns" {
  counts = "Town / Vote;Maybe;Yes;No;Unsure\nElm;1;2;0;0\nAsh;1;120;70;1\nOak;0;3;1;1"
  tab = open_served(counts, ticked: ["Town", "Vote"])
  for target in ["Vote", "Each group"] { tab.click(target) }
  expect handed_lines(tab) == [
    "Vote / Town|Ash|Other|Total|People",
    "Yes|96%|4%|100%|125",
    "No|99%|1%|100%|71",
    "Other*|50%|50%|100%|4",
    "Everyone|96%|4%|100%|200",
    "Percentages of each group. 200 people answered. Figures are rounded down or up so that they add up.",
    small_group_note,
    "Other in Town: Elm, Oak.",
    "Other in Vote: Maybe, Unsure.",
  ]
}
