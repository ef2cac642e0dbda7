import test_tabs { BrowserTab, css, open_tab }
import ../examples { Example }
import ../groups/groups { Group, Share }
import ../reading_back {
  choose, handed_lines, is_inside, open_groups, open_on_phone, open_saved, table_lines,
}
import ../samples { poll_of }
import ../saved_forms { SavedForm }

with test_tabs

const uneven = "Age,Glazed,Jam,Plain\nYoung,10,10,10\nOld,1,3,4\nKids,0,0,0"

test "the newsletter opens with percentages of everyone, even after a reload" {
  tab = open_groups()
  expect tab.attribute("Each group", "aria-pressed") == "true"
  tab.reload()
  expect tab.attribute("Everyone", "aria-pressed") == "true"
  expect table_lines(tab)[0] == "Under 25: 5% 7% 8% 1% 4% 25%"
}

test "each group has its own shares, and the groups follow the trays" {
  tab = open_groups()
  expect tab.texts(css("thead th")) == [
    "Age / Flavor", "Glazed", "Chocolate", "Strawberry", "Pistachio", "Blueberry", "Total",
    "People",
  ]
  expect table_lines(tab) == [
    "Under 25: 19% 28% 31% 7% 15% 100% 297",
    "25 to 44: 22% 33% 19% 15% 11% 100% 336",
    "45 to 64: 29% 25% 13% 24% 9% 100% 321",
    "65 and up: 48% 16% 8% 28% 0% 100% 246",
    "Everyone: 29% 26% 18% 18% 9% 100% 1,200",
  ]
  expect tab.texts(css("tbody tr:is(:first-child, :last-child) .up")) == ["28%", "31%", "7%", "29%"]
  expect tab.count(css(".footnote")) == 1
  tab.click("Flavor")
  shown = table_lines(tab)
  expect shown[0] == "Glazed: 17% 22% 27% 34% 100% 344"
  expect shown[2] == "Strawberry: 42% 29% 20% 9% 100% 216"
  expect shown[5..] == ["Everyone: 25% 28% 27% 20% 100% 1,200"]
}

test "the other three versions follow the switch" {
  tab = open_groups()
  tab.click("One by one")
  expect table_lines(tab)[0] == "Under 25: 20% 28% 31% 7% 15% 100% 297"
  expect tab.texts(css("tbody tr:has(.wrong) b")) == ["Under 25", "25 to 44"]
  expect tab.texts(css(".entry.wrong")) == ["100%", "100%"] and tab.count(css(".entry.up")) == 0
  tab.click("Unrounded")
  expect table_lines(tab)[0] == "Under 25: 19.52…% 27.60…% 30.97…% 6.73…% 15.15…% 100% 297"
  expect table_lines(tab)[4] == "Everyone: 28.66…% 26% 18% 18% 9.33…% 100% 1,200"
  tab.click("Counts")
  expect table_lines(tab)[0] == "Under 25: 58 82 92 20 45 297 297"
}

test "groups that are like everyone have the counter's totals, after any trades" {
  tab = open_groups(Example.tie.text)
  choose(tab, "Cocoa")
  expect table_lines(tab) == [
    "Early birds: 33% 34% 33% 100% 30",
    "Night owls: 33% 34% 33% 100% 30",
    "Everyone: 33% 34% 33% 100% 60",
  ]
}

test "a small group has an asterisk and a footnote, and an empty one has dashes" {
  tab = open_groups(uneven)
  expect table_lines(tab) == [
    "Young: 34% 33% 33% 100% 30",
    "Old*: 12% 38% 50% 100% 8",
    "Kids: – – – – 0",
    "Everyone: 29% 34% 37% 100% 38",
  ]
  tab.click(each("Honest", "One by one", "Unrounded", "Counts"))
  expect table_lines(tab)[2] == "Kids: – – – – 0"
    and tab.texts(css(".footnote"))[1] == small_group_note
}

test "a group is small from 1 person to 29" {
  tab = open_groups("Age,Jam\nA,0\nB,1\nC,29\nD,31")
  expect tab.texts(css("tbody b")) == ["A", "B*", "C*", "D", "Everyone"]
}

test "the table is copied and saved with its source, and then its footnote" {
  tab = open_groups(uneven)
  tab.click("Counts")
  expect handed_lines(tab) == [
    "Age|Glazed|Jam|Plain|Total|People",
    "Young|34%|33%|33%|100%|30",
    "Old*|12%|38%|50%|100%|8",
    "Kids|–|–|–|–|0",
    "Everyone|29%|34%|37%|100%|38",
    "Percentages of each group. 38 people answered. Figures are rounded down or up so that they add up.",
    "* A small group, of fewer than 30 people. Treat its percentages with caution.",
  ]
  tab.click("Everyone")
  expect handed_lines(tab)[5].starts_with("Percentages of everyone.")
    and handed_lines(tab).size == 6
}

test "both tables tell a figure that's rounded to 0 from an empty one" {
  tab = open_groups("Age,Glazed,Jam,Plain\nYoung,1,0,299\nOld,50,70,80")
  expect table_lines(tab)[0] == "Young: <1% 0% 100% 100% 300"
  expect handed_lines(tab)[1..] == [
    "Young|<1%|0%|100%|100%|300",
    "Old|25%|35%|40%|100%|200",
    "Everyone|10%|14%|76%|100%|500",
    "Percentages of each group. 500 people answered. Figures are rounded down or up so that they add up.",
  ]
  tab.click("Everyone")
  expect handed_lines(tab)[1..] == [
    "Young|<1%|0%|60%|60%",
    "Old|10%|14%|16%|40%",
    "Total|10%|14%|76%|100%",
    "Percentages of everyone. 500 people answered. Figures are rounded down or up so that they add up.",
  ]
}

test "a saved choice within a group is listed, shown and copied" {
  share = Share { group: Group { grouping: :by_rows, answer: 1 }, answer: 0 }
  tab = open_saved(poll_of([[10, 10, 10], [1, 3, 4]]), [:share(share)], form: each(SavedForm.all))
  tab.click("Each group")
  expect tab.texts(css(".choices li")) == ["C1 is 13% of R2"]
  expect table_lines(tab)[1] == "R2*: 13% 37% 50% 100% 8"
  expect handed_lines(tab)[2] == "R2*|13%|37%|50%|100%|8"
}

// The names of the lines whose asterisk is in view, with no scrolling sideways.
fn marked_on_screen(tab: BrowserTab) -> List<Text> {
  names = tab.texts(css("tbody b"))
  List
    .filled_by(names.size, at => at)
    .filter(at => {
      cell = "tbody tr:nth-child({at + 1}) > :first-child"
      names[at].ends_with("*")
        and is_inside(tab.bounding_box(css("{cell} b")), tab.bounding_box(css(cell)))
        and not tab.overflows_horizontally(css(cell))
    })
    .map(at => names[at])
}

test "on a phone, a small group's asterisk shows though its name is cut short" {
  tab = open_on_phone("Age / Vote,Yes,No\nAdults,200,101\nPrefer not to say,2,1")
  tab.tap("Each group")
  expect marked_on_screen(tab) == ["Prefer not to say*"]
}

test "so it does beside wide columns, and the copy has the whole name" {
  name = "Lives outside the village but works in it"
  answers = "Strongly agree,Agree,Neither agree nor disagree,Disagree,Strongly disagree"
  tab = open_groups("Where / View,{answers}\nLives in the village,40,50,20,10,5\n{name},3,4,2,1,1")
  tab.resize(1366, 800)
  expect marked_on_screen(tab) == ["{name}*"] and handed_lines(tab)[2].starts_with("{name}*|")
}

test "just the small groups show an asterisk, whatever their names, the window and the version" {
  set_time_limit(120s)
  names = [1, 3, 4, 5, 9, 60].map(size => "Wide{size} {"ab".repeat(size)}")
  rows = names.map(name => "{name},2,1\n{name} too,20,10")
  tab = open_groups("Age / Vote,Yes,No\n{rows.join("\n")}")
  tab.resize(each(320, 390, 800, 1366), 800)
  for version in Version.all {
    tab.click(version.title)
    expect marked_on_screen(tab) == names.map(name => "{name}*")
  }

  expect not tab.overflows_horizontally(css("html"))
}
