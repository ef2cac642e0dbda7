import test_tabs { BrowserTab, css, open_tab }
import ../reading_back { label, serve }

with test_tabs

// The true percentages are 10.6, 20.7 and 5.5 for tea, and 30.4, 32.8 and 0 for coffee.
const drinks = "Drink / Time,Dawn,Noon,Dusk\nTea,106,207,55\nCoffee,304,328,0"

fn open_drinks() -> BrowserTab {
  tab = open_tab("/")
  serve(tab, drinks)
  tab
}

fn entries(tab: BrowserTab, kind: Str = "") -> Text { tab.texts(css(".entry{kind}")).join(" ") }

test "each version of the table has its own figures" {
  tab = open_drinks()
  expect tab.texts(css("thead th")) == ["Drink / Time", "Dawn", "Noon", "Dusk", "Total"]
  expect tab.texts(css("tbody b")) == ["Tea", "Coffee", "Total"]
  expect entries(tab) == "11% 21% 5% 37% 30% 33% 0% 63% 41% 54% 5% 100%"
  expect entries(tab, ".up") == "11% 21% 37% 33% 54%"
  tab.click("One by one")
  expect entries(tab) == "11% 21% 6% 37% 30% 33% 0% 63% 41% 54% 6% 100%"
  expect entries(tab, ".wrong") == "37% 100%" and entries(tab, ".up") == ""
  tab.click("Unrounded")
  expect entries(tab) == "10.6% 20.7% 5.5% 36.8% 30.4% 32.8% 0% 63.2% 41% 53.5% 5.5% 100%"
  tab.click("Counts")
  expect entries(tab) == "106 207 55 368 304 328 0 632 410 535 55 1,000"
}

test "the honest table is what's copied, as it's grouped and with the editor's choices" {
  tab = open_drinks()
  tab.click(label("Dusk"))
  tab.click("Make this trade")
  tab.click("Time")
  tab.click("One by one")
  tab.click("Copy the honest table")
  expect (tab.copied() else "").lines() == [
    "Time / Drink\tTea\tCoffee\tTotal",
    "Dawn\t11%\t30%\t41%",
    "Noon\t20%\t33%\t53%",
    "Dusk\t6%\t0%\t6%",
    "Total\t37%\t63%\t100%",
  ]
}

test "the saved file has the same table, and no formula for a spreadsheet to run" {
  tab = open_tab("/")
  serve(tab, "Q;=1+1;No, thanks\nCafé;1;2")
  tab.click("Save it as CSV")
  expect tab.downloads()[0].text()
    == "\u{feff}\"Q / Column\",\"'=1+1\",\"No, thanks\",\"Total\"\r\nCafé,33%,67%,100%\r\nTotal,33%,67%,100%\r\n"
}

test "pointing at an entry explains it on the ticket" {
  tab = open_drinks()
  tab.hover(css(".entry", text: "21%"))
  expect tab.texts(css("aside h2")) == ["Tea · Noon"]
}
