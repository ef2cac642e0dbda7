// The chains here were checked against a list of all 321 honest roundings of the readers' poll.
import test_tabs { css, open_tab }
import ../reading_back { label }

with test_tabs

test "each trade in a chain mends what the one before it upset" {
  tab = open_tab("/")
  tab.hover(label("65 and up · Glazed"))
  expect tab.texts(css("aside h3")) == ["To make it 9 instead: 3 trades"]
  expect tab.texts(css(".trades p, .totals p, .price")) == [
    "From 65 and up · Glazed 10 → 9",
    "to 65 and up · Strawberry 1 → 2",
    "Now Strawberry is one over, so:",
    "From Under 25 · Strawberry 8 → 7",
    "to Under 25 · Pistachio 1 → 2",
    "Now Pistachio is one over, so:",
    "From 25 to 44 · Pistachio 5 → 4",
    "to 25 to 44 · Glazed 6 → 7",
    "No total would change.",
    "In all, the figures would be 0.66… points further from the truth.",
  ]
}

test "a cell that takes a sprinkle leaves a line short" {
  tab = open_tab("/")
  tab.hover(label("25 to 44 · Chocolate"))
  expect tab.texts(css(".trades p")) == [
    "From Under 25 · Chocolate 7 → 6",
    "to 25 to 44 · Chocolate 9 → 10",
    "Now Under 25 is one short, so:",
    "From 25 to 44 · Pistachio 5 → 4",
    "to Under 25 · Pistachio 1 → 2",
  ]
}

test "a total has a chain too" {
  tab = open_tab("/")
  tab.hover(label("65 and up"))
  expect tab.texts(css("aside h3")) == ["To make it 21 instead: 1 trade"]
  expect tab.texts(css(".trades p, .totals p, .price")) == [
    "From 45 to 64 · Strawberry 4 → 3",
    "to 65 and up · Strawberry 1 → 2",
    "These totals would move, and still be honest:",
    "65 and up 20 → 21",
    "45 to 64 27 → 26",
    "In all, the figures would be 0.5 points further from the truth.",
  ]
}
