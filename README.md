# A Hundred Honest Sprinkles

A web page for anyone whose rounded percentages add up to 101. It serves a two-way table of counts
as doughnuts that share exactly one hundred sprinkles, rounded so that every subtotal still works.

    stet run --watch    # serves it at http://127.0.0.1:8080
    stet release        # writes the site to site/dist

It's written in Stet, whose pages are experimental. It has only been tried in Chromium, and not
with a screen reader.

## Using it

- **Paste your counts** from a spreadsheet, CSV, Markdown or lined-up text. The top left corner can
  name the two questions, as in `Age / Flavor`. A blank or a dash is zero. Pasted totals and titles
  are left out by the rules below, and the form says so. There can be 30 rows and 30 columns of whole
  numbers, each under ten billion. At that size, serving takes a few seconds and the fryer stutters.
- **Read the warnings.** Only two of the form's notes are harmless: that a title was left out, and
  that a total which adds up was. Every other is a warning. Those come first and say "Warning", and
  the headline is only green when there are none. The poll can be served either way.
- **Each doughnut is a cell,** and each sprinkle is one percent of everyone. The icing stands for
  its column, and the sprinkles' color for its row. An empty cell's doughnut has no icing.
- **Group by** either question, and the doughnuts flip through the fryer onto new trays.
- **Point at a doughnut or a total** to see which figures were rounded up, and the chain of trades
  that would round this one the other way. A tap or the arrow keys do the same.
- **Click it** to hold the chain, and make the trades if you prefer that table. Undo takes them back.
  If they'd reverse a choice, even that of the same figure, a warning stays beside their button.
- **Switch the newsletter to "Each group"** for figures such as "31% of under 25s", as below. It
  opens at "Everyone", and the switch isn't saved.
- **Gather a question's small answers** into "Other" with its box above the counter, as below.
- **Copy or save** the table for the newsletter. Your counts and choices stay in this browser. Names
  are kept as you typed them, so bring them into a spreadsheet as text, or 1-2 may become a date.
- **Serve it again** to correct a name, and your choices are kept. They're cleared if a count changes
  or the answers are reordered, and the form warns of that first.
- **Put it back** if you serve another poll, or press "Back to the closest", by mistake. The ticket
  offers the counts, names, boxes and choices from just before, and Undo then works on those. It goes
  back one step, so a later slip replaces an earlier one, and the poll that you leave isn't kept. The
  offer stays if you reload, change a box, or serve the same poll again, even with a name corrected.
  It ends when you use it or make a trade.

Tabs share one poll. A tab that hasn't yet heard that another has served a new poll makes its next
trade on that new poll. The trade is listed and can be undone, but it ends the offer like any other.
A tab that's still running an older page doesn't show your boxes or newer choices, and drops them if
it saves. So reload it before you use it.

A poll usually has many honest tables. The page starts with a closest one, which has the least sum
of distances from the truth, counting cells and totals alike. So a total isn't always at its nearest
whole number, and two equal counts may differ by a point. A chain changes as few figures as it can
and then stays closest, except that it goes round your earlier choices wherever there's a way.

### Each group

The groups are the trays, so they follow "Group by". Each has a line with its shares, their total of
100%, and its number under "People". The four versions, copying and saving all follow the switch.

- A **share** is a cell's true percentage of its group. Those that aren't whole are ranked by their
  fractions, largest first. Ties go to the larger count, and then to the earlier answer. They're
  rounded up from the top until the line makes 100, and the rest are rounded down.
- The last line, **Everyone,** has the counter's own totals, after any trades. So does a group whose
  true shares are all exactly everyone's. A figure in such a line offers the counter's chain.
- A group with **nobody** has dashes in every version, and 0 people. One with 1 to 29 has an asterisk,
  even if its name is cut short on the screen, and a footnote warns that it's **small.** The Everyone
  line isn't a group, and never has one.
- **Point at any other share,** tap it, or reach it by Tab and the arrow keys, to see its people, its
  true value and the one trade that would round it the other way. Going up, it takes from the
  lowest-ranked share that's rounded up. Going down, it gives to the highest-ranked that's rounded
  down. It passes over your earlier choices if it can, and otherwise says which it would reverse.
- That trade joins your **one list of choices,** until a later trade moves it. It's undone, cleared,
  put back and saved like any other, and it never moves a sprinkle. Regrouping and the switch keep
  it, though they let go of a figure that you were holding in this table.
- The ticket tells **closeness** apart: once for the counter, and once for each group with a choice.

### Other

- An answer is **small** if fewer than 5% of everyone gave it. With its question's box ticked, the
  small answers are shown as one, "Other", which comes last. An answer that's already called Other, in
  any capitals, joins them whatever its size. If that makes fewer than two answers, or all of them,
  the box is disabled.
- Other takes their place on the counter and in both tables, and is pointed at and traded like any
  answer. Everybody is counted once, and your pasted counts stay as you typed them.
- A **note** under the table names its answers in your order, as in "Other in Flavor: Maple, Lemon,
  Plain." If you didn't name the question, it begins with just "Other:". The rows' note comes first.
- Your **choices carry over** when you tick or clear a box, with the numbers that you chose. One that
  a later trade has reversed stays reversed. Ticking a box and clearing it again changes nothing.
- A choice **doesn't carry over** if its answer isn't shown, if its group is now exactly like everyone,
  or if no honest table has it along with the choices before it. It's then off the list until you
  change the box back, even if you undo what was in its way. If Undo brings back a reversed choice
  that clashes with others that you've made since, some of them go off the list too.
- A choice that you've **reversed** is in no other's way once you next change a box. Those that you
  made with the boxes as they now are have first call, and the rest follow in your order. But ticking
  a box and clearing it again changes nothing, and **that rule wins.** So if you reverse a choice with
  a box clear, one that it had kept off is still off after you've just ticked and cleared that box.
  It comes back once you've also made or undone a trade in between.
- **Undo** takes back the last choice that's listed. "Back to the closest" and serving another poll
  clear those that are off the list too, and the form warns of them as of any others.
- The **boxes** start clear, and are saved with your choices. Serving another poll clears them. Undo,
  "Back to the closest" and serving the same poll leave them alone. If a corrected name disables a
  ticked box, it shows as clear for as long as it's disabled.

### Fit to print

These go for both tables.

- A figure that has somebody in it but is rounded to 0 is written "<1%" in the honest version, and
  when it's copied or saved. It counts as 0 in its line's total.
- A copied or saved table ends with a line that says what it's a percentage of, how many people
  answered, and that figures are rounded down or up. Any footnote on small groups follows, and then
  any notes on Other.
- The corner has only the questions that you named, and is blank if you named none.

### Doubtful pastes

The text can't settle these, so each is read in one way, with a warning.

- A first line that's **one entry short** is taken to have lost a blank corner, so its first entry
  names a column. If that's the corner, a name is missing. Lined-up text gets no warning if the line
  starts further in than a row, and with commas the paste is refused.
- **Names that are all numbers** may be counts. That goes for the first line, and for the rows that
  are left once any totals are out.
- A row with **a name and only blanks** is an answer that nobody gave. It may be a footnote, or the
  heading of a second breakdown, which counts everyone twice. A zero or a dash isn't a blank.

The first slash with a space on each side divides the corner, as in `Under/over 40 / Flavor`. If
there's none, the first backslash does, or else the first slash. So a corner such as "Race/ethnicity"
is taken for two questions, with no warning.

Some numbers can be counted as people with no warning: percentages that aren't each written with a
% sign, decimal commas with three places, as in 12,345, and the first column of bare numbers, such as
years.

### Lined-up text

Columns are two or more spaces apart, and a zero takes a 0 or a dash, since a blank can't be seen.
One space will do if every name is one word. Where a space or a comma could be read in two ways, as
in `100 200`, the form says which it took. Two more kinds of paste can be misread with no note, since
each is the very text of a sound table: lined-up text with both blanks and single spaces, and a CSV in
which an unquoted 1,200 makes up for a missing count in every row.

### Pasted totals

All that's said here of rows goes for columns too.

- A row is **left out,** with a note, if each of its counts is the sum of the other rows' and it's
  named like a total. That means that its first word is total, totals, all, overall, everyone, sum or
  base, or that it has no name while some other row has one. Capitals, and punctuation round a name
  or its first word, make no difference, but "All-nighters" is one word.
- The entry where a total row meets a total column may be blank or a dash. In lined-up text, which
  has no blanks, it takes a dash.
- A row called just Total, Totals, Grand total, Row total or Column total is left out even if it
  isn't the sum, and the note then says to check the counts.
- Any other row that's the sum of all the others, where there are at least two others, is **kept** as
  an answer. The form warns that everyone may be counted twice, and the poll can still be served.
- Any other row that's kept, and isn't the only one kept, gets a **warning by its name** alone: if it's
  named like a total, or any word of its name is total, totals, subtotal, subtotals, sub-total,
  sub-totals or net. It's counted as people, so delete it if it's a total or a subtotal.
- Once a total is left out, the rest are looked at again. A total that's given twice, as by "Base"
  and "All ages", is left out both times if there are at least two other rows.

A paste can't always settle what's a total, so read the form's notes. An answer called Total is left
out, and so is an "All" or "All of it" that happens to be the sum of the rest, or to equal the only
other answer. Renaming it keeps it. A subtotal under any name but those above, such as "Under 45", is
counted as people with no warning. So is an "N" that doesn't add up, or that has only one other row
to add up.

Totals don't count toward the 30 rows and columns, but each has to be under ten billion. With them,
there can be 100 rows and 100 columns.

### Titles

A title is left out, with a note, above any form of table, with or without a blank line under it.
It's a first line that would be a single entry in the table below, and that has the columns' names
under it. So it may hold a comma unless the table is split by commas, and likewise for semicolons,
bars, tabs and wide gaps. Above text that's split by single spaces, it has to be one word.

Columns' names that are all numbers, such as 2025 and 2026, look like a row of counts. Unless their
corner is blank, a line above them isn't taken for a title if it could be the names itself. That's so
if it has a spreadsheet's empty cells after it, a word for each lined-up column, or just one column
under it. The years are then counted as people, and the form says so. Any other title makes the
line under it the names, and the form says when those are numbers. Bare numbers can't have a title.

## The rules

### Proved

These hold for every poll that has been read, and after any trades. A figure is a cell or a total,
and an honest table is one that keeps the first three rules.

- The cells have exactly one hundred sprinkles between them. This and the next four are in
  [promises.stet](site/src/promises.stet).
- Every cell, row total and column total is its true percentage, rounded either down or up. A whole
  percentage is left as it is, so an empty cell gets none.
- Each total is the sum of its cells, and each set of totals adds up to 100.
- No figure is negative or over 100. One with more people is at most a point below one with fewer.
- No honest table is closer to the truth than the first one, however large the counts are.
- Such a table is always found. The search ends, can't overflow or panic, and has no way to give up.
- Any figure that isn't whole can be rounded the other way, and the search for that always succeeds
  too. The figures that it lists as changed are just those that did change.
- Making a chain's numbered trades gives the table that it offers. Each takes one sprinkle from a
  cell and gives it to another, and no cell is in two of them ([trades.stet](site/src/trades.stet)).
- Making a choice gives just the table that its chain offered, and ends only those earlier choices
  whose figures it moves. With no choice standing, the table is the first one
  ([choices.stet](site/src/choices.stet), [picks.stet](site/src/picks.stet)).
- Regrouping never changes a sprinkle's cell. Each cell has one doughnut with that cell's sprinkles,
  and the grouping plays no part in making them. It only gives each doughnut a seat of its own, in
  line with its two totals ([trays.stet](site/src/trays.stet)).
- Nothing on the counter or in the newsletter can change your saved counts or choices, so regrouping
  and pointing at a figure leave them alone. Only the form and the boxes can save anything, and the
  parts of the ticket that make and undo trades or put a poll back ([app.stet](site/src/app.stet)).
- Serving another poll, or pressing "Back to the closest", sets aside your pasted text, boxes and
  choices. "Put it back" restores exactly those, and is no longer offered once you've made a new
  choice. Serving the same poll keeps the offer ([order.stet](site/src/order.stet)). Telling whether
  it's the same poll is only tested.
- The table that's handed over to be copied or saved has each figure's sprinkles once, beside and
  under its own names, under either grouping. It has "<1%" for just the zeros that have somebody in
  them, and only the questions that were named ([layout.stet](site/src/newsletter/layout.stet)).
- A figure that's rounded "one by one" is at its nearest whole number.

And these hold for each group's shares, whatever has been chosen.

- Each group with anybody in it adds up to exactly 100, and each share is its true percentage rounded
  down or up. A whole one stays as it is. This and the next three are in
  [groups/promises.stet](site/src/groups/promises.stet) and [groups.stet](site/src/groups/groups.stet).
- The Everyone line has the counter's totals. So does each group that's exactly like everyone.
- A trade within a group changes no figure on the counter, and switching to "Each group" can't change
  what's saved. That the sprinkles are drawn from just those figures is only tested.
- Any other group starts out rounded by rank, and no honest shares are closer to the truth than those.
- In such a group, every share that isn't whole has a trade. It's with the share that the rules above
  name, and moves just those two ([split.stet](site/src/groups/split.stet)). Making it gives just the
  line that was offered, and ends only an earlier choice whose share it moves.
- The table that's handed over has each group's shares, total and people under their own names, with
  its asterisks, dashes and footnote ([group_layout.stet](site/src/newsletter/group_layout.stet)).

All of those hold with small answers gathered too, and so do these.

- Everybody is counted once. Each pasted answer is shown under its own name or is in Other, and each
  cell has just the people of the pasted cells that it stands for. Other comes last, has just the
  answers that the rule names, and is only there if its box is ticked. With both boxes clear, the poll
  is the pasted one ([gathering.stet](site/src/gathering.stet)).
- Ticking a box and clearing it again leaves all that's saved exactly as it was. That the page then
  shows the same is only tested. A box never changes your counts or the numbers that you chose. Another
  poll clears the boxes, and Undo, "Back to the closest" and the same poll leave them
  ([order.stet](site/src/order.stet)).
- A choice that's carried over never pushes an earlier one off the list, unless you gave that one up
  for it ([choices.stet](site/src/choices.stet), [picks.stet](site/src/picks.stet)). An earlier one
  can keep a later one off. That a reversed one doesn't is only tested.
- The notes on Other come last in the table that's handed over. Their words are only tested
  ([printing.stet](site/src/newsletter/printing.stet)).

What becomes of your list after Undo, a change of box or a corrected name is otherwise only tested.
Each can take a choice off it. It isn't proved that a choice carries over whenever it could, or that
it then has the number that you last chose.

### Only tested

The proofs start once a paste has been read, and stop at the values that the page draws from. So a
paste that's misread gives a table that adds up, and is wrong. The proofs about what the page does
also rest on Stet's experimental model of a page.

- **Reading a paste.** Drawn tables check that adding a title or true totals changes no figure, and
  that no total is left out without a note. They check that no sum of the rest, and nothing that's
  named like a total or a subtotal, is counted without one. Others, in every alignment, check that no
  count is joined, cut or moved without one, nor a row mistaken for names or names for a row. Others
  lose a column's name or the rows' names, or gain a heading or a footnote, and check for the warning.
- **Which notes are warnings,** and that those come first, marked, with no green headline.
- **That the form and the ticket's buttons make the right change to what's saved.** Drawn polls are
  served again in other forms, and with a name or a count changed. Drawn sessions in two tabs mix
  trades, slips, Undo and reloads, and check that "Put it back" shows what was there before.
- **That a button which reverses a choice has a warning beside it,** in both tickets. It's measured in
  Chromium in four windows, with many choices and long names.
- **That a chain spares your earlier choices, is a shortest one, and then stays closest.** After up
  to twelve choices, polls of up to 3 by 3 are compared with a model that tries every rounding. A
  second model checks drawn polls of up to 7 by 7, and a few of 30 by 30, with counts in the billions.
- **That the proof of closeness leaves out no honest table.** It compares all those that the program
  can hold. Models that are written from the rules alone agree with it, up to 30 by 30.
- **The reasons between trades,** as in "Now Glazed is one over", and the sentence that says how much
  further from the truth they would go.
- **That every part of the page is given the same table, and draws it rightly.** Page tests open
  drawn polls with choices made. They count each doughnut's sprinkles all through regrouping and
  pointing, read back the rounded-up marks, and follow the ticket's trades by hand, through Undo and
  reloads. Arrows, colors and the ticket's other sentences are read back for a few fixed polls.
- **That the page draws each group's line and makes its trades.** Drawn sessions mix trades of both
  kinds with Undo, regrouping, the switch and reloads. They read back every line, compare Everyone
  with the counter, and count the sprinkles. Taps and the arrow keys are tried in Chromium, where it's
  also measured that a small group's asterisk is in view.
- **That choices of both kinds make one list,** in order, which is compared with a plain model. Orders
  that earlier pages saved are opened too.
- **Which choices carry over, and which one Undo takes back.** Drawn sessions mix trades, Undo and both
  boxes. They check that all that fit are carried, that none returns once it's reversed, and that each
  is listed again when the boxes change back. After a change of box, they compare the list with what
  it would be if the reversed choices had never been made. Others, in two tabs, add up the pasted
  counts by the notes, and compare all that's shown before and after a box is ticked and cleared.
- **The clipboard's text and the CSV file.** Both are read back and compared with the counter by name,
  for drawn polls, a 30 by 30 one and awkward names. A name that looks like a formula gets a ' before
  it. A spreadsheet may still turn one such as 3-4 into a date. A copied line with an awkward name,
  such as one with a comma, is in quotes, which a document will show. A note on Other is only in quotes
  if some part of it could be taken for a formula.
- **The sums on the receipt,** the ticket's sentences about each group's closeness, the words of the
  notes under a table, and the newsletter's other three versions of each table.

No rule is left to a check at run time. The views and the reading of a paste aren't proved never to
panic, and keep Stet's usual guards.

## How it works

Write the totals into the table as negative numbers, and every row and column adds up to zero. Round
each amount to its nearest, and some lines no longer do. Each is mended by a chain of amounts that
are raised and lowered in turn, and that ends at a line with the opposite fault.
[border.stet](site/src/rounding/border.stet) proves that there always is one. To round a figure the
other way, change it, lock it, and mend the table again.

Each chain is a cheapest one, so no loop of changes is ever left that would bring the table closer.
The proof gives each line a level, such that no step climbs more than it costs. Read it in the order
[levels](site/src/rounding/levels.stet), [settling](site/src/rounding/settling.stet),
[cheapest](site/src/rounding/cheapest.stet) and [closest](site/src/rounding/closest.stet).

A choice is saved with its number and the pasted answers that it's about, and a box changes neither.
The page gathers the poll first, and then replays the choices on that. Reversed ones are replayed too,
since later trades were offered on the tables that they left. So after a change of box, those that
stand are tried again.

| In site/src | |
|-|-|
| rounding/ | The ledger, the search for chains, and their proofs |
| poll, bookkeeping, sharing, promises | A poll, its hundred sprinkles, and their rules |
| groups/ | Each group's shares, their trades, and their rules |
| gathering, picks | The poll with its small answers as Other, and choices that outlast a box |
| order, choice, choices, trades, trays, audit, words | Other plain functions that the views draw from |
| turns, tally, headcount | Proofs that trades pair up, and that each figure and each person is counted once |
| shop, attention | The state: what's served, and what's being looked at |
| paste/, counter/, ticket/, newsletter/ | The four parts of the page |

It uses Stet's look, data table, dialog, tabs, toasts and icons. These parts were left out:

- Tooltips and hover cards, since one would cover the doughnuts that its chain runs through.
- The data table's grid, since it edits a record's fields, and a poll's columns aren't known ahead.
  The arrow keys among the shares use its rules for moving.
- extra/undo, since the saved list of choices is already the history, and a slip has one step back.
- A toast for "Put it back", since the offer can stand for days, and would cover part of the page.
- extra/zoomable, since a wide counter only needs to scroll.
- uploads, since counts are pasted and nothing is sent anywhere.
