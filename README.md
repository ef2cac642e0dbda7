# A Hundred Honest Sprinkles

This is a web page for anyone whose rounded percentages add up to 101. You paste a poll that's broken
down by two questions, and it gives you whole percentages in which every row and column adds up. It
draws the poll as doughnuts that share exactly one hundred sprinkles.

## Try it

1. Run `stet run --watch` in this folder, and open http://127.0.0.1:8080.
2. Press "Paste your counts", and paste these lines. The corner names the two questions.

   ```
   Age / Flavor,Glazed,Jam,Cocoa
   Young,14,22,9
   Old,25,8,13
   ```

3. Check that the form says "91 people, in 2 rows and 3 columns." With your own counts, read any
   warnings under that line. Then press "Serve the doughnuts".
4. Press "Copy the honest table", and paste it into a spreadsheet or a document. You get this:

   | Age / Flavor | Glazed | Jam | Cocoa | Total |
   |-|-|-|-|-|
   | Young | 15% | 24% | 10% | 49% |
   | Old | 28% | 9% | 14% | 51% |
   | Total | 43% | 33% | 24% | 100% |

   Percentages of everyone. 91 people answered. Figures are rounded down or up so that they add up.

If each cell were rounded by itself, the six would add up to 99. So Old · Glazed, which is really
27.47…%, is rounded up to 28%. The "One by one" tab has it at 27%.

## The page's words

- To **serve** a poll is to put it on the page. A **figure** is one of its cells or totals.
- The **counter** is the picture. Each cell is a doughnut there, and each sprinkle is one percent of
  everyone. A **tray** is a line of doughnuts that have one answer in common.
- The **ticket** is the slip beside the counter. It explains the figure that you're pointing at, and
  otherwise shows a **receipt,** which compares the table's sums with those of ordinary rounding.
- A **trade** moves one sprinkle from one cell to another. A **chain** is the trades that it takes to
  round one figure the other way. If you make them, that's a **choice,** and the ticket lists it.
- The **newsletter** is the table under the counter, which is the one that you copy.
- A **group** is the people on one tray, and a **share** is a cell's percentage of its group.
- Each question has a **box** above the counter, which gathers its small answers into "Other".

## What's proved, and what's only tested

These are proved for every poll that has been read, whatever you've chosen or gathered.

- **The table is honest.** There are exactly one hundred sprinkles, each total is the sum of its cells,
  and each set of totals makes 100. Every figure is its true percentage rounded down or up. A whole
  percentage is left as it is, so an empty cell gets none. Each group's shares keep the same rules.
- **An honest table is always found,** and none is closer to the truth than the one that you start
  with. Any figure that isn't whole has a chain, and making it gives just the table that was offered.
- **Looking changes nothing.** Regrouping never changes a sprinkle's cell. Only the form, the boxes
  and the ticket's buttons can change what's saved.
- **Everybody in the poll is counted once,** under their own answer or under Other.
- **"Put it back" restores exactly** the counts, boxes and choices that were set aside.
- **The table that's handed over** to be copied or saved has each number under its own names.

Reading your paste, drawing the page, and writing the clipboard and the file are only tested. So is
whether a chain is a shortest one, whether a poll is the same as the last, and most of what becomes of
your list after Undo, a change of box or a corrected name. A paste that's misread gives a table that
adds up and is wrong, so read the warnings. [The details](#what-each-check-covers) are near the end.

## The rules and limits

### The counter

A poll usually has many honest tables. The page starts with a **closest** one, which has the least sum
of distances from the truth, counting cells and totals alike. So a total isn't always at its nearest
whole number, and two equal counts may differ by a point. No figure is negative or over 100, and one
with more people is at most a point below one with fewer.

A doughnut's icing stands for its column, and its sprinkles' color for its row. An empty cell's
doughnut has no icing. "Group by" flips the doughnuts through the fryer, onto a tray for each answer
to either question.

### Making a choice

- Point at a doughnut or a total to see which figures were rounded up, and the chain for this one. A
  tap or the arrow keys do the same. Click it to hold the chain, and make the trades if you prefer
  that table.
- A chain goes round your earlier choices wherever there's a way. Beyond that, it changes as few
  figures as it can, and then stays closest. No cell is in two of its trades.
- A choice is listed until a later trade moves its figure, which **reverses** it. If trades would
  reverse a choice, even that of the same figure, a warning stays beside their button.
- Undo takes back the last choice that's listed. "Back to the closest" clears them all.
- The ticket says how much closeness your choices cost. It does so once for the counter, and once for
  each group that has a choice.

### Each group

The newsletter opens with percentages of "Everyone". Switch it to "Each group" for figures such as
"31% of under 25s". The switch isn't saved. The groups follow "Group by", and each has a line with its
shares, their total of 100%, and its number under "People".

- Shares that aren't whole are ranked by their fractions, largest first. Ties go to the larger count,
  and then to the earlier answer. They're rounded up from the top until the line makes 100, and the
  rest are rounded down. No honest shares are closer to the truth than those.
- The last line, Everyone, has the counter's own totals, after any trades. So does a group whose true
  shares are all exactly everyone's. A figure in such a line offers the counter's chain.
- Point at any other share, tap it, or reach it by Tab and the arrow keys, to see its people, its true
  value and the one trade that would round it the other way. Going up, it takes a point from the
  lowest-ranked share that's rounded up. Going down, it gives one to the highest-ranked that's rounded
  down. It passes over your earlier choices if it can.
- That trade moves just those two shares, and never a sprinkle. It's a choice like any other, in the
  same list. Regrouping and the switch keep it, though they let go of a figure that you were holding
  in this table.
- A group with nobody has dashes in every version, and 0 people. One with 1 to 29 has an asterisk, even
  if its name is cut short on the screen, and a footnote warns that it's small. The Everyone line isn't
  a group, and never has one.

### Other

An answer is **small** if fewer than 5% of everyone gave it. With its question's box ticked, the small
answers are shown as one, "Other", which comes last. An answer that's already called Other, in any
capitals, joins them whatever its size. If that makes fewer than two answers, or all of them, the box
is disabled. The boxes start clear.

Other takes their place on the counter and in both tables, and is pointed at and traded like any
answer. Your pasted counts stay as you typed them. A note under the table names Other's answers in your
order, as in "Other in Flavor: Maple, Lemon, Plain." If you didn't name the question, it begins with
just "Other:". The rows' note comes first.

These rules say what becomes of your choices when you tick or clear a box.

- Ticking a box and clearing it again changes nothing. This rule outranks the others.
- Your choices **carry over,** with the numbers that you chose. Those that you made with the boxes as
  they now are have first call, and the rest follow in your order.
- A choice doesn't carry over if its answer isn't shown, if its group is now exactly like everyone, or
  if no honest table has it along with the choices before it. It's then off the list until you change
  the box back, even if you undo what was in its way.
- A choice that you've reversed stays reversed, and is in no other's way once you next change a box.
  But if you reverse it with a box clear, one that it had kept off is still off after you've just
  ticked and cleared that box. That one comes back once you've also made or undone a trade in between.
- If Undo brings back a reversed choice that clashes with others that you've made since, some of them
  go off the list too.

### Copying and saving

The newsletter has four versions: "Honest", "One by one" (each figure at its nearest whole number),
"Unrounded" and "Counts". All four follow the switch, as do copying and "Save it as CSV", which always
give the honest one.

- A figure that has somebody in it but is rounded to 0 is written "<1%" in the honest version. It
  counts as 0 in its line's total.
- The corner has only the questions that you named, and is blank if you named none.
- A copied or saved table ends with a line that says what it's a percentage of, how many people
  answered, and that figures are rounded down or up. Any footnote on small groups follows, and then
  any notes on Other.
- Names are kept as you typed them, so bring them into a spreadsheet as text, or 1-2 may become a date.
  A name that looks like a formula gets a ' before it.
- A copied line with an awkward name, such as one with a comma, is in quotes, which a document will
  show. A note on Other is only in quotes if some part of it could be taken for a formula.

### Keeping your work

Your counts, boxes and choices are saved, and stay in this browser. What an older version of the page
saved still opens.

- Serve the **same poll** again to correct a name, and your choices and boxes are kept. If the new name
  changes what Other is, a choice about the old Other goes off the list with no warning, until the name
  is changed back. If it disables a ticked box, that shows as clear for as long as it's disabled.
- It's **another poll** if a count changes or the answers are reordered. Serving that clears the boxes
  and your choices, and the form first warns you if you have any choices.
- Undo and "Back to the closest" leave the boxes alone. Whatever clears your choices also clears those
  that are off the list, and the form warns of them as of any others.
- If you serve another poll or press "Back to the closest" by mistake, press **"Put it back"** on the
  ticket. You get the counts, names, boxes and choices from just before, and Undo then works on those.
  It goes back one step, so a later slip replaces an earlier one, and the poll that you leave isn't
  kept. The offer stays if you reload, change a box, or serve the same poll again. It ends when you use
  it or make a trade.
- Tabs share one poll. A tab that hasn't yet heard that another has served a new poll makes its next
  trade on that new poll, as an ordinary choice. A tab that's still running an older page doesn't show
  your boxes or newer choices, and drops them if it saves. So reload it before you use it.

### What you can paste

You can paste from a spreadsheet, or paste CSV, Markdown or lined-up text. A blank or a dash is zero.
There can be 30 rows and 30 columns of whole numbers, or 100 of each if the rest are totals. Every
number has to be under ten billion, even a total. At 30 by 30, serving takes a few seconds and the
fryer stutters.

The form has a **note** for each thing that it has left out or assumed. Only two are harmless: that a
title was left out, and that a total which adds up was. Every other is a **warning.** Warnings come
first and say "Warning", and the headline is only green when there are none. The poll can be served
either way.

In the corner, the first slash with a space on each side divides the two questions, as in
`Under/over 40 / Flavor`. If there's none, the first backslash does, or else the first slash. Between
tabs, commas or semicolons, a name that only starts with a quotation, such as `"Classic" jam`, is
refused. A title can start that way.

In **lined-up text,** columns are two or more spaces apart. One space will do if every name is one
word. A blank can't be seen there, so a count that would be blank needs a dash, or a 0 if it's zero.

### Titles

A title is left out, above any form of table, with or without a blank line under it. It's a first line
that would be a single entry in the table below, and that has the columns' names under it. So it may
hold a comma unless the table is split by commas, and likewise for semicolons, bars, tabs and wide
gaps. Above text that's split by single spaces, it has to be one word. Bare numbers can't have a title.

Columns' names that are all numbers, such as 2025 and 2026, look like a row of counts. Unless their
corner is blank, a line above them isn't taken for a title if it could be the names itself. That's so
if it has a spreadsheet's empty cells after it, a word for each lined-up column, or just one column
under it. The years are then counted as people, with a warning. Any other title makes the line under
it the names.

### Pasted totals

All that's said here of rows goes for columns too. A row is **named like a total** if its first word is
total, totals, all, overall, everyone, sum or base, or if it has no name while some other row has one.
Capitals, and punctuation round a name or its first word, make no difference, but "All-nighters" is one
word.

- A row that's named like a total is left out if each of its counts is the sum of the other rows'. The
  entry where a total row meets a total column may be blank or a dash.
- A row called just Total, Totals, Grand total, Row total or Column total is left out even if it isn't
  the sum, and a warning then says to check the counts.
- Any other row that's the sum of all the others, where there are at least two others, is kept as an
  answer. The form warns that everyone may be counted twice.
- Any other row that's kept, and isn't the only one kept, gets a warning if it's named like a total, or
  if any word of its name is total, totals, subtotal, subtotals, sub-total, sub-totals or net. It's
  counted as people, so delete it if it's a total or a subtotal.
- Once a total is left out, the rest are looked at again. A total that's given twice, as by "Base" and
  "All ages", is left out both times if there are at least two other rows.

So a real answer called Total is left out, and so is an "All" or "All of it" that happens to be the sum
of the rest, or to equal the only other answer. Rename it to keep it.

### Doubtful pastes

The text can't settle these, so each is read in one way, with a warning.

- A first line that's one entry short is taken to have lost a blank corner, so its first entry names a
  column. If that's the corner, a name is missing. Lined-up text gets no warning if the line starts
  further in than a row, and with commas the paste is refused.
- Names that are all numbers are taken for names, though they may be counts. That goes for the first
  line under any title, and for the rows that are left once any totals are out.
- A row with a name and only blanks is taken for an answer that nobody gave. It may be a footnote, or
  the heading of a second breakdown, which counts everyone twice. A zero or a dash isn't a blank.
- Where a space or a comma could be read in two ways, as in `100 200`, the form says which it took.

These can be misread with **no warning,** so look out for them yourself.

- A corner such as "Race/ethnicity" is taken for two questions.
- Some other numbers are counted as people. They are percentages that aren't each written with a %
  sign, decimal commas with three places, as in 12,345, and the first column of bare numbers, such as
  years.
- So is a subtotal under any name but those above, such as "Under 45", and an "N" that doesn't add up,
  or that has only one other row to add up.
- Two kinds of paste are the very text of a sound table. One is lined-up text with both blanks and
  single spaces, and the other is a CSV in which an unquoted 1,200 makes up for a missing count in
  every row.

## For the next programmer

The page is written in Stet, whose pages are experimental. It has only been tried in Chromium, and not
with a screen reader. `stet release` writes the site to site/dist. A change has to pass
`stet prove --thorough`, and then `stet test --thorough --scripts`.

### How it works

Write the totals into the table as negative numbers, and every row and column adds up to zero. Round
each amount to its nearest, and some lines no longer do. Each is mended by a chain of amounts that
are raised and lowered in turn, and that ends at a line with the opposite fault.
[border.stet](site/src/rounding/border.stet) proves that there always is one. To round a figure the
other way, change it, lock it, and mend the table again.

Each chain is a cheapest one, so no loop of changes is ever left that would bring the table closer.
The proof gives each line a level, such that no step climbs more than it costs. Read it in the order
[levels](site/src/rounding/levels.stet), [settling](site/src/rounding/settling.stet),
[cheapest](site/src/rounding/cheapest.stet) and [closest](site/src/rounding/closest.stet).

No rounded table is saved. The page reads the pasted text, gathers it, finds the closest table, and
replays the choices on that. The top of [choice.stet](site/src/choice.stet) says how.

| In site/src | What's there |
|-|-|
| rounding/ | The ledger, the search for chains, and their proofs |
| poll, bookkeeping, sharing, promises | A poll, its hundred sprinkles, and their rules |
| groups/ | Each group's shares, their trades, and their rules |
| gathering | The poll with its small answers as Other |
| order, picks, unnumbered | What's saved: her work, each choice in it, and a choice's oldest form |
| choice, carrying, choices, granting, undo | Which choices to replay, their replay, and Undo |
| trades, trays, audit, words, examples | Other plain functions and data that the views draw from |
| turns, tally, headcount | Proofs that trades pair up, and that each figure and each person is counted once |
| shop, display, attention | The state: what's served, the grouping and the switch, and what's being looked at |
| app, and paste/, counter/, ticket/, newsletter/ | The page, and its four parts |
| samples, saved_forms and reading_back.tests | The polls, saved orders and page helpers that tests share |

### What each check covers

The proofs start once a paste has been read, and stop at the values that the page draws from. Those
about what the page does also rest on Stet's experimental model of a page. No rule is left to a check
at run time. The views and the reading of a paste aren't proved never to panic, and keep Stet's usual
guards.

Besides the list near the top, these rules are proved.

- The bounds on each figure, and that the search can't overflow, panic or give up, are in
  [promises](site/src/promises.stet) and [sharing](site/src/sharing.stet).
- A chain lists just the figures that it changes, and its trades share no cell and give the offered
  table ([trades](site/src/trades.stet)). A choice ends only the choices that it moves, and with none
  standing the table is the first one ([choices](site/src/choices.stet)).
- The rank of shares, each share's trade, and which lines have the counter's totals are in
  [groups/](site/src/groups/promises.stet). So is the rule that such a trade leaves the counter alone.
- Which answers Other has, where it comes and whom it counts are in
  [gathering](site/src/gathering.stet).
- Ticking and clearing a box leaves all that's saved as it was. That's in [order](site/src/order.stet),
  with the rules for when the boxes are cleared and when the offer to put work back ends. A carried
  choice never pushes an earlier one off the list, unless that was given up for it.
- Each cell has one doughnut, with a seat of its own in line with its totals
  ([trays](site/src/trays.stet)).
- The handed-over table's corner, "<1%", asterisks and dashes, and the order of its notes, are in
  [printing](site/src/newsletter/printing.stet) and the two layouts beside it. Rounding one by one is
  in [audit](site/src/audit.stet).

The tests cover the rest in these ways.

- **Slow models,** written from the rules alone, check the closest table and the best chain. One tries
  every rounding of polls up to 3 by 3, and another goes up to 30 by 30. They also show that the proof
  of closeness, which compares the tables that the program can hold, leaves no honest one out. Other
  models check each group's line and the order of the list.
- **Drawn pastes** in every form gain a title, totals, a heading or a footnote, or lose some names.
  Each has to be read rightly, refused, or given the right note.
- **Drawn sessions** mix trades, Undo and both boxes, and check which choices are listed and with what
  numbers. Others run the page, some in two tabs, with slips, reloads and polls that are served again.
  They start from both today's saved form and the oldest, and read back what's drawn.
- **The clipboard and the file** are read back and compared with the counter, name by name.
- **Fixed polls** check the arrows, the colors, the receipt, the other three versions, and the words of
  the ticket and the notes. Chromium tries taps and the arrow keys, and measures that a reversing
  trade's warning and a small group's asterisk are in view.

### Stet's parts

The page uses Stet's look, data table, dialog, tabs, toasts and icons. It leaves these parts out:

- Tooltips and hover cards, since one would cover the doughnuts that its chain runs through.
- The data table's grid, since it edits a record's fields, and a poll's columns aren't known ahead.
  The arrow keys among the shares use its rules for moving.
- extra/undo, since the saved list of choices is already the history, and a slip has one step back.
- A toast for "Put it back", since the offer can stand for days, and would cover part of the page.
- extra/zoomable, since a wide counter only needs to scroll.
- uploads, since counts are pasted and nothing is sent anywhere.
