# Reviews

Here " ⏎ " separates the lines of a paste, and "→" is a tab.

## Independent review, 2027-01-08

**Tried.** In Chromium, 60 drawn polls and 110 choices were compared with a separate list of every
honest table. The first table was always a closest one, the first chain a shortest one, and every
later table honest, with a hundred sprinkles. Also tried: some fifty odd pastes, each gap that
README.md names, a 30 by 30 poll with 30 choices, double clicks over buttons that change places,
narrow windows, full storage, and serving a poll again. No fault was found in the rounding.

### Bugs, worst first

All five have since been fixed. Where a paste can fairly be read in two ways, as in 2 and parts of
1, it's read as before, and the form now says what it assumed.

1. **Lined-up text is split in the wrong places, and served with no warning.**

              Glazed Jam          1,200  300            Yes  No
       Young     100 200          2,400  500      Young  10
       Old       150 600                          Old        40

   The first, as a statistics program prints it, is 1,050 people. The form said 250,800, in one
   column called "Glazed Jam". The second is 4,400, and the form said 600,803. In the third, Young's
   10 went under No. `Age Yes No ⏎ Under 25 10 20 ⏎ Over 25 30 40` counted both 25s as people. The
   sound CSV `Age,"Yes; often",No ⏎ Young,1,2` was refused, as having no counts.
2. **A row of people is taken for names, or names for people, with no warning.**
   `Young→10→- ⏎ Old→5→6 ⏎ Mid→3→3` is 27 people, and the form said 17. It has a note for that, but
   not if the line has a blank or a dash. `Reader poll→→ ⏎ Town→2025→2026 ⏎ Ayr→30→40 ⏎ Oban→20→10`
   is 100, and the form said 4,151. README.md admits that one, but it's how any spreadsheet copies a
   title. A question above its answers, as in `→Rating→→ ⏎ Age→1→2→3 ⏎ …`, added six people.
3. **Serving the same counts again can erase every choice.** Paste a table whose lines end in CR LF
   onto the page, serve it, and make a trade. Paste it into the form's box, and serve it. The choice
   should stay, as it does when the text is the same. It was gone, with no warning and no Undo.
4. **The ticket gives two figures one name.** Serve `Member / Likes jam,Yes,No ⏎ Yes,10,20 ⏎ No,5,6`,
   and round both Yes totals the other way. "Your choices" should tell the row from the column. It
   said "Yes is 37" and "Yes is 74", and a chain's "Yes 36 → 37" didn't say which it meant.
5. **A long export that's pasted by mistake freezes the page.** With 9,000 rows, of which every third
   was called Total, it took 126 seconds to say that there's room for 30. It should say so at once.

### For the owner to decide

The owner has since answered these. The first now gets a warning, and the fifth has "Put it back".
The rest stay as they are, and README.md gives each as a limit.

- **Should a total that's slightly off, or a subtotal, get a warning?** By your rule neither does.
  `,A,B ⏎ Young,10,20 ⏎ Old,5,6 ⏎ All ages,15,27` is served as 83 people and not 41, which halves
  every figure. A weighted poll's totals are often one off like that. A row called Subtotal is
  counted too. I'd warn of both.
- **Should an answer called All be kept if there's only one other?** `Age,All,None ⏎ X,5,5 ⏎ Y,3,3`
  loses the column All, and an answer called Total is always lost. The form says so, and renaming it
  is the only way to keep it.
- **Should names such as 1-2 or 10-14 be marked in the CSV?** They're written bare, and a spreadsheet
  may turn them into dates. A mark would stop that, but Excel would show it as a '. There was no
  spreadsheet here to try.
- **Should a doubtful paste be refused?** It gets a note, and can be served. Two kinds still get none,
  since each is the very text of a sound table: lined-up text with both blanks and single spaces,
  and a CSV in which an unquoted 1,200 makes up for a missing count in every row.
- **Should there be a way back to the last poll?** Serving another, even an example, replaces the saved
  counts and choices for good. "Back to the closest" can't be undone either.
- **Should a choice be tied to its poll?** If a tab hasn't yet heard that another served new counts,
  its next trade is made on the same figure of the new poll. It's listed, and can be undone. This was
  only seen by holding the news back in a test.

## Review after "Other", 2027-01-09

**Tried.** All in Chromium. The ticket's seven cases, and 560 drawn sessions of trades, Undo and both
boxes, beside a separate model of which choices can be had together. Every table was honest, and
ticking and clearing a box always brought everything back. Another 106 polls, with both boxes ticked,
had the right counts, a closest table, shares by rank and a true copy. In 14 sessions the page before
this ticket gave the same figures, and what it saved opened. Also tried: forty odd pastes, a 30 by 30
poll with 30 choices, ticking during frying and from another tab, double clicks and full storage. No
fault was found in the rounding or the counting.

"The tight poll" below is `Age / Flavor,Maple,Glazed,Lemon,Jam,Plain ⏎ Adults,18,473,18,473,18`, and
"the box" is Flavor's.

### Bugs, worst first

Both have since been fixed.

1. **A choice that she has reversed still stops another from carrying over.** Serve the tight poll.
   Tick the box, and round the Glazed total up to 48. Clear it, and round the Jam total up to 48. Tick
   it, and Jam rightly goes off the list. Round Glazed back down to 47, and clear the box. The list is
   "Jam is 48" and "Glazed is 47". Now tick it.

   Both should carry over, for totals of 47, 48, 5. That table is honest, and the ticket says that
   choices carry over with their numbers. None of README.md's three exceptions fits, since "Glazed is
   48" is no longer a choice. The page gave 47, 47, 6 and listed only "Glazed is 47", so the table
   lost her 48 with no warning. Reloading, or clearing and ticking again, didn't help. Shares do the
   same: add the row `Kids,5,60,5,20,5`, and make those trades in Adults' line of "Each group".
2. **A slash in the first question's name garbles both names in print.** Serve
   `Under/over 40 / Flavor,Glazed,Jam,Maple,Lemon ⏎ Under,50,40,1,2 ⏎ Over,30,45,2,1`, tick the box,
   group by the second question, and copy the table. The corner is written as README.md shows, so the
   questions should be "Under/over 40" and "Flavor", or else the form should say what it took. It had
   no note, and named them "Under" and "over 40 / Flavor". The copy's corner was "over 40 / Flavor /
   Under", and it ended with "Other in over 40 / Flavor: Maple, Lemon." The figures were right.

### For the owner to decide

The owner has since ruled that these stay as they are.

- **Should Undo say so when it takes a second choice off the list?** In the tight poll, round Glazed
  up, Jam up and Glazed down, and tick the box. The list is "Jam is 48" and "Glazed is 47". Undo leaves
  only "Glazed is 48", and Jam is 47 until the box is cleared. README.md admits it. I'd have the ticket
  name any choices that are off the list, since nothing on the page shows that they exist.
- **Should a choice stay off the list when nothing is in its way?** Serve
  `Age / Flavor,Glazed,Jam,Maple,Lemon ⏎ Adults,170,82,6,3`. Round the Maple total up, tick the box,
  round the Glazed total up, clear it, and Undo. From then on Glazed is her 66 with the box ticked and
  65 with it clear, even after other trades. Your rule that ticking and clearing changes nothing calls
  for that at first, but I'd let the choice back after her next trade.
- **Should "Back to the closest" clear choices that she can't see?** In case 4, with the box ticked,
  trade Other and press it. "Young · Maple is 2" goes too, and her next trade ends "Put it back".
- **Should a corrected name warn that it takes a choice off the list?** In case 5, after the trade,
  serve the poll again with Jam renamed Other. "Other is 6" goes, with no warning, and only the old name
  brings it back. It's a different Other, but README.md says that a corrected name keeps her choices.
- **Should the notes on Other say which question they mean, if she named neither?** With both boxes
  ticked, they read "Other: Elm, Yew." and "Other: Maple, Lemon." Only the names tell them apart.
- **Should a table of bare numbers get a note?** `2024→10→20 ⏎ 2025→30→40`, copied without its
  headings, is 100 people. The form says 4,149, with no warning. It's the very text of a sound table,
  but the same slip gets a warning if the rows are named in words.

## Second review after "Other", 2027-01-09

**Tried.** All in Chromium, and mostly what the last review left: the page as it's seen, by mouse,
keyboard and emulated touch, from 390 to 2,560 pixels wide. Also tried: the real clipboard and saved
file, the Back button after another tab had saved, blocked storage, pastes of 20,000 rows, and three
30 by 30 polls with counts in the billions. Some eighty odd pastes were read by eye, and 20,000 damaged
ones caused no panic. In 395 drawn sessions with both boxes, Undo straight after a trade always brought
back both tables and the list, and a trade only ended the choices that its ticket named. No fault was
found in the rounding. No code had changed since the last review, so its two bugs were still open.

### Bugs, worst first

All three have since been fixed. The first paste is read as before, and now gets a warning.

1. **A missing column name moves every count under the wrong name, and following the form's advice
   only hides its warning.** Type this, where Cocoa has been left off the first line:

       Age / Flavor  Glazed  Jam
       Young  10  20  40
       Old  5  6  19

   The form warns that “Age / Flavor” is taken for a column's name, and says "If it's the table's
   corner, put semicolons between the columns." So type
   `Age / Flavor;Glazed;Jam ⏎ Young;10;20;40 ⏎ Old;5;6;19`.

   It should now be the corner, as the form promised, with Glazed at 15% and Jam at 26%. Or the paste
   should be refused, as it is with commas. The page read it just as before, but with a green headline
   and no note. The copy had a flavor called "Age / Flavor" at 15%, Glazed at 26% and Jam at 59%. Tabs
   and Markdown do the same. It isn't one of the two pastes that README.md says can be misread with no
   note.
2. **A small group loses its asterisk on the screen if its name is long.** In a window of 390 by 740,
   serve `Age / Vote,Yes,No ⏎ Adults,200,101 ⏎ Prefer not to say,2,1`, and switch to "Each group".
   README.md says that a group of 1 to 29 people has an asterisk. The line for those three people read
   "Prefer not to …", and its People column was scrolled out of sight. The footnote was there, but no
   line was marked. At 1,366 pixels the same happens to "Lives outside the village but works in it",
   beside five answers from "Strongly agree" to "Strongly disagree". The copy has the asterisk.
3. **On a phone, the warning that a trade reverses her choice is out of sight, but its button isn't.**
   At 390 by 740, serve `Age / Vote,Yes,No ⏎ Young,2,1 ⏎ Old,5,5`. Tap the Yes total and make its
   trade, and then tap the No total. She should see "This would reverse your choice for Yes" before
   she can agree. It was below the ticket's lower edge, while "Make this trade" was pinned in view. A
   tap on that took "Yes is 53" off the list. Young's shares in "Each group" do the same, although
   README.md promises that the ticket says which it would reverse. Scrolling the ticket shows the
   warning, and Undo brings the choice back.

### For the owner to decide

The owner has since answered these. The second and the fourth now get a warning, and the rest stay as
they are.

- **Should "Put it back" offer the sample, or keep the poll that she leaves?** On a first visit, serve
  any poll. The ticket says "You had a poll of 1,200 people", which is the sample, and goes on saying so
  until she trades. One click erases her own counts for good. README.md admits that they aren't kept.
  I'd not offer a sample that she never touched.
- **Should a row with a name and no counts get a warning?** Polls are often reported with one breakdown
  under another, as in `Who;Yes;No ⏎ Age;; ⏎ Young;10;20 ⏎ Old;30;40 ⏎ Sex;; ⏎ Men;25;25 ⏎ Women;15;35`.
  That's 100 people, and the form says 200, in green. A last line such as `Source: reader poll→→`
  becomes an answer too. A blank is zero by your rule, but I'd warn of a row that has nothing else.
- **Should numbers that aren't people get a warning, where there's a sign of it?** Each of these is green.
  `Age;Yes;No;Total ⏎ Young;33;67;100 ⏎ Old;75;25;100` is percentages, and is read as 200 people. A
  column called "% yes" is counted as people. Weighted counts with a decimal comma and three places,
  as in `Age;Yes;No ⏎ Young;12,345;0,875 ⏎ Old;3,500;7,250`, are read as 23,970 people and not 24. I'd
  at least refuse 0,875, which can't be thousands.
- **Should rows whose names are all numbers get a note, as columns do?** Copied without its names,
  `Glazed→Jam→Cocoa ⏎ 58→82→92 ⏎ 75→110→62` is 479 people. The form says 346, in green, since Glazed's
  counts are taken for the names. It's the very text of a sound table.
- **Should the corner name a question that runs along the top?** Serve
  `Age,Glazed,Jam ⏎ Young,10,20 ⏎ Old,5,6`, and group by Column. The corner still says "Age", now
  straight above Glazed and Jam. That follows README.md, but a reader would take it for their heading.
- **Should a name be able to start with a quotation?** `Age→Glazed→"Classic" jam` above its counts is
  refused, as having a quotation mark out of place, though a title can start so. There was no
  spreadsheet here to see whether it would copy such a cell that way.
