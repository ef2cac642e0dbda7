# Reviews

Here " ⏎ " separates the lines of a paste, and "→" is a tab.

## Independent review, 2027-01-08

**Tried.** In Chromium, 60 drawn polls and 110 choices were compared with a separate list of every
honest table. The first table was always a closest one, the first chain a shortest one, and every
later table honest, with a hundred sprinkles. Also tried: some fifty odd pastes, each gap that
README.md names, a 30 by 30 poll with 30 choices, double clicks over buttons that change places,
narrow windows, full storage, and serving a poll again. No fault was found in the rounding.

### Bugs, worst first

All five have since been fixed. Where a paste can fairly be read in two ways, as in 2 and parts of
1, it's read as before, and the form now says what it assumed.

1. **Lined-up text is split in the wrong places, and served with no warning.**

              Glazed Jam          1,200  300            Yes  No
       Young     100 200          2,400  500      Young  10
       Old       150 600                          Old        40

   The first, as a statistics program prints it, is 1,050 people. The form said 250,800, in one
   column called "Glazed Jam". The second is 4,400, and the form said 600,803. In the third, Young's
   10 went under No. `Age Yes No ⏎ Under 25 10 20 ⏎ Over 25 30 40` counted both 25s as people. The
   sound CSV `Age,"Yes; often",No ⏎ Young,1,2` was refused, as having no counts.
2. **A row of people is taken for names, or names for people, with no warning.**
   `Young→10→- ⏎ Old→5→6 ⏎ Mid→3→3` is 27 people, and the form said 17. It has a note for that, but
   not if the line has a blank or a dash. `Reader poll→→ ⏎ Town→2025→2026 ⏎ Ayr→30→40 ⏎ Oban→20→10`
   is 100, and the form said 4,151. README.md admits that one, but it's how any spreadsheet copies a
   title. A question above its answers, as in `→Rating→→ ⏎ Age→1→2→3 ⏎ …`, added six people.
3. **Serving the same counts again can erase every choice.** Paste a table whose lines end in CR LF
   onto the page, serve it, and make a trade. Paste it into the form's box, and serve it. The choice
   should stay, as it does when the text is the same. It was gone, with no warning and no Undo.
4. **The ticket gives two figures one name.** Serve `Member / Likes jam,Yes,No ⏎ Yes,10,20 ⏎ No,5,6`,
   and round both Yes totals the other way. "Your choices" should tell the row from the column. It
   said "Yes is 37" and "Yes is 74", and a chain's "Yes 36 → 37" didn't say which it meant.
5. **A long export that's pasted by mistake freezes the page.** With 9,000 rows, of which every third
   was called Total, it took 126 seconds to say that there's room for 30. It should say so at once.

### For the owner to decide

The owner has since answered these. The first now gets a warning, and the fifth has "Put it back".
The rest stay as they are, and README.md gives each as a limit.

- **Should a total that's slightly off, or a subtotal, get a warning?** By your rule neither does.
  `,A,B ⏎ Young,10,20 ⏎ Old,5,6 ⏎ All ages,15,27` is served as 83 people and not 41, which halves
  every figure. A weighted poll's totals are often one off like that. A row called Subtotal is
  counted too. I'd warn of both.
- **Should an answer called All be kept if there's only one other?** `Age,All,None ⏎ X,5,5 ⏎ Y,3,3`
  loses the column All, and an answer called Total is always lost. The form says so, and renaming it
  is the only way to keep it.
- **Should names such as 1-2 or 10-14 be marked in the CSV?** They're written bare, and a spreadsheet
  may turn them into dates. A mark would stop that, but Excel would show it as a '. There was no
  spreadsheet here to try.
- **Should a doubtful paste be refused?** It gets a note, and can be served. Two kinds still get none,
  since each is the very text of a sound table: lined-up text with both blanks and single spaces,
  and a CSV in which an unquoted 1,200 makes up for a missing count in every row.
- **Should there be a way back to the last poll?** Serving another, even an example, replaces the saved
  counts and choices for good. "Back to the closest" can't be undone either.
- **Should a choice be tied to its poll?** If a tab hasn't yet heard that another served new counts,
  its next trade is made on the same figure of the new poll. It's listed, and can be undone. This was
  only seen by holding the news back in a test.

## Review after "Other", 2027-01-09

**Tried.** All in Chromium. The ticket's seven cases, and 560 drawn sessions of trades, Undo and both
boxes, beside a separate model of which choices can be had together. Every table was honest, and
ticking and clearing a box always brought everything back. Another 106 polls, with both boxes ticked,
had the right counts, a closest table, shares by rank and a true copy. In 14 sessions the page before
this ticket gave the same figures, and what it saved opened. Also tried: forty odd pastes, a 30 by 30
poll with 30 choices, ticking during frying and from another tab, double clicks and full storage. No
fault was found in the rounding or the counting.

"The tight poll" below is `Age / Flavor,Maple,Glazed,Lemon,Jam,Plain ⏎ Adults,18,473,18,473,18`, and
"the box" is Flavor's.

### Bugs, worst first

1. **A choice that she has reversed still stops another from carrying over.** Serve the tight poll.
   Tick the box, and round the Glazed total up to 48. Clear it, and round the Jam total up to 48. Tick
   it, and Jam rightly goes off the list. Round Glazed back down to 47, and clear the box. The list is
   "Jam is 48" and "Glazed is 47". Now tick it.

   Both should carry over, for totals of 47, 48, 5. That table is honest, and the ticket says that
   choices carry over with their numbers. None of README.md's three exceptions fits, since "Glazed is
   48" is no longer a choice. The page gave 47, 47, 6 and listed only "Glazed is 47", so the table
   lost her 48 with no warning. Reloading, or clearing and ticking again, didn't help. Shares do the
   same: add the row `Kids,5,60,5,20,5`, and make those trades in Adults' line of "Each group".
2. **A slash in the first question's name garbles both names in print.** Serve
   `Under/over 40 / Flavor,Glazed,Jam,Maple,Lemon ⏎ Under,50,40,1,2 ⏎ Over,30,45,2,1`, tick the box,
   group by the second question, and copy the table. The corner is written as README.md shows, so the
   questions should be "Under/over 40" and "Flavor", or else the form should say what it took. It had
   no note, and named them "Under" and "over 40 / Flavor". The copy's corner was "over 40 / Flavor /
   Under", and it ended with "Other in over 40 / Flavor: Maple, Lemon." The figures were right.

### For the owner to decide

- **Should Undo say so when it takes a second choice off the list?** In the tight poll, round Glazed
  up, Jam up and Glazed down, and tick the box. The list is "Jam is 48" and "Glazed is 47". Undo leaves
  only "Glazed is 48", and Jam is 47 until the box is cleared. README.md admits it. I'd have the ticket
  name any choices that are off the list, since nothing on the page shows that they exist.
- **Should a choice stay off the list when nothing is in its way?** Serve
  `Age / Flavor,Glazed,Jam,Maple,Lemon ⏎ Adults,170,82,6,3`. Round the Maple total up, tick the box,
  round the Glazed total up, clear it, and Undo. From then on Glazed is her 66 with the box ticked and
  65 with it clear, even after other trades. Your rule that ticking and clearing changes nothing calls
  for that at first, but I'd let the choice back after her next trade.
- **Should "Back to the closest" clear choices that she can't see?** In case 4, with the box ticked,
  trade Other and press it. "Young · Maple is 2" goes too, and her next trade ends "Put it back".
- **Should a corrected name warn that it takes a choice off the list?** In case 5, after the trade,
  serve the poll again with Jam renamed Other. "Other is 6" goes, with no warning, and only the old name
  brings it back. It's a different Other, but README.md says that a corrected name keeps her choices.
- **Should the notes on Other say which question they mean, if she named neither?** With both boxes
  ticked, they read "Other: Elm, Yew." and "Other: Maple, Lemon." Only the names tell them apart.
- **Should a table of bare numbers get a note?** `2024→10→20 ⏎ 2025→30→40`, copied without its
  headings, is 100 people. The form says 4,149, with no warning. It's the very text of a sound table,
  but the same slip gets a warning if the rows are named in words.
