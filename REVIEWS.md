# Reviews

Here " ⏎ " separates the lines of a paste, and "→" is a tab.

## Independent review, 2027-01-08

**Tried.** In Chromium, 60 drawn polls and 110 choices were compared with a separate list of every
honest table. The first table was always a closest one, the first chain a shortest one, and every
later table honest, with a hundred sprinkles. Also tried: some fifty odd pastes, each gap that
README.md names, a 30 by 30 poll with 30 choices, double clicks over buttons that change places,
narrow windows, full storage, and serving a poll again. No fault was found in the rounding.

### Bugs, worst first

All five have since been fixed. Where a paste can fairly be read in two ways, as in 2 and parts of
1, it's read as before, and the form now says what it assumed.

1. **Lined-up text is split in the wrong places, and served with no warning.**

              Glazed Jam          1,200  300            Yes  No
       Young     100 200          2,400  500      Young  10
       Old       150 600                          Old        40

   The first, as a statistics program prints it, is 1,050 people. The form said 250,800, in one
   column called "Glazed Jam". The second is 4,400, and the form said 600,803. In the third, Young's
   10 went under No. `Age Yes No ⏎ Under 25 10 20 ⏎ Over 25 30 40` counted both 25s as people. The
   sound CSV `Age,"Yes; often",No ⏎ Young,1,2` was refused, as having no counts.
2. **A row of people is taken for names, or names for people, with no warning.**
   `Young→10→- ⏎ Old→5→6 ⏎ Mid→3→3` is 27 people, and the form said 17. It has a note for that, but
   not if the line has a blank or a dash. `Reader poll→→ ⏎ Town→2025→2026 ⏎ Ayr→30→40 ⏎ Oban→20→10`
   is 100, and the form said 4,151. README.md admits that one, but it's how any spreadsheet copies a
   title. A question above its answers, as in `→Rating→→ ⏎ Age→1→2→3 ⏎ …`, added six people.
3. **Serving the same counts again can erase every choice.** Paste a table whose lines end in CR LF
   onto the page, serve it, and make a trade. Paste it into the form's box, and serve it. The choice
   should stay, as it does when the text is the same. It was gone, with no warning and no Undo.
4. **The ticket gives two figures one name.** Serve `Member / Likes jam,Yes,No ⏎ Yes,10,20 ⏎ No,5,6`,
   and round both Yes totals the other way. "Your choices" should tell the row from the column. It
   said "Yes is 37" and "Yes is 74", and a chain's "Yes 36 → 37" didn't say which it meant.
5. **A long export that's pasted by mistake freezes the page.** With 9,000 rows, of which every third
   was called Total, it took 126 seconds to say that there's room for 30. It should say so at once.

### For the owner to decide

The owner has since answered these. The first now gets a warning, and the fifth has "Put it back".
The rest stay as they are, and README.md gives each as a limit.

- **Should a total that's slightly off, or a subtotal, get a warning?** By your rule neither does.
  `,A,B ⏎ Young,10,20 ⏎ Old,5,6 ⏎ All ages,15,27` is served as 83 people and not 41, which halves
  every figure. A weighted poll's totals are often one off like that. A row called Subtotal is
  counted too. I'd warn of both.
- **Should an answer called All be kept if there's only one other?** `Age,All,None ⏎ X,5,5 ⏎ Y,3,3`
  loses the column All, and an answer called Total is always lost. The form says so, and renaming it
  is the only way to keep it.
- **Should names such as 1-2 or 10-14 be marked in the CSV?** They're written bare, and a spreadsheet
  may turn them into dates. A mark would stop that, but Excel would show it as a '. There was no
  spreadsheet here to try.
- **Should a doubtful paste be refused?** It gets a note, and can be served. Two kinds still get none,
  since each is the very text of a sound table: lined-up text with both blanks and single spaces,
  and a CSV in which an unquoted 1,200 makes up for a missing count in every row.
- **Should there be a way back to the last poll?** Serving another, even an example, replaces the saved
  counts and choices for good. "Back to the closest" can't be undone either.
- **Should a choice be tied to its poll?** If a tab hasn't yet heard that another served new counts,
  its next trade is made on the same figure of the new poll. It's listed, and can be undone. This was
  only seen by holding the news back in a test.
