# Reviews

## January 8, 2027, at caaa746

Dates are in 2027, and Q1 is shown. "20/1" is 20 person-days, up to 1 person. Work starts on Jan 4 unless it says otherwise, and is listed by rank.

### What was tried

All of it was on the built page, in Chromium.

- 800 random roadmaps with loans, waits and changes of size, against a model written for this review. Bars, finishes, person-days, the loans' lines, the report's headings and the offers all agreed. Cuts were compared in only 500 of them, for efforts up to 50. Each of the 443 offers was clicked, spared every promise and changed no loan.
- The forms by real keys, with half-typed and impossible dates and odd numbers. Double clicks, drags, a phone's width and the print layout.
- Files that were cut short, doubled, older or wrongly edited. Storage that was full or unreadable. Two tabs, and replacing a roadmap and getting it back.
- A hundred initiatives with dates a century apart, with 1,000 loans, with 1,000 changes of size or with the largest numbers, and a chain of 1,000 waits. No nudge took over 1.5 s.

### Bug

1. **A replaced roadmap is lost after 200 more changes, though the page says that it can be undone.**
   - Input: begin with your own roadmap, such as case 1 of the ticket on loans. Choose More, "Load the example" and Replace. Focus the bar of Data export, and press the left and right arrows 200 times in all. Then Undo for as long as it's enabled.
   - Right answer: Backend and Web come back. The dialog says "You can undo this until you leave the page", and README.md says "Undo lasts until you leave the page, or another tab changes the roadmap". Neither has happened.
   - What it did: Undo stopped at the example, with no warning, and the old roadmap was nowhere in the browser's storage. After 199 presses it does come back. Each press counts, so moving a bar across the quarter by the arrows uses about 60.

### For the owner to decide

1. **An offer can count on people working through a holiday.** A team of 2 has a size of 0 from Jan 11, and 2 from Jan 18. It has the newcomer N (10/2), and P (20/2, promised for Jan 22). After "Add 1 person to the team from Jan 4", the week off has a size of 1, and P is "Just in time" only because someone works that week. The offer doesn't say so.
2. **"None found." can show when a small cut would do.** README.md says that a cut may be missed. One team of 1 has the newcomer N (10/1), and Q (1/1, waits for N, promised for Jan 14). Another team of 1 has H (5/1, waits for N), and P (2/1, from Jan 11, promised for Jan 12). There's no offer, but with N cut to 8 it "fits, and breaks no promises". This was built by hand, and no cut was missed in the random roadmaps.
3. **Harm beyond the forecast gets a calm headline.** README.md gives the rule. A team of 1 has the newcomer N (20/1), Big (400/1), and P (10/1, promised for Mar 1). Q1 says "N fits, and breaks no promises", with P "Late in any case". Turned to Q4, the same roadmap says "N makes 1 late promise later", from Jul 28 to Aug 25, 2028.
4. **A team's form doesn't always ask after another tab's change.** Open Web's form in case 1, and add a loan to Backend. If another tab then opens a roadmap in which Legal has Backend's id and nothing has Web's, Save adds Web to it, lending to Legal, as README.md warns. If the other tab adds an initiative to Web instead, Delete takes that too, without asking. Undo brings it back.

## January 8, 2027, a second review, at 5d97695

The code is the same as above, so that bug and those questions stand. The examples are written in the same way.

### What was tried

All of it was on the release build, in Chromium, where the first review hadn't looked. Schedules weren't compared with a model again, and no other browser was tried.

- 4,200 random steps by mouse, touch and keys, with Undo, Redo and Escape in the middle of drags. After each of the 70 runs, the chart and the report matched a fresh tab's, and Undo led back to the start. Also drags at widths from 360 to 2,560, and one that scrolls the page.
- 288 forms filled at random, while a second tab added, deleted and undid. Each of the 184 that saved stored what its fields showed, and both tabs then had the results that it had previewed.
- A frozen tab, the Back button, blocked storage, full storage with two tabs, and a browser killed a minute after a save. A tab on the release before loans shows the roadmap without them, but can't save over them.
- Names with markup, emoji, Hebrew and control characters. Files in other encodings, a year of five digits, far time zones and other locales. The copied report, and a PDF of three pages.
- 1,000 initiatives over three years. A nudge took 1.2 s, or 7 s with a promise in 2099.

### Bugs

No new one was found.

### For the owner to decide

1. **Deleting finished work can hide a late promise.** README.md says that today's date doesn't affect the schedule. A team of 1 has Old (20/1) and P (20/1, promised for Jan 15), both from Dec 1, 2026. Old ended on Dec 28, so its row in Q1 has no bar, and P ends Jan 25, 6 workdays late. Delete Old to tidy the chart, and P gets December's people: it ends Dec 28, 2026, and "Every promise holds". Nothing warns of that, and there's no other way to put finished work out of sight.
2. **An offer can cost a promise that's being kept.** A team of 1 has the newcomer N (5/1), and X (5/1, promised for Jan 8). Another team of 1 has H (10/1, waits for X), and P (8/1, promised for Jan 15). N breaks X, and P is 2 workdays early. After "Move it down to rank 2", P is 8 workdays late, and N "fits, and breaks no promises". That follows README.md, since P would be late without N, but the offer is under "Ways to spare the other promises" and doesn't mention P.
3. **A change in another tab loses a replaced roadmap.** Open your own roadmap in two tabs. Choose "Load the example" and Replace in one, and nudge a bar in the other. Neither tab's Undo brings the roadmap back. README.md gives that limit, but the dialog says only "You can undo this until you leave the page". It's the same sentence as in the bug above.
4. **In a new quarter, a newcomer starts in the past.** A team of 1 has Old (20/1, from Dec 1, promised for Dec 31, 2026), last edited in Q4 2026. On Jan 8 the page opens on Q4, and "Squeeze one in" starts at the top on Oct 1, 2026. With an effort of 50 it "breaks 1 promise", which was kept in December. The form shows the date, but doesn't say that it has passed.
5. **Three things are hard to see.** With high contrast turned on (forced colors), the promises' diamonds and the marks for pausing and waiting vanish. A printout has the calendar only on its first page. In a window 650 high, a notice such as "Deleted the initiative" covers the next form's Delete, Cancel and Save for a few seconds.
