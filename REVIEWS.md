# Reviews

## January 8, 2027, at caaa746

Dates are in 2027, and Q1 is shown. "20/1" is 20 person-days, up to 1 person. Work starts on Jan 4 unless it says otherwise, and is listed by rank.

### What was tried

All of it was on the built page, in Chromium.

- 800 random roadmaps with loans, waits and changes of size, against a model written for this review. Bars, finishes, person-days, the loans' lines, the report's headings and the offers all agreed. Cuts were compared in only 500 of them, for efforts up to 50. Each of the 443 offers was clicked, spared every promise and changed no loan.
- The forms by real keys, with half-typed and impossible dates and odd numbers. Double clicks, drags, a phone's width and the print layout.
- Files that were cut short, doubled, older or wrongly edited. Storage that was full or unreadable. Two tabs, and replacing a roadmap and getting it back.
- A hundred initiatives with dates a century apart, with 1,000 loans, with 1,000 changes of size or with the largest numbers, and a chain of 1,000 waits. No nudge took over 1.5 s.

### Bug

1. **A replaced roadmap is lost after 200 more changes, though the page says that it can be undone.**
   - Input: begin with your own roadmap, such as case 1 of the ticket on loans. Choose More, "Load the example" and Replace. Focus the bar of Data export, and press the left and right arrows 200 times in all. Then Undo for as long as it's enabled.
   - Right answer: Backend and Web come back. The dialog says "You can undo this until you leave the page", and README.md says "Undo lasts until you leave the page, or another tab changes the roadmap". Neither has happened.
   - What it did: Undo stopped at the example, with no warning, and the old roadmap was nowhere in the browser's storage. After 199 presses it does come back. Each press counts, so moving a bar across the quarter by the arrows uses about 60.

### For the owner to decide

1. **An offer can count on people working through a holiday.** A team of 2 has a size of 0 from Jan 11, and 2 from Jan 18. It has the newcomer N (10/2), and P (20/2, promised for Jan 22). After "Add 1 person to the team from Jan 4", the week off has a size of 1, and P is "Just in time" only because someone works that week. The offer doesn't say so.
2. **"None found." can show when a small cut would do.** README.md says that a cut may be missed. One team of 1 has the newcomer N (10/1), and Q (1/1, waits for N, promised for Jan 14). Another team of 1 has H (5/1, waits for N), and P (2/1, from Jan 11, promised for Jan 12). There's no offer, but with N cut to 8 it "fits, and breaks no promises". This was built by hand, and no cut was missed in the random roadmaps.
3. **Harm beyond the forecast gets a calm headline.** README.md gives the rule. A team of 1 has the newcomer N (20/1), Big (400/1), and P (10/1, promised for Mar 1). Q1 says "N fits, and breaks no promises", with P "Late in any case". Turned to Q4, the same roadmap says "N makes 1 late promise later", from Jul 28 to Aug 25, 2028.
4. **A team's form doesn't always ask after another tab's change.** Open Web's form in case 1, and add a loan to Backend. If another tab then opens a roadmap in which Legal has Backend's id and nothing has Web's, Save adds Web to it, lending to Legal, as README.md warns. If the other tab adds an initiative to Web instead, Delete takes that too, without asking. Undo brings it back.
