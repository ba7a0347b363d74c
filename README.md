# Roadmap That Fits

This page is for a product manager who is asked to squeeze one more thing into the quarter. She enters her teams and their *initiatives*, each with its effort, the most people that it can use and any date that it's promised for. The page shares each team's people out day by day, in order of rank, so a bar's length comes from its effort and its team's capacity. When she adds one more initiative, the page shows which promises it breaks, by how many working days, and what would spare them.

## Running it

It's a web page with no server, written in Stet. You need Node 22.15 or later, and for the tests Chromium too. Run these in the project's folder:

    stet run --watch    # serves the page at http://127.0.0.1:8080
    stet test           # runs the tests
    stet prove          # proves the claims
    stet release        # writes the site to site/dist

A first visit shows an example roadmap. Your own is saved in the browser, and can be downloaded, opened and printed.

## Squeezing one in

Choose **Squeeze one in**, and describe the new work. That's the *newcomer*, and it begins at the top of its team. The chart follows as you type, and pale shadows show where the other bars were without it. The headline and the report say what it does to the other promises.

If it breaks a promise, or makes a late one later, the report lists *offers* under "Ways to spare the other promises" once you save. An offer is one change after which the newcomer does no such harm. It may rank the newcomer lower, start it later, limit its people, cut its effort or add people to its team. Click an offer to make that change. When you've decided, choose **Keep it** to make the newcomer part of the plan, or **Drop it** to delete it.

### A worked example

This gives the same numbers whichever day you try it.

1. With the arrow at the top, turn to a quarter that hasn't begun yet. In the **⋯** menu, choose **Start a blank roadmap**, and then **Replace** if you're asked.
2. Choose **Add your first team**, leave it at 4 people, and save.
3. Choose **Add an initiative**. Call it Launch, with an effort of 20 and at most 4 people. Promise it for one week after the start that the form shows, and save. Four people need five working days, so Launch is "1 workday early".
4. Choose **Squeeze one in**. Call it Rush, with an effort of 12 and at most 4 people, and save. Rush takes the whole team for three days. The headline says "Rush breaks 1 promise", and Launch is "2 workdays late".
5. There are four offers: "Move it down to rank 2", a later start, "Cut it to 4 person-days" and 3 more people. Click the cut. Now "Rush fits, and breaks no promises", and Launch is "Just in time".

## Changing the roadmap

- **Drag a bar** to move its start, or a diamond to move its promise. The arrow keys move either by a day, or with Shift by a week. Escape abandons a drag. On a touch screen, rest a finger on it first.
- **Drag a row's handle** to rank it, or to give it to another team. Space and the arrows do that too.
- **Click an initiative's name** to edit or delete it, and **a team's size** to enter hires, leavers and holidays.
- **Waits for**, in an initiative's form, chooses the work that has to finish first. Click or type to find it, and remove it with its × or Backspace.
- **Lend people**, in a team's form, makes a *loan* of some of its people to another team, from one date to another. Edit or remove a loan in the lender's form.
- **Point at the chart** to learn more. A bar is as thick as the people on it. A thin or dotted part says what took them, a hatched part says what it's still waiting for, and a team's strip says how many are busy. Each one's form says the same in words.

## The rules that always hold

1. Every initiative receives exactly its estimated effort.
2. No team gives more people than it has on any day.
3. Lower-ranked work gets people only when higher-ranked work can't use them.
4. Work that runs off the chart is shown as unfinished.
5. No initiative has anyone on a day unless everything that it waits for finished on an earlier day. Until then it can't use people, so lower ranks get them. Waiting raises nothing's rank.
6. No edit, Undo, file or other tab leaves a roadmap with a circle of waits, or a wait for missing work.
7. On a loan's working days, its people work for the borrower, by its ranks, and not for their own team, even if they're idle. Outside its dates, a loan changes no team's people.
8. Until you leave the page or another tab changes the roadmap, Undo can take back every change, and Redo can make it again. There's no limit on steps.
9. No offer raises a size of 0. The page can't tell a holiday from an empty team, so where a team's own size is 0, extra people leave it at 0.
10. No offer makes a promise late without saying so. An offer can make one late, or later, if it's the newcomer that lets that work end sooner, and the offer then stays. Each promise but the newcomer's own that would end late, and later than it does now, gets a line on the offer, in the chart's order. If the offer's start is past the chart and lengthens the forecast, "later" is judged over the longer one.
11. Older roadmaps and files still open. One from before there were waits, or loans, opens with none.

## The other rules

### Days and quarters

- People are whole, and work from Monday to Friday. A start on a weekend means the Monday after, and a promise on one means the Friday before. Finishing on the promised day keeps the promise.
- An initiative belongs to one team, and ranks within it. Its start is the earliest day that it may get people.
- The quarter is only a window. Work carries over from one to the next, and today's date doesn't affect the schedule.
- The *forecast* is the day-by-day schedule that the chart and the report are read from. All teams share one, which ends 260 working days past the roadmap's latest start or promise, or past the chart's end if that's later. Work that's still going then is reported as "over" so many days late.
- A drag never moves a date further from the quarter that's shown. That takes Undo, the form, or turning to the date's quarter.

### Waits

- An initiative can wait for any number of others, in any team. A choice that would make a circle is refused, with the circle spelled out.
- If work in the report spends any working day waiting, its line names whichever of the things that it waits for finishes last. On a tie, or among several that outlast the forecast, that's the highest on the chart.

### Loans

- A team can make any number of loans, each of 1 to 999 people, to another team, from a first day to a last. Both days are included.
- The sizes in a team's form count its own people, lent or not. The chart's sizes, strips and person-days count people where they work.
- A loan may ask for more people than its team has. It's saved as entered, and on each day lends only the people who are there. A team's loans are filled in the order of its form, and only from its own people, so borrowed ones aren't lent on.
- A loan with a working day in the quarter has a line in both teams' rows, which gives its dates as they were entered, and says if it's short. A loan of one day gives its date once.

### The newcomer and the report

- There's one newcomer at a time. "Squeeze one in" proposes to start it today, or on Monday after a weekend, and turns to that day's quarter if the one that's shown has ended. In a later quarter, it proposes the first working day. You can enter any start.
- "Without the newcomer" is the roadmap as dropping it would leave it, with the same loans and over the same forecast. A promise that was late without it is listed apart from those that it breaks.
- Through waits, a newcomer can move work in any team and at any rank, and can let work end sooner. Ending sooner is never harm, so such work is listed only under "Ends sooner", even if it's still late.
- Work that outlasts the forecast both with the newcomer and without is later or sooner by the effort that it has left then. So late work that has had nobody either way is "Late in any case".

### Offers

- An offer spares every team's promises, and never makes or changes a wait or a loan. It starts the newcomer at most 130 working days later, or adds at most 20 people to the newcomer's team.
- Each offer is the mildest of its kind, apart from a cut in effort. With waits, less effort may do more harm. So a cut is one where one more person-day wouldn't work, though a smaller cut might, and a cut may be missed if cutting to 1 doesn't work.
- Extra people are the team's own, so they first fill any of its loans that's short. They must leave the newcomer blameless in the larger team.
- Extra people aren't offered if they cost a promise themselves, as they can by freeing higher-ranked work early. No promise may end late, and later than it would with neither the newcomer nor the extra people.
- If a promise waits for the newcomer itself, none of the five kinds of offer may work. When a harmful newcomer gets no offer, the heading stays, with "None found." under it.

### Deleting

- Deleting or dropping work, or deleting its team, removes the waits for it. Deleting either of a loan's teams removes the loan.
- Delete, in an initiative's form, asks first if that would change any other work's people on a day before today. "Drop it" and deleting a team don't ask.

### Saving and files

- Leaving the page asks first if a form is half filled, or the browser couldn't save.
- If what's saved can't be read, the page shows the example, and the next change sets the old text aside in the browser's storage, as "roadmap.unread".
- A file is refused if a loan has its dates backwards, or is to a missing team or to the lender.

### Other tabs

- Each tab turns its own quarter. Until it has turned or edited, it shows the quarter in which the roadmap was last changed.
- A tab that has missed another's save, as a frozen one can, refuses its next change, says so, and catches up.
- An open form follows what another tab deletes. It drops a wait for deleted work, and a loan to a deleted team. If what it's editing is deleted, saving adds that as something new.
- If another tab changes what a form is editing, the form asks before it saves or deletes. If a change would make the form's waits a circle, the form says so and won't save.
- If another tab opens another roadmap, a form's unsaved wait or loan may come to name other work or another team, which the form shows.

## Known limits

- Stet's pages are experimental, and this one has been tried only in Chromium.
- Dates are from 2000 to 2099, a team has up to 999 people of its own, and an effort is up to 99,999 person-days.
- A large roadmap is slow to edit. With 1,000 initiatives, moving a bar by a day takes over a second, or about 7 seconds if its dates are decades apart. Thousands of waits, or a hundred loans, about halve the page's speed, and with a thousand loans an edit takes about a second.
- The page doesn't record progress, so an edit can rewrite the past. Finished work keeps its row, and the only way to put it out of sight is to delete it, which gives its people to other work.
- Harm that's wholly beyond the forecast gets a calm headline. So a newcomer can "fit" in one quarter, and make a late promise later when you turn to another, whose forecast looks further.
- "None found." can show when a small cut would do, if there are waits.
- A team's form doesn't notice an initiative that another tab adds to the team. Delete takes that too, without asking, though Undo brings it back.
- A browser that's killed can lose its last minute of saves.
- With high contrast turned on (forced colors), the promises' diamonds and the marks for pausing and waiting vanish.
- A printout has the calendar only on its first page.
- In a low window, a notice such as "Deleted the initiative" can cover the next form's Delete, Cancel and Save for a few seconds.

## What's proved

These hold for any teams, initiatives, waits and loans, within the limits under "Where the proofs stop". A *lane* is one team's part of the chart. The claims are beside the code in site/src, and the lemmas that their proofs need are in site/src/proofs.

**Who works where** (lending.stet, staffing.stet, impact.stet)

- A team's own people on a day are given by its latest change of size up to that day, or else by the size that it begins with.
- On each of its working days, a loan gets the people that it asks for, or all of the lender's own who are left, if that's fewer. A team's loans are filled in the order of its form.
- A team's size is its own people, less those that it lends, plus those that it borrows.
- On every day, the teams' sizes add up to their own people. So nobody is counted twice, made up or lost.
- Outside its dates, taking a loan away changes no team's size. On a day with no loans, each team has just its own people.
- The forecasts use those sizes, with the newcomer and without.

**The schedule** (sharing.stet, waiting.stet, horizon.stet, forecast.stet)

- At the end of any day of the forecast, the person-days that an initiative has had, plus those left, are exactly its effort. It has a finish date exactly when it gets them all, and that's the last day on which it has anyone.
- A team never gives more than its size on that day.
- Nothing has anyone on a day unless everything that it waits for, in any team, finished on an earlier day.
- Nothing gets people before its start, over its limit, or after it's done. If it isn't waiting, and gets fewer than it could use, nobody in its team is idle and nothing ranked lower has anyone.
- Every team's forecast has the same days. They cover the chart and every start, and end 260 working days after the roadmap's latest start, promise or day of the chart.

**The chart's numbers** (bars.stet)

- Every initiative has a bar, in order of rank. Its people on each day, and any number written on it, match the forecast. Its shadow matches the forecast without the newcomer.
- A lane's size on each day matches the forecast. Its totals, such as "60 of 236 person-days used", are only tested.
- What was done before the chart, what's in the bar and the "person-days left" add up to the effort. Some are left exactly when the work doesn't finish by the chart's last day.
- On each day, a lane's bars have no more people than its size. A bar has people only if those above it have all that they can use, and work that's waiting can use none.

**Promises and blame** (finishes.stet, holdups.stet, impact.stet, report.stet)

- A promise is late exactly when there's work left on its day. The days early or late are those between the promise and the finish. Work that outlasts the forecast is "over" so many days late, counted from the promise to the forecast's end.
- If none of a team's work waits, a newcomer makes none of it end sooner. It can delay that work only if it's in the same team, and ranks above it.
- A promise is broken exactly when it's late, and wouldn't be if the newcomer were dropped. It's "already late, now later" exactly when it would be late anyway, and ends later with the newcomer.
- Every other initiative is under the heading of the report that fits it, if any, and under no other. So work that ends sooner is never blamed on the newcomer.
- With a newcomer, the headline is marked as bad news, which the page shows in red, exactly when the newcomer misses its own promise, breaks another or makes a late one later. The headline's words are only tested.
- The report has a "Waits for" name exactly when something that the work waits for is unfinished on the morning of its start. It's the one that finishes last, or on a tie the highest on the chart.

**Warnings** (remedies.stet, past.stet)

- An offer lists exactly the other promises that would then end late, and later than they do now. The list's order, and that both forecasts end on the same day, are only tested.
- Deleting an initiative is found to change the past exactly when some other work would have different people without it, on a day before today. That Delete then asks, and knows what day it is, is only tested.

**Where the proofs stop**

- They begin at working days. They take as given how a date becomes one, and so on which day a change of size begins, on which a loan begins and ends, and how a span's days are counted.
- They see no further than the forecast. For work that outlasts it, "later" means with more effort left at its end. So if late work gets nobody in the forecast even without the newcomer, a real delay to it isn't blamed on the newcomer.
- They end at numbers and lists. No claim covers what's drawn or worded from those, or that the page passes in the right roadmap and quarter (shown.stet).
- They say that an answer is right, but mostly not that there will be one. A wait for missing work, people lent to a missing team or a chart that's outside the forecast would stop the calculation with an error.

## What's checked at run time

Each offer is tried on the roadmap before it's shown. It's proved that no offer skips that check, and that the check finds every team's promises that the newcomer breaks, or makes later within the forecast. A search that offered nothing, or that moved the promises, would pass that too, so the rest is tested. To stay quick, the search first rules changes out by a faster schedule (screening.stet), which is only tested. A slip there could lose an offer, but couldn't make a wrong one.

## What's only tested

site/src/model.tests follows the rules slowly on a calendar, without the program's functions. It's compared with the program on small generated teams, which have holidays, nobody at all, work with no promise, and work that began before the chart or outlasts the forecast. It's also compared on pairs of such teams, with waits in any direction, and with a third team and loans among them, which may overlap or ask for too many.

These are the things that rest on tests:

- Turning dates into working days and quarters is tested for every date that's allowed.
- Page tests read back all that's drawn or put into words, including the "Unfinished" mark and the headline's words and counts. They compare the outlines and marks with the model, and the words with schedules that were worked out by hand. One follows the worked example above, on ten different days.
- The model checks which days a bar's labels and its overrun cover, and what it's said to be behind or waiting for.
- Tests check a team's person-days, its range of sizes and how many of its people are busy. They also check which loans have a line on the chart, and on how many days each is said to be short.
- The model judges the offers. It checks that an offer changes only what it says, and so no loan, that extra people cost no promise themselves and leave a size of 0 alone, and that an offer is the mildest of its kind, within the limit on cuts. Where there are no waits, it also checks that a harmful newcomer always gets an offer, and that a cut is the mildest. The search tries one change at a time, so it can miss a combination that's cheaper.
- Tests check that turning to another quarter changes no finish date, and no broken promise.
- Page tests cover dragging, the forms, Undo, saving, files, leaving the page, today's date, where a newcomer starts, and two tabs at once. Of all those, it's only proved that a new id isn't in use, and that deleting work takes from a team just that work and the waits for it.
- For rule 6, new waits are checked on every edit, and all of them whenever a roadmap is read. Those checks are compared with a plain one, over generated edits.
- Tests check that older files open, and that no edit, file or other tab leaves a loan to a missing team or to the lender.

The tests share three files. helpers.tests builds teams and roadmaps, cases.tests has the owner's examples, and pages.tests opens and reads the page.

## Stet's parts

The page uses the look, extra/sortable and its dragging, extra/undo, combobox's MultiSelect, dialog, menus, toasts, tooltips, shortcuts, uploads and icons. It leaves out these:

- extra/data_table, since the chart's rows are ordered by dragging, and the report is a few sentences.
- extra/zoomable, since a quarter always fits the width, and a drag has to move a bar.
- extra/panes, since the report moves under the chart in a narrow window, and the page scrolls as a whole.
- combobox for a loan's borrower, which is a plain select of a few teams, as an initiative's team is.
- tabs, since there's one screen.
