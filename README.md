# Roadmap That Fits

A quarterly roadmap where a bar's length comes from its effort and its team's capacity. Squeeze in one more initiative, and the page shows which promised dates it breaks, by how many working days, and what would spare them.

It's a web page with no server, written in Stet. Stet's pages are experimental, and this one has been tried only in Chromium.

    stet run --watch    # serves the page
    stet test           # needs Node 22.15 or later, and Chromium
    stet prove
    stet release        # writes the site to site/dist

## Open questions

1. **Should the page look further ahead for work that's over a year late?** If work outlasts the forecast both with the newcomer and without, it counts as later only if it has more effort left when the forecast ends. So work that has had nobody by then is "Late in any case", though the newcomer may yet delay it, and work with a little more left is "now later", though it might end on the same day. The headline and the ways to spare promises go by that too. Say that one person has 330 days' work, and then 5 that are promised for March 31. A newcomer of 10 days at the top "fits, and breaks no promises" in Q1, but "makes 1 late promise later" in Q2, whose forecast looks further. Which promises are *broken* doesn't depend on this. The alternative is a forecast with no end, which would step from one change to the next and need its proofs redone. That would also speed up dates that are decades apart.
2. **What should extra people have to achieve for a promise that's already late?** The offer adds enough that the promise is kept, or that the newcomer costs it nothing *in the larger team*. So for a team of 2, with 100 person-days due in two weeks and a newcomer of 4, it asks for 5 more people. Just 1 would leave that promise better off than before anyone asked, but the headline would then still blame the newcomer.
3. **Should a drag be able to move a start further from the quarter that's shown?** It can't, so that a bar stays under the pointer. Work that began last quarter can be dragged later, but not back again. That takes Undo, its form, or turning to its quarter.

## Using it

- **Squeeze one in** adds the *newcomer*. The chart follows as you type, and pale shadows show where the other bars were without it. Then keep it, drop it, or click one of the ways to spare the other promises.
- **Drag a bar** to move its start, or a diamond to move its promise. The arrow keys move either by a day, or with Shift by a week. Escape abandons a drag. On a touch screen, rest a finger on it first.
- **Drag a row's handle** to rank it, or to give it to another team. Space and the arrows do that too.
- **Click an initiative's name** to edit it, and **a team's size** to enter hires, leavers and holidays.
- A bar is as thick as the people on it. Point at a thin or dotted part to see what took them, or at a team's strip to see how many are busy. Each one's form says the same in words.

The roadmap is saved in the browser, and can be downloaded, opened and printed. Undo lasts until you leave the page, or another tab changes the roadmap. Leaving asks first if a form is half filled, or the browser couldn't save.

## The rules

1. Every initiative receives exactly its estimated effort.
2. No team gives more people than it has on any day.
3. Lower-ranked work gets people only when higher-ranked work can't use them.
4. Work that runs off the chart is shown as unfinished.

The brief left these open, and this is what the page does:

- People are whole, and work from Monday to Friday. A start on a weekend means the Monday after, and a promise on one means the Friday before. Finishing on the promised day keeps the promise.
- An initiative belongs to one team, and ranks within it. Its start is the earliest day that it may get people.
- The quarter is only a window. Work carries over from one to the next, and today's date doesn't affect the schedule. Each tab turns its own. Until it has turned or edited, it shows the quarter in which the roadmap was last changed.
- A team is scheduled for 260 working days past its latest start or promise, or past the chart's end if that's later. Work that's still going then is reported as "over" so many days late.
- There's one newcomer at a time. A promise that was late without it is listed apart from those that it breaks.
- A way to spare the other promises starts the newcomer at most 130 working days later, or adds at most 20 people.
- A tab that has missed another's save, as a frozen one can, refuses its next change, says so, and catches up.
- A browser that's killed can lose its last minute of saves. If what's saved can't be read, the page shows the example, and the next change sets the old text aside in the browser's storage, as "roadmap.unread".
- If another tab deletes what an open form is editing, saving that form adds it as something new. If it changes it, the form asks before it saves or deletes.
- Dates are from 2000 to 2099, a team has up to 999 people, and an effort is up to 99,999 person-days. Dates that are decades apart make a large team slow to edit.

## What's proved

These hold for any team and any initiatives. The claims are in site/src.

**The schedule** (sharing.stet, forecast.stet, staffing.stet)

- At the end of any day of the forecast, the person-days that an initiative has had, plus those left, are exactly its effort. It has a finish date exactly when it gets them all, and that's the last day on which it has anyone.
- A team never gives more than its size on that day, which is the size that was set most recently.
- Nothing gets people before its start, over its limit, or after it's done. If it gets fewer than it could use, nobody is idle and nothing ranked lower has anyone.
- A forecast covers the chart and every start, and ends 260 working days after the latest start, promise or day of the chart.

**The chart's numbers** (bars.stet)

- Every initiative has a bar, in order of rank. Its people, and the numbers written on it, are the schedule's for those days. Its shadow is the schedule's without the newcomer. A lane's sizes are the team's.
- What was done before the chart, what's in the bar and the "person-days left" add up to the effort. Some are left exactly when the work doesn't finish by the chart's last day.
- A lane keeps rules 2 and 3 by its own numbers, on each day of the chart.

**Promises and blame** (forecast.stet, impact.stet, crowding.stet, report.stet)

- A promise is late exactly when there's work left on its day. The days early or late are those between the promise and the finish. The days that it's "over" are those from the promise to the forecast's end, when some effort is still left.
- A newcomer never brings a finish forward, or moves that of work ranked above it.
- A promise is broken exactly when it's late, and wouldn't be with just the newcomer taken out. It's "already late, now later" exactly when it would be late anyway, and ends later with the newcomer. Beyond the forecast, "later" means with more effort left.
- Every other initiative is under the heading of the report that fits it, if any, and under no other. With a newcomer, the headline is bad news exactly when it misses its own promise, breaks another or makes a late one later.

**Where the proofs stop**

- They begin at working days. They take as given how a date becomes one, and so on which day a change of size begins, and how a span's days are counted.
- They end at numbers and lists. No claim covers what's drawn or worded from those, or that the page passes in the right roadmap and quarter (shown.stet).
- Most are about calls that return. Some indexes and ranges are checked at run time, such as that a lane's days are within its forecast.

## What's checked at run time

Each way to spare the other promises is tried on the roadmap before it's offered. It's proved that no offer skips that check, and that the check finds every promise that's broken, or made later within the forecast. A search that offered nothing, or that moved the promises, would pass that too, so the rest is tested.

## What's only tested

site/src/model.tests follows the rules slowly on a calendar, without the program's functions. It's compared with the program on small generated teams, which have holidays, nobody at all, work with no promise, and work that began before the chart or outlasts the forecast.

- Turning dates into working days and quarters. That's tested for every date that's allowed.
- All that's drawn or put into words, including the "Unfinished" mark and the headline's words and counts. Page tests read those back. They compare the outlines and marks with the model, and the words with schedules that were worked out by hand.
- Which days a bar's labels and its overrun cover, and what it's said to be behind. The model checks those.
- That a harmful newcomer gets an offer, that an offer changes only what it says, and that it's the mildest of its kind. The model judges those. The search tries one change at a time, so it can miss a combination that's cheaper.
- That turning to another quarter changes no finish date, and no broken promise.
- Dragging, the forms, undo, saving, files, leaving the page, today's date and two tabs at once. Of all those, it's only proved that a new id isn't in use.

## Stet's parts

The page uses the look, extra/sortable and its dragging, extra/undo, dialog, menus, toasts, tooltips, shortcuts, uploads and icons. It leaves out these:

- extra/data_table, since the chart's rows are ordered by dragging, and the report is a few sentences.
- extra/zoomable, since a quarter always fits the width, and a drag has to move a bar.
- extra/panes, since the report moves under the chart in a narrow window, and the page scrolls as a whole.
- tabs and combobox, since there's one screen, and its choices are short.
