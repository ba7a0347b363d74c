# Roadmap That Fits

A quarterly roadmap where a bar's length comes from its effort and its team's capacity. Squeeze in one more initiative, and the page shows which promised dates it breaks, by how many working days, and what would spare them.

It's a web page with no server, written in Stet. Stet's pages are experimental, and this one has been tried only in Chromium.

    stet run --watch    # serves the page
    stet test           # needs Node 22.15 or later, and Chromium
    stet prove
    stet release        # writes the site to site/dist

## Using it

- **Squeeze one in** adds the *newcomer*. The chart follows as you type, and pale shadows show where the other bars were without it. Then keep it, drop it, or click one of the ways to spare the other promises.
- **Drag a bar** to move its start, or a diamond to move its promise. The arrow keys move either by a day, or with Shift by a week. Escape abandons a drag. On a touch screen, rest a finger on it first.
- **Drag a row's handle** to rank it, or to give it to another team. Space and the arrows do that too.
- **Click an initiative's name** to edit it, and **a team's size** to enter hires, leavers and holidays.
- A bar is as thick as the people on it. Point at a thin or dotted part to see what took them.

The roadmap is saved in the browser, and can be downloaded, opened and printed. Undo lasts until you leave the page, or another tab saves.

## The rules

1. Every initiative receives exactly its estimated effort.
2. No team gives more people than it has on any day.
3. Lower-ranked work gets people only when higher-ranked work can't use them.
4. Work that runs off the chart is shown as unfinished.

The brief left these open, and this is what the page does:

- People are whole, and work from Monday to Friday. A start on a weekend means the Monday after, and a promise on one means the Friday before. Finishing on the promised day keeps the promise.
- An initiative belongs to one team, and ranks within it. Its start is the earliest day that it may get people.
- The quarter is only a window. Work carries over from one to the next, and today's date doesn't affect the schedule.
- A team is scheduled for 260 working days past its latest start or promise, or past the chart's end if that's later. Work that's still going then is reported as "over" so many days late.
- There's one newcomer at a time. A promise that was late without it is listed apart from those that it breaks.
- Dates are from 2000 to 2099, a team has up to 999 people, and an effort is up to 99,999 person-days. Dates that are decades apart make a large team slow to edit.

## What's proved

These hold for any team and any initiatives. The claims are in site/src.

- The person-days that an initiative gets, plus those reported as left, are exactly its effort. It has a finish date exactly when none are left (sharing.stet, forecast.stet).
- A team never gives more than its size on that day, which is the size that was set most recently (sharing.stet, forecast.stet, staffing.stet).
- Nothing gets people before its start, over its limit, or after it's done. If it gets fewer than it could use, nobody is idle and nothing ranked lower has anyone (sharing.stet).
- A bar has effort left exactly when its work doesn't finish by the chart's last day (bars.stet).
- A promise counts as broken by the newcomer exactly when there's work left on the promised day, and there would have been none with just the newcomer taken out. If the work finishes, its days late are those from the promise to the finish (impact.stet, forecast.stet).

## What's only tested

- Turning dates into working days, which the proofs take as given. It's tested for every date that's allowed.
- All that's drawn or put into words, including the "Unfinished" mark and the report's lists and counts. Page tests read those back, and compare them with a schedule that was worked out by hand.
- Dragging, the forms, undo, saving and files.
- That a newcomer never speeds anything up, or affects work ranked above it.
- The ways to spare the other promises. Each is checked against the schedule before it's offered. The search tries one change at a time, so it can miss a combination that's cheaper.

## Stet's parts

The page uses the look, extra/sortable and its dragging, extra/undo, dialog, menus, toasts, tooltips, shortcuts, uploads and icons. It leaves out these:

- extra/data_table, since the chart's rows are ordered by dragging, and the report is a few sentences.
- extra/zoomable, since a quarter always fits the width, and a drag has to move a bar.
- extra/panes, since the report moves under the chart in a narrow window, and the page scrolls as a whole.
- tabs and combobox, since there's one screen, and its choices are short.
