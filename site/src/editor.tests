import json
import test_tabs { BrowserTab, css, open_tab }
import ./cases { december_first, old_and_promised }
import ./helpers { Pool, Several, When, called, date, first_quarter, loan, pooled }
import ./model
import ./roadmap { Change, Initiative, Place, Roadmap }
import ./staffing { Resize, Staffing }
import ./workdays { Quarter }
import ./pages { click_each, loans, names, open, open_on, result, sample }

with test_tabs

fn has_open_form(tab: BrowserTab) -> Bool { tab.count(css("dialog.editor")) > 0 }

test "renaming a team doesn't quietly erase a holiday that another tab entered meanwhile" {
  first = open(sample())
  first.click("Edit team Web")
  second = open_tab("/")
  click_each(second, ["Edit team Web", "Add a change of size"])
  second.type("From, change 1", "2027-03-29")
  second.type("People, change 1", "0")
  second.click("Save")
  first.type("Name", "Site")
  first.click("Save")
  expect result(second, "D").starts_with("Unfinished, 9 person-days left")
  first.click("Keep editing")
  expect first.value("Name") == "Site"
  click_each(first, ["Save", "Save anyway"])
  expect second.texts(css(".lane h2")) == ["Core", "Site"]
}

test "a form doesn't quietly delete what has its id in a roadmap that another tab opened" {
  first = open(sample())
  first.click("Edit B")
  second = open_tab("/")
  click_each(second, ["More", "Load the example", "Replace"])
  first.click("Delete")
  expect names(second).contains("Audit log")
  expect first.is_visible("Another tab has changed “Audit log”")
}

fn b() -> Initiative { sample().teams[0].initiatives[1] }

fn put_b(changed: Initiative) -> Change { :put(changed, Place { team: 100, rank: 1 }, false) }

// A change to each thing that the forms for B and for Web hold, and some that are to neither.
fn outside_changes() -> List<Change> {
  [
    put_b(called("Z", b())),
    put_b(Initiative { ..b(), effort: 40 }),
    put_b(Initiative { ..b(), most_people: 1 }),
    :shift(2, :start, 1),
    :shift(2, :promise, 1),
    :move(2, Place { team: 101, rank: 1 }),
    :move(3, Place { team: 100, rank: 0 }),
    :put(b(), Place { team: 100, rank: 1 }, true),
    :put_team(101, "Z", Staffing { size: 1 }, []),
    :put_team(101, "Web", Staffing { size: 2 }, []),
    :put_team(
      101,
      "Web",
      Staffing { size: 1, resizes: [Resize { from: date("02-01"), size: 0 }] },
      [],
    ),
    :put_team(101, "Web", Staffing { size: 1 }, [loan(1, 100, "01-11", "01-22")]),
    :shift(3, :start, 1),
    :keep_newcomer,
    :remove(3),
  ]
}

test "a form asks exactly when it would undo another tab's change, and does nothing till then" {
  set_time_limit(120s)
  tab = open_on(date("01-04"), sample())
  tab.click(each("Edit B", "Edit team Web"))
  theirs = json.encode(sample().after(each(outside_changes())))
  tab.store(:local, "roadmap", theirs)
  tab.click("Save")
  expect tab.stored(:local, "roadmap") == theirs
  if not has_open_form(tab) { return }

  click_each(tab, ["Keep editing", "Delete", "Keep editing"])
  expect tab.stored(:local, "roadmap") == theirs
  click_each(tab, each(["Save", "Save anyway"], ["Delete", "Delete anyway"]))
  expect tab.stored(:local, "roadmap") != theirs and not has_open_form(tab)
}

test "a reload asks before it loses a half-filled form" {
  tab = open(sample())
  click_each(tab, ["Edit team Web", "Add a change of size"])
  tab.type("From, change 1", "2027-03-29")
  tab.reload()
  expect tab.browser_messages() == ["Leave site?"]
}

test "a loan or a wait that goes with another tab's deletion isn't a change to the form" {
  (plan, form, link, deleted) = each(
    (cases.lending(), "Edit team Backend", ".loan", "Web"),
    (cases.screens(), "Edit UI", ".chip", "Backend"),
  )

  tab = open_on(date("01-08"), plan)
  tab.click(form)
  expect tab.count(css(link)) == 1
  click_each(open_tab("/"), ["Edit team {deleted}", "Delete"])
  expect has_open_form(tab) and tab.count(css(link)) == 0
  tab.press("escape")
  expect not tab.is_visible("Discard your changes?") and not has_open_form(tab)
}

test "Escape asks before it loses the removal of a loan" {
  tab = open_on(date("01-08"), cases.lending())
  click_each(tab, ["Edit team Backend", "Remove loan 1"])
  tab.press("escape")
  expect tab.is_visible("Discard your changes?")
  tab.click("Keep editing")
  expect has_open_form(tab) and tab.count(css(".loan")) == 0
  tab.press("escape")
  tab.click("Discard")
  expect not has_open_form(tab) and tab.is_disabled("Undo")
  expect loans(tab, "Backend") == ["Lends 2 to Web, Jan 11 – Jan 22"]
  expect loans(tab, "Web") == ["Borrows 2 from Backend, Jan 11 – Jan 22"]
}

test "a form whose subject another tab deletes is for something new, and asks before it's lost" {
  (form, change, title) = each(
    ("Edit B", Change.remove(2), "New initiative"),
    ("Edit team Web", Change.remove_team(101), "New team"),
  )

  tab = open(sample())
  tab.click(form)
  expect tab.is_visible("Delete")
  tab.store(:local, "roadmap", json.encode(sample().after(change)))
  expect tab.texts(css("dialog.editor h2")) == [title] and not tab.is_visible("Delete")
  tab.press("escape")
  expect tab.is_visible("Discard your changes?")
}

fn warns_of_the_past(tab: BrowserTab) -> Bool {
  tab.is_visible(
    "Other work would be rescheduled on days that have already passed, so its dates may be wrong."
  )
}

test "deleting finished work asks before it hides a late promise" {
  tab = open_on(date("01-08"), old_and_promised(1, december_first))
  expect result(tab, "Old") == "Dec 28, 2026" and result(tab, "P") == "Jan 25, 6 workdays late"
  click_each(tab, ["Edit Old", "Delete"])
  expect warns_of_the_past(tab)
  tab.click("Cancel")
  expect names(tab) == "Old P" and result(tab, "P") == "Jan 25, 6 workdays late"
  expect tab.stored(:local, "roadmap") == json.encode(old_and_promised(1, december_first))
  click_each(tab, ["Delete", "Delete"])
  expect names(tab) == "P" and result(tab, "P") == "Dec 28, 2026, 14 workdays early"
  tab.click("Undo")
  expect names(tab) == "Old P" and tab.is_disabled("Undo")
}

test "Delete asks only if other work's people would change before today" {
  (deleted, size, start, asks) = each(
    ("P", 1, december_first, false),
    ("Old", 2, december_first, false),
    ("Old", 1, date("01-08"), false),
    ("Old", 1, date("01-07"), true),
  )

  tab = open_on(date("01-08"), old_and_promised(size, start))
  click_each(tab, ["Edit {deleted}", "Delete"])
  expect warns_of_the_past(tab) == asks and (names(tab) == "Old P") == asks
}

test "dropping the newcomer or deleting a team doesn't ask about the past" {
  // API, in Backend, held up Web's UI in January.
  tab = open(Roadmap { ..cases.screens(), newcomer: 1 })
  click_each(tab, ["Edit API", "Delete"])
  expect warns_of_the_past(tab)
  click_each(tab, ["Cancel", "Cancel"])
  if each(true, false) {
    tab.click("Drop it")
  } else {
    click_each(tab, ["Edit team Backend", "Delete"])
  }

  expect names(tab) == "UI Docs" and not warns_of_the_past(tab)
}

test "a change that another tab makes during the question about the past is asked about too" {
  tab = open(sample())
  click_each(tab, ["Edit B", "Delete"])
  theirs = json.encode(sample().after(:shift(2, :promise, 1)))
  tab.store(:local, "roadmap", theirs)
  tab.click("Delete")
  expect tab.is_visible("Another tab has changed “B”") and tab.stored(:local, "roadmap") == theirs
  tab.click("Delete anyway")
  expect names(tab) == "A C D"
}

test "Delete asks once about another tab's change, and then about the past" {
  tab = open_on(date("01-08"), old_and_promised(1, december_first))
  tab.click("Edit Old")
  other = open_tab("/")
  other.click("Edit Old")
  other.type("Effort in person-days", "25")
  other.click("Save")
  tab.click("Delete")
  expect tab.is_visible("Another tab has changed “Old”") and not tab.is_visible("Delete “Old”?")
  tab.click("Delete anyway")
  expect tab.is_visible("Delete “Old”?") and names(tab) == "Old P"
  tab.click("Delete")
  expect not tab.is_visible("Another tab has changed “Old”") and not has_open_form(tab)
  expect names(tab) == "P" and result(tab, "P") == "Dec 28, 2026, 14 workdays early"
}

test "on a weekend, Friday has passed, and the past is judged whichever quarter is shown" {
  quarter = Quarter { year: each(2020, 2030), number: 1 }
  tab = open_on(date(each("01-09", "01-10")), Roadmap {
    ..old_and_promised(1, date("01-08")),
    quarter,
  })

  click_each(tab, ["Edit Old", "Delete"])
  expect warns_of_the_past(tab)
}

test "no deletion rewrites the past unasked, whatever the waits, the loans and the day" (
  pool: Pool,
  pick: Several,
  today: When,
) {
  set_time_limit(5m)
  plan = first_quarter(pooled(pool))
  deleted = plan.initiatives().get(pick % max(plan.initiatives().size, 1)) else return
  tab = open_on(today.date(), plan)
  click_each(tab, ["Edit {deleted.name}", "Delete"])
  expect warns_of_the_past(tab) == model.shaped_the_past(plan.teams, deleted.id, today.date())
  if warns_of_the_past(tab) {
    expect tab.stored(:local, "roadmap") == json.encode(plan)
    tab.click("Delete")
  }

  expect tab.stored(:local, "roadmap") == json.encode(plan.after(:remove(deleted.id)))
}
