import json
import test_tabs { BrowserTab, css, open_tab, role, wait }
import time { Date }
import ./cases { last_quarter }
import ./helpers { date, work }
import ./model
import ./pages { click_each, drawn, headline, make, names, open, open_on, part, result, sample }
import ./roadmap { Roadmap }
import ./workdays { PlanDate, Quarter }

with test_tabs

fn begin_squeezing(tab: BrowserTab) {
  tab.click("Squeeze one in")
  tab.type("Name", " Rush ")
  tab.type("Effort in person-days", "9")
  tab.type("Most people at once", "3")
  tab.type("Start", "2027-01-04")
}

test "the chart shows a newcomer's cost while it's typed, and keeps it once saved" {
  tab = open(sample())
  tab.click("Drop it")
  begin_squeezing(tab)
  expect headline(tab) == "Rush breaks 2 promises"
  expect drawn(tab, "B") == [0, 0, 0, 2, 2, 2, 2, 2]
  tab.click("Save")
  tab.reload()
  expect names(tab) == "Rush B C D"
  expect tab.texts(css("[data-trouble=broken] .badge")) == ["3 workdays late", "1 workday late"]
}

test "a second newcomer isn't blamed for what the first one broke" {
  tab = open(sample())
  begin_squeezing(tab)
  expect tab.has_text(css("p.hint"), "A will count as part of the plan.")
  tab.click("Save")
  expect tab.texts(css("[data-trouble=broken] b")) == ["C"]
  expect tab.texts(css("[data-trouble=worsened] b")) == ["B"]
}

test "Escape asks before it loses a half-filled form" {
  tab = open(sample())
  begin_squeezing(tab)
  tab.press("escape")
  tab.click("Keep editing")
  expect tab.value("Effort in person-days") == "9"
  tab.press("escape")
  tab.click("Discard")
  expect names(tab) == "A B C D" and tab.is_disabled("Undo")
  tab.click("Squeeze one in")
  expect tab.value("Name") == ""
  tab.press("escape")
  expect tab.count(role(:dialog)) == 0
}

test "a form with a mistake stays open, and says what's wrong" {
  tab = open(sample())
  tab.click("Edit B")
  tab.type("Effort in person-days", "")
  tab.click("Save")
  expect tab.is_visible("Enter the effort, from 1 to 99,999 person-days.")
  tab.type("Effort in person-days", "4")
  tab.type("Start", "0027-01-04")
  tab.click("Save")
  expect tab.is_visible("Enter a start date, in the years 2000 to 2099.")
  tab.click("Cancel")
  expect result(tab, "B") == "Jan 12, 2 workdays late" and tab.is_disabled("Undo")
}

test "an initiative can change its team and rank, and lose its promise" {
  tab = open(sample())
  tab.click("Edit C")
  tab.type("Team", "Web")
  expect names(tab) == "A B D C" and tab.value("Rank") == "1"
  tab.type("Rank", "1, at the top")
  tab.type("Promised (optional)", "")
  tab.click("Save")
  expect names(tab) == "A B C D" and result(tab, "C") == "Jan 13"
}

test "ordinary work goes to the bottom of its team, and can be deleted" {
  tab = open(sample())
  tab.click("Add an initiative to Core")
  tab.type("Name", "E")
  tab.press("enter")
  expect names(tab) == "A B C E D" and headline(tab) == "A breaks 1 promise"
  tab.click("Edit E")
  tab.click("Delete")
  expect names(tab) == "A B C D"
}

test "two tabs that add at the same time both keep their work" {
  first = open(sample())
  second = open_tab("/")
  begin_squeezing(first)
  second.click("Add an initiative to Web")
  second.type("Name", "E")
  second.click("Save")
  first.click("Save")
  expect names(first) == "Rush A B C D E" and names(second) == names(first)
}

test "a newcomer starts today, unless a later quarter is shown" {
  tab = open(sample())
  tab.click("Squeeze one in")
  expect tab.value("Start") == "2027-03-01"
  tab.click("Cancel")
  tab.click("Next quarter")
  tab.click("Squeeze one in")
  expect shown_quarter(tab) == "Q2 2027" and tab.value("Start") == "2027-04-01"
}

fn shown_quarter(tab: BrowserTab) -> Text { tab.texts(css(".quarters b")).join("") }

test "in a new quarter, a newcomer starts today, and breaks no promise that was kept" {
  tab = open_on(date("01-08"), last_quarter())
  tab.click("Squeeze one in")
  expect shown_quarter(tab) == "Q1 2027" and tab.value("Start") == "2027-01-08"
  tab.type("Name", "N")
  tab.type("Effort in person-days", "50")
  tab.click("Save")
  expect result(tab, "N") == "Mar 18" and headline(tab) == "N fits, and breaks no promises"
}

test "canceling a newcomer stays in its quarter, and saves nothing" {
  tab = open_on(date("01-08"), last_quarter())
  expect shown_quarter(tab) == "Q4 2026"
  click_each(tab, ["Squeeze one in", "Cancel"])
  expect shown_quarter(tab) == "Q1 2027" and tab.is_disabled("Undo")
  tab.reload()
  expect shown_quarter(tab) == "Q1 2027" and tab.is_disabled("Undo")
  expect tab.stored(:local, "roadmap") == json.encode(last_quarter())
}

test "on a Saturday, a newcomer starts on Monday" {
  tab = open_on(date("01-09"), last_quarter())
  tab.click("Squeeze one in")
  expect shown_quarter(tab) == "Q1 2027" and tab.value("Start") == "2027-01-11"
}

test "a newcomer gets the first working day that's neither past nor before the chart, in view" {
  set_time_limit(120s)

  // In 2028, one quarter ends on a Friday, one on a Saturday and the year on a Sunday.
  (month, day) = each((3, 31), (4, 1), (5, 17), (9, 29), (9, 30), (10, 1), (10, 2), (12, 30))
  today: PlanDate = Date { year: 2028, month, day }
  quarter = Quarter.around(today).plus(each(-9, -1, 0, 1, 2)) else panic("not a quarter")
  tab = open_on(today, Roadmap { ..last_quarter(), quarter })
  tab.click("Squeeze one in")
  opening = Date { year: quarter.year, month: quarter.number * 3 - 2, day: 1 }
  start = model.first_weekday(if opening > today { opening } else { today })
  expect tab.value("Start") == "{start}"
  expect shown_quarter(tab) == "Q{start.month.ceil_div(3)} {start.year}"
  tab.click("Cancel")
  expect tab.is_disabled("Undo")
}

test "other work still starts with the quarter that's shown, even if that has passed" {
  tab = open_on(date("01-08"), last_quarter())
  tab.click("Add an initiative to Core")
  expect shown_quarter(tab) == "Q4 2026" and tab.value("Start") == "2026-10-01"
}

test "the form tells a bar's story in words" {
  tab = open(sample())
  tab.click("Edit B")
  tab.click("Its people in Q1 2027")
  expect tab.texts(css("details li"))
    == ["Jan 4 – Jan 5: 2 people", "Jan 6 – Jan 7: paused, behind A", "Jan 8 – Jan 12: 2 people"]
}

test "saving a form for deleted work doesn't overwrite what another tab added since" {
  first = open(sample())
  second = open_tab("/")
  first.click("Edit B")
  make(second, :delete_work)
  second.click("Add an initiative to Web")
  second.type("Name", "E")
  second.click("Save")
  first.click("Save")
  expect names(first) == "A B C D E" and names(second) == names(first)
}

test "a newcomer starts today in a page that has been open for days" {
  set_time_limit(120s)
  tab = open(sample())
  wait(72h)
  tab.click("Squeeze one in")
  expect tab.value("Start") == "2027-03-04"
}

test "trying another team and coming back leaves the rank alone" {
  tab = open(sample())
  tab.click("Edit C")
  tab.type("Team", "Web")
  tab.type("Team", "Core")
  tab.click("Save")
  expect names(tab) == "A B C D" and tab.is_disabled("Undo")
}

test "the form and the chart show the rank that was chosen, or the lowest that the team has" {
  tab = open(sample())
  tab.click("Edit C")
  (rank, option) = each((0, "1, at the top"), (1, "2, below A"), (2, "3, below B"))
  tab.type("Rank", option)
  for team in [each("Web", "Core"), each("Web", "Core")] { tab.type("Team", team) }
  if each(false, true) {
    tab.store(:local, "roadmap", json.encode(sample().after(:remove(1)).after(:remove(4))))
  }

  expected = min(rank, tab.count(css(".lane:has([data-name=C]) .work")) - 1)
  expect tab.value("Rank") == "{expected}" and tab.texts(part("C", ".rank")) == ["{expected + 1}"]
}
