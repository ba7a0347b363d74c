import json
import test_tabs { BrowserTab, css, open_tab }
import ./cases
import ./helpers { core, data_team, first_quarter, loan }
import ./pages { click_each, drawn, headline, loans, names, open, result, sample, used }
import ./roadmap { Roadmap, Team }

with test_tabs

test "a day off pauses the whole team" {
  tab = open(sample())
  tab.click("Edit team Core")
  for number, (from, size) in [("2027-01-06", "3"), ("2027-01-04", "9"), ("2027-01-05", "0")] {
    tab.click("Add a change of size")
    tab.type("From, change {number + 1}", from)
    tab.type("People, change {number + 1}", size)
  }

  tab.click("Remove change 2")
  tab.click("Save")
  expect drawn(tab, "B") == [2, 0, 0, 0, 2, 2, 2, 2]
  tab.click("Edit team Core")
  expect tab.value("From, change 1") == "2027-01-05"
}

test "a change of size needs its date" {
  tab = open(sample())
  tab.click("Edit team Web")
  tab.click("Add a change of size")
  tab.click("Save")
  expect tab.is_visible("Enter a date for each change, in the years 2000 to 2099.")
}

test "a team of nobody finishes nothing" {
  tab = open(sample())
  tab.click("Edit team Web")
  tab.type("People to begin with", "0")
  tab.click("Save")
  expect result(tab, "D") == "Unfinished, 11 person-days left, Ends after Mar 29, 2028"
}

test "a team can be added, or deleted with its work" {
  tab = open(sample())
  tab.click("Add a team")
  tab.type("Name", "Data")
  tab.click("Save")
  tab.click("Edit team Core")
  tab.click("Delete")
  expect tab.is_visible("Deleted the team and its initiatives. You can undo that.")
  expect tab.texts(css(".lane h2")) == ["Web", "Data"]
  expect names(tab) == "D" and headline(tab) == "No dates are promised yet"
  tab.click("Undo")
  expect names(tab) == "A B C D"
}

test "saving a form for a deleted team doesn't overwrite one that another tab added since" {
  first = open(sample())
  first.click("Add a team")
  first.type("Name", "Data")
  first.click("Save")
  first.click("Edit team Data")
  second = open_tab("/")
  second.click("Edit team Data")
  second.click("Delete")
  second.click("Add a team")
  second.type("Name", "Design")
  second.click("Save")
  first.click("Save")
  expect first.texts(css(".lane h2")) == ["Core", "Web", "Design", "Data"]
}

test "the form says how busy the team would be on each day" {
  tab = open(sample())
  tab.press_in("Edit team Core", "enter")
  tab.type("People to begin with", "4")
  tab.press_in("Its people in Q1 2027", "enter")
  days = tab.texts(css("details li"))
  expect days.size == 64
  expect days[..2] == ["Jan 1: 0 of 4 people busy", "Jan 4: 4 of 4 people busy"]
}

fn set_dates(tab: BrowserTab, number: Int, first: Str, last: Str) {
  tab.type("First day, loan {number}", "2027-{first}")
  tab.type("Last day, loan {number}", "2027-{last}")
}

fn ends(tab: BrowserTab) -> List<Text> { tab.texts(css(".work .result b")) }

test "the chart follows a loan as it's typed, and as it's removed" {
  var plan = cases.lending()
  plan.teams[0].loans.clear()
  tab = open(plan)
  click_each(tab, ["Edit team Backend", "Lend people"])
  expect ends(tab) == ["Jan 22", "Feb 12"]
  tab.type("People, loan 1", "2")
  set_dates(tab, 1, "01-11", "01-22")
  expect ends(tab) == ["Jan 29", "Jan 29"] and headline(tab) == "Every promise holds"
  expect loans(tab, "Web") == ["Borrows 2 from Backend, Jan 11 – Jan 22"]
  expect tab.stored(:local, "roadmap") == json.encode(plan)
  tab.click("Save")
  expect tab.stored(:local, "roadmap") == json.encode(cases.lending())
  click_each(tab, ["Edit team Backend", "Remove loan 1"])
  expect ends(tab) == ["Jan 22", "Feb 12"]
  tab.click("Save")
  expect tab.stored(:local, "roadmap") == json.encode(plan)
}

test "a loan may begin and end on a weekend, or last one day" {
  tab = open(cases.lending())
  tab.click("Edit team Backend")
  set_dates(tab, 1, "01-09", "01-24")
  expect ends(tab) == ["Jan 29", "Jan 29"] and used(tab) == ["60 of 236", "60 of 148"]
  expect loans(tab, "Backend") == ["Lends 2 to Web, Jan 9 – Jan 24"]
  set_dates(tab, 1, "01-11", "01-11")
  expect ends(tab) == ["Jan 25", "Feb 11"]
}

test "a change of size counts the people who are lent" {
  tab = open(cases.lending())
  click_each(tab, ["Edit team Backend", "Add a change of size"])
  tab.type("From, change 1", "2027-01-18")
  tab.type("People, change 1", "5")
  tab.click("Save")
  expect tab.count(css("[data-name=API] [data-tip^='Jan 18 – Jan 22: 3 people']")) == 1
  expect ends(tab) == ["Jan 28", "Jan 29"] and used(tab)[0] == "60 of 289"
}

test "two teams can lend to each other" {
  tab = open(cases.lending())
  click_each(tab, ["Edit team Web", "Lend people"])
  set_dates(tab, 1, "01-25", "01-29")
  tab.click("Save")
  expect tab.count(css("[data-name=UI] [data-tip^='Jan 25 – Jan 29: 1 person']")) == 1
  expect result(tab, "UI") == "Feb 3, 3 workdays late" and ends(tab)[0] == "Jan 29"
  expect used(tab) == ["60 of 241", "60 of 143"]
  expect loans(tab, "Web")
    == ["Borrows 2 from Backend, Jan 11 – Jan 22", "Lends 1 to Backend, Jan 25 – Jan 29"]
}

test "a loan survives renaming, goes with either team, and comes back with Undo" {
  tab = open(cases.lending())
  tab.click("Edit team Web")
  tab.type("Name", "Apps")
  tab.click("Save")
  expect loans(tab, "Backend") == ["Lends 2 to Apps, Jan 11 – Jan 22"]
  (deleted, end) = each(("Apps", "Jan 22"), ("Backend", "Feb 12"))
  click_each(tab, ["Edit team {deleted}", "Delete"])
  expect tab.count(css(".loans")) == 0 and ends(tab) == [end]
  tab.click("Undo")
  tab.reload()
  expect loans(tab, "Backend") == ["Lends 2 to Apps, Jan 11 – Jan 22"]
  expect ends(tab) == ["Jan 29", "Jan 29"]
}

test "a team can't lend to itself, or for dates that are backwards" {
  tab = open(cases.lending())
  tab.click("Edit team Backend")
  expect tab.texts(css(".loan option")) == ["Web"]
  set_dates(tab, 1, "01-22", "01-11")
  tab.click("Save")
  expect tab.is_visible("The last day of loan 1 is before its first.")
  expect tab.stored(:local, "roadmap") == json.encode(cases.lending())
}

test "a team that's alone has nobody to lend to, but a new one can lend to it" {
  tab = open(first_quarter([core(1, [])]))
  tab.click("Edit team Core")
  expect tab.is_disabled("Lend people")
    and tab.is_visible("To lend people, first add another team.")
  click_each(tab, ["Cancel", "Add a team", "Lend people"])
  set_dates(tab, 1, "01-11", "01-12")
  tab.click("Save")
  expect loans(tab, "Core") == ["Borrows 1 from New team, Jan 11 – Jan 12"]
}

// Backend lends to Data, and then to Web. Data's id is the next to be used if it's freed.
fn two_loans() -> Roadmap {
  var plan = cases.lending()
  plan.teams.push(Team { ..data_team(1, []), id: 3 })
  plan.teams[0].loans.insert(0, loan(1, 3, "02-01", "02-05"))
  plan
}

test "each of several loans is edited or removed by itself" {
  tab = open(two_loans())
  click_each(tab, ["Edit team Backend", "Remove loan 1", "Lend people"])
  set_dates(tab, 2, "03-01", "03-02")
  tab.type("To, loan 1", "Data")
  tab.click("Save")
  expect loans(tab, "Backend")
    == ["Lends 2 to Data, Jan 11 – Jan 22", "Lends 1 to Web, Mar 1 – Mar 2"]
}

test "a form gives up a loan to a team that another tab deletes, though its id is used again" {
  (first, second) = (open(two_loans()), open_tab("/"))
  first.click("Edit team Backend")
  click_each(second, ["Edit team Data", "Delete", "Add a team", "Save"])
  expect first.count(css(".loan")) == 1
  first.type("Name", "Z")
  first.click("Save")
  expect loans(second, "Z") == ["Lends 2 to Web, Jan 11 – Jan 22"]
}

test "a tab that missed the borrower's deletion leaves no loan to it" {
  theirs = json.encode(two_loans().after(:remove_team(3)))
  tab = open(two_loans())
  tab.click("Edit team Backend")
  tab.type("People, loan 1", "2")
  tab.store(:local, "roadmap", theirs, is_heard: false)
  click_each(tab, ["Save", "Save"])
  expect tab.stored(:local, "roadmap") == theirs
}
