import test_tabs { css, open_tab }
import ./pages { drawn, headline, names, open, result, sample }

with test_tabs

test "a day off pauses the whole team" {
  tab = open(sample())
  tab.click("Edit team Core")
  for number, (from, size) in [("2027-01-06", "3"), ("2027-01-04", "9"), ("2027-01-05", "0")] {
    tab.click("Add a change of size")
    tab.type("From, change {number + 1}", from)
    tab.type("People, change {number + 1}", size)
  }

  tab.click("Remove change 2")
  tab.click("Save")
  expect drawn(tab, "B") == [2, 0, 0, 0, 2, 2, 2, 2]
  tab.click("Edit team Core")
  expect tab.value("From, change 1") == "2027-01-05"
}

test "a change of size needs its date" {
  tab = open(sample())
  tab.click("Edit team Web")
  tab.click("Add a change of size")
  tab.click("Save")
  expect tab.is_visible("Enter a date for each change, in the years 2000 to 2099.")
}

test "a team of nobody finishes nothing" {
  tab = open(sample())
  tab.click("Edit team Web")
  tab.type("People to begin with", "0")
  tab.click("Save")
  expect result(tab, "D") == "Unfinished, 11 person-days left, Ends after Mar 29, 2028"
}

test "a team can be added, or deleted with its work" {
  tab = open(sample())
  tab.click("Add a team")
  tab.type("Name", "Data")
  tab.click("Save")
  tab.click("Edit team Core")
  tab.click("Delete")
  expect tab.is_visible("Deleted the team and its initiatives. You can undo that.")
  expect tab.texts(css(".lane h2")) == ["Web", "Data"]
  expect names(tab) == "D" and headline(tab) == "No dates are promised yet"
  tab.click("Undo")
  expect names(tab) == "A B C D"
}

test "saving a form for a deleted team doesn't overwrite one that another tab added since" {
  first = open(sample())
  first.click("Add a team")
  first.type("Name", "Data")
  first.click("Save")
  first.click("Edit team Data")
  second = open_tab("/")
  second.click("Edit team Data")
  second.click("Delete")
  second.click("Add a team")
  second.type("Name", "Design")
  second.click("Save")
  first.click("Save")
  expect first.texts(css(".lane h2")) == ["Core", "Web", "Design", "Data"]
}

test "the form says how busy the team would be on each day" {
  tab = open(sample())
  tab.press_in("Edit team Core", "enter")
  tab.type("People to begin with", "4")
  tab.press_in("Its people in Q1 2027", "enter")
  days = tab.texts(css("details li"))
  expect days.size == 64
  expect days[..2] == ["Jan 1: 0 of 4 people busy", "Jan 4: 4 of 4 people busy"]
}
