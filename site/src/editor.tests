import test_tabs { css, open_tab }
import ./pages { click_each, names, open, result, sample }

with test_tabs

test "renaming a team doesn't quietly erase a holiday that another tab entered meanwhile" {
  first = open(sample())
  first.click("Edit team Web")
  second = open_tab("/")
  click_each(second, ["Edit team Web", "Add a change of size"])
  second.type("From, change 1", "2027-03-29")
  second.type("People, change 1", "0")
  second.click("Save")
  first.type("Name", "Site")
  first.click("Save")
  expect result(second, "D").starts_with("Unfinished, 9 person-days left")
  first.click("Keep editing")
  expect first.value("Name") == "Site"
  click_each(first, ["Save", "Save anyway"])
  expect second.texts(css(".lane h2")) == ["Core", "Site"]
}

test "a form doesn't quietly delete what has its id in a roadmap that another tab opened" {
  first = open(sample())
  first.click("Edit B")
  second = open_tab("/")
  click_each(second, ["More", "Load the example", "Replace"])
  first.click("Delete")
  expect names(second).contains("Audit log")
  expect first.is_visible("Another tab has changed “Audit log”")
}
