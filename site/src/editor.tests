import json
import test_tabs { css, open_tab }
import ./helpers { date, loan }
import ./roadmap { Change, Initiative, Place }
import ./staffing { Resize, Staffing }
import ./pages { click_each, names, open, result, sample }

with test_tabs

test "renaming a team doesn't quietly erase a holiday that another tab entered meanwhile" {
  first = open(sample())
  first.click("Edit team Web")
  second = open_tab("/")
  click_each(second, ["Edit team Web", "Add a change of size"])
  second.type("From, change 1", "2027-03-29")
  second.type("People, change 1", "0")
  second.click("Save")
  first.type("Name", "Site")
  first.click("Save")
  expect result(second, "D").starts_with("Unfinished, 9 person-days left")
  first.click("Keep editing")
  expect first.value("Name") == "Site"
  click_each(first, ["Save", "Save anyway"])
  expect second.texts(css(".lane h2")) == ["Core", "Site"]
}

test "a form doesn't quietly delete what has its id in a roadmap that another tab opened" {
  first = open(sample())
  first.click("Edit B")
  second = open_tab("/")
  click_each(second, ["More", "Load the example", "Replace"])
  first.click("Delete")
  expect names(second).contains("Audit log")
  expect first.is_visible("Another tab has changed “Audit log”")
}

fn b() -> Initiative { sample().teams[0].initiatives[1] }

fn put_b(changed: Initiative) -> Change { :put(changed, Place { team: 100, rank: 1 }, false) }

// A change to each thing that the forms for B and for Web hold, and some that are to neither.
fn outside_changes() -> List<Change> {
  [
    put_b(Initiative { ..b(), name: "Z" }),
    put_b(Initiative { ..b(), effort: 40 }),
    put_b(Initiative { ..b(), most_people: 1 }),
    :shift(2, :start, 1),
    :shift(2, :promise, 1),
    :move(2, Place { team: 101, rank: 1 }),
    :move(3, Place { team: 100, rank: 0 }),
    :put(b(), Place { team: 100, rank: 1 }, true),
    :put_team(101, "Z", Staffing { size: 1 }, []),
    :put_team(101, "Web", Staffing { size: 2 }, []),
    :put_team(
      101,
      "Web",
      Staffing { size: 1, resizes: [Resize { from: date("02-01"), size: 0 }] },
      [],
    ),
    :put_team(101, "Web", Staffing { size: 1 }, [loan(1, 100, "01-11", "01-22")]),
    :shift(3, :start, 1),
    :keep_newcomer,
    :remove(3),
  ]
}

test "a form asks exactly when it would undo another tab's change, and does nothing till then" {
  set_time_limit(120s)
  tab = open(sample())
  tab.click(each("Edit B", "Edit team Web"))
  theirs = json.encode(sample().after(each(outside_changes())))
  tab.store(:local, "roadmap", theirs)
  tab.click("Save")
  expect tab.stored(:local, "roadmap") == theirs
  if tab.count(css("dialog.editor")) == 0 { return }

  click_each(tab, ["Keep editing", "Delete", "Keep editing"])
  expect tab.stored(:local, "roadmap") == theirs
  click_each(tab, each(["Save", "Save anyway"], ["Delete", "Delete anyway"]))
  expect tab.stored(:local, "roadmap") != theirs and tab.count(css("dialog.editor")) == 0
}

test "a reload asks before it loses a half-filled form" {
  tab = open(sample())
  click_each(tab, ["Edit team Web", "Add a change of size"])
  tab.type("From, change 1", "2027-03-29")
  tab.reload()
  expect tab.browser_messages() == ["Leave site?"]
}
