import json
import test_tabs { BrowserTab, css, open_tab, role }
import ./cases
import ./helpers { core, first_quarter, work }
import ./pages { click_each, names, open, part, result, sample }
import ./roadmap { Initiative, Roadmap }

with test_tabs

fn pick(tab: BrowserTab, label: Str) {
  tab.click("Waits for")
  tab.click(role(:option, label))
}

fn chips(tab: BrowserTab) -> List<Text> { tab.texts(css(".chip")) }

fn waits(tab: BrowserTab) -> List<Text> { tab.texts(css(".work .waits")) }

test "waits are chosen and removed by mouse, from any team, and the chart follows" {
  tab = open(sample())
  click_each(tab, ["Edit B", "Waits for"])
  expect tab.texts(css("[role=option]")) == ["A (Core)", "C (Core)", "D (Web)"]
  tab.click(role(:option, "D (Web)"))
  pick(tab, "A (Core)")
  expect waits(tab) == ["Waits for A and D"] and result(tab, "B").contains("Ends Apr 15")
  tab.click("Remove: D (Web)")
  expect result(tab, "B") == "Jan 14, 4 workdays late" and tab.is_disabled("Undo")
  tab.click("Save")
  tab.reload()
  expect tab.texts(part("B", ".waits")) == ["Waits for A"]
}

test "waits are found, chosen and removed by the keys" {
  tab = open(sample())
  tab.press_in("Add an initiative to Core", "enter")
  for typed in ["WEB", "b (c"] {
    tab.type("Waits for", typed)
    for key in ["down", "enter"] { tab.press(key) }
  }

  expect waits(tab) == ["Waits for B and D"]
  tab.press("backspace")

  // Escape closes the list, and leaves the form open.
  for key in ["down", "escape"] { tab.press(key) }
  tab.press_in("Save", "enter")
  expect waits(tab) == ["Waits for D"] and tab.count(role(:dialog)) == 0
}

test "the form won't take a choice that makes a circle, and says why" {
  tab = open(cases.chain())
  click_each(tab, ["Edit A", "Waits for"])
  expect tab.texts(css("[role=option]")) == ["N (Core)", "B (Core)"]
  tab.click(role(:option, "N (Core)"))
  expect tab.is_visible(
    "Not added. That would make a circle: A would wait for N, which waits for A."
  )
  pick(tab, "B (Core)")
  expect tab.is_visible(
    "Not added. That would make a circle: A would wait for B, which waits for N, which waits for A."
  )
  expect chips(tab).is_empty()
  tab.click("Save")
  expect tab.stored(:local, "roadmap") == json.encode(cases.chain())
}

test "a circle is found however long it is" {
  plan = first_quarter([
    core(1, List.filled_by(500, rank => Initiative {
      ..work(1, 1, 1, "01-04"),
      id: 200 + rank,
      waits_for: if rank == 0 { [] } else { [199 + rank] },
    })),
  ])

  first = WorkDraft.existing(plan, 200) else panic("no such initiative")
  expect first.circle(plan) is none and Roadmap.parse(json.encode(plan)) == plan
  expect WorkDraft { ..first, waits_for: [699] }.change(plan) fails drafts.Problem { .. }
}

test "two tabs can't each add half of a circle" {
  (first, second) = (open(sample()), open_tab("/"))
  first.click("Edit B")
  pick(first, "D (Web)")
  second.click("Edit D")
  pick(second, "B (Core)")
  second.click("Save")
  first.click("Save")
  expect first.is_visible("That would make a circle: B would wait for D, which waits for B.")
  expect waits(first) == ["Waits for B"] and waits(second) == ["Waits for B"]
  click_each(first, ["Remove: D (Web)", "Save"])
  expect first.count(role(:dialog)) == 0 and waits(open_tab("/")) == ["Waits for B"]
}

test "a tab that missed a save leaves no circle, and no wait for deleted work" {
  var circling = sample()
  circling.teams[1].initiatives[0].waits_for = [2]
  theirs = json.encode(each(circling, sample().after(:remove(4))))
  tab = open(sample())
  tab.click("Edit B")
  pick(tab, "D (Web)")
  tab.store(:local, "roadmap", theirs, is_heard: false)
  click_each(tab, ["Save", "Save"])
  expect tab.stored(:local, "roadmap") == theirs
}

test "a form gives up a wait for work that another tab deletes, though its id is used again" {
  (first, second) = (open(cases.two_waits()), open_tab("/"))
  first.click("Edit C")
  click_each(second, ["Edit B", "Delete", "Delete", "Squeeze one in", "Save"])
  expect chips(first).size == 1
  first.type("Name", "Z")
  first.click("Save")
  expect names(second) == "New initiative A Z" and waits(second) == ["Waits for A"]
}

test "a wait that a file gives twice is shown once" {
  var plan = cases.two_waits()
  plan.teams[0].initiatives[2].waits_for.push(1)
  tab = open(plan)
  expect waits(tab) == ["Waits for A and B"]
  tab.click("Edit C")
  expect chips(tab).size == 2
}
