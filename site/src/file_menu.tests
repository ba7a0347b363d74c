import json
import test_tabs { css, open_tab }
import ./cases
import ./pages { click_each, headline, names, open_file, sample, used }

with test_tabs

test "a downloaded roadmap opens in another browser" {
  mine = pages.open(sample())
  click_each(mine, ["More", "Download this roadmap"])
  file = mine.downloads()[0]
  expect file.name == "roadmap-2027-q1.json"
  theirs = open_tab("/", browser: "colleague")
  open_file(theirs, file.body)
  expect names(theirs) == "A B C D" and headline(theirs) == "A breaks 1 promise"
}

test "a file that isn't a roadmap changes nothing" {
  tab = pages.open(sample())
  open_file(tab, "[1, 2]")
  expect tab.is_visible("That file isn't a roadmap that this page can read.")
  expect names(tab) == "A B C D"
}

test "replacing one's own work asks first, and can be undone" {
  tab = pages.open(sample())
  click_each(tab, ["More", "Load the example", "Cancel"])
  expect names(tab) == "A B C D"
  click_each(tab, ["More", "Start a blank roadmap", "Replace"])
  expect headline(tab) == "Nothing is planned yet" and tab.is_disabled("Squeeze one in")
  tab.click("Undo")
  expect names(tab) == "A B C D"
}

test "the question before replacing says what ends the chance to undo it" {
  tab = pages.open(sample())
  click_each(tab, ["More", "Load the example"])
  expect tab.is_visible(
    "You can undo this until you leave the page, or change the roadmap in another tab. "
      + "To keep the roadmap, download it first."
  )
}

test "a visitor can clear the example, and plan from nothing" {
  tab = open_tab("/")
  tab.click("Start your own")
  tab.click("Add your first team")
  tab.click("Save")
  tab.click("Squeeze one in")
  tab.click("Save")
  expect headline(tab) == "New initiative fits, and breaks no promises"
  expect used(tab) == ["20 of 256"]
}

test "waits are downloaded, and opened again" {
  mine = pages.open(cases.chain())
  click_each(mine, ["More", "Download this roadmap"])
  theirs = open_tab("/", browser: "colleague")
  open_file(theirs, mine.downloads()[0].body)
  expect theirs.texts(css(".waits")) == ["Waits for A", "Waits for N"]
}

test "a file with a circle, or a wait for missing work, changes nothing" {
  var spoiled = cases.chain()
  (rank, awaited) = each((0, 2), (2, 9))
  spoiled.teams[0].initiatives[rank].waits_for.push(awaited)
  tab = pages.open(cases.chain())
  open_file(tab, json.encode(spoiled))
  expect tab.is_visible("That file isn't a roadmap that this page can read.")
  expect tab.texts(css(".waits")) == ["Waits for A", "Waits for N"]
  expect tab.stored(:local, "roadmap") == json.encode(cases.chain())
}

test "loans are downloaded, and opened again" {
  mine = pages.open(cases.lending())
  click_each(mine, ["More", "Download this roadmap"])
  theirs = open_tab("/", browser: "colleague")
  open_file(theirs, mine.downloads()[0].body)
  expect theirs.stored(:local, "roadmap") == json.encode(cases.lending())
}

test "a file whose loan is backwards, or to the lender or a missing team, changes nothing" {
  (good, bad) = each(
    (`"first":"2027-01-11","last":"2027-01-22"`, `"first":"2027-01-22","last":"2027-01-11"`),
    (`"to":101`, `"to":100`),
    (`"to":101`, `"to":102`),
  )

  tab = pages.open(cases.lending())
  open_file(tab, json.encode(cases.lending()).replace(good, bad))
  expect tab.is_visible("That file isn't a roadmap that this page can read.")
  expect names(tab) == "API UI" and tab.stored(:local, "roadmap") == json.encode(cases.lending())
}
