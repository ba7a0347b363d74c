import json
import test_tabs { BrowserTab, css, open_blank_tab, open_tab, role }
import ./cases
import ./helpers { core, first_quarter, work }
import ./pages {
  Edit, click_each, headline, make, names, on_screen, open, open_file, result, sample, used,
}
import ./roadmap

with test_tabs

test "dropping the newcomer restores the others, and can be undone and redone" {
  tab = open(sample())
  expect tab.is_disabled("Undo")
  tab.click("Drop it")
  expect names(tab) == "B C D" and headline(tab) == "Every promise holds"
  expect result(tab, "B") == "Jan 8, Just in time"
  tab.click("Undo")
  expect headline(tab) == "A breaks 1 promise" and tab.is_disabled("Undo")
  tab.click("Redo")
  expect names(tab) == "B C D"
  tab.press("ctrl+z")
  expect names(tab) == "A B C D"
}

test "keeping the newcomer leaves its damage in view, even after a reload" {
  tab = open(sample())
  tab.click("Keep it")
  tab.reload()
  expect headline(tab) == "1 of 2 promises will be missed"
  expect tab.texts(css("[data-trouble] :is(h2, b)")) == ["Missed promises", "B"]
}

test "unfinished work carries on in the next quarter" {
  tab = open(sample())
  tab.click("Next quarter")
  expect tab.is_visible("Q2 2027") and tab.is_disabled("Undo")
  expect tab.texts(css(".axis b")) == ["April", "May", "June"]
  expect result(tab, "D") == "Apr 8"
  expect used(tab) == ["0 of 195", "6 of 65"]
}

test "Undo can't erase what another tab did" {
  first = open(sample())
  first.click("Keep it")
  first.click("Undo")
  open_tab("/").click("Drop it")
  expect names(first) == "B C D" and first.is_disabled("Undo") and first.is_disabled("Redo")
}

test "the page says so if what was saved can't be read" {
  tab = open_blank_tab()
  tab.store(:local, "roadmap", "[")
  tab.visit("/")
  expect tab.has_text(role(:alert), "couldn't be read")
}

test "when the browser can't save, the page says so and goes on working" {
  tab = open(sample())
  tab.set_storage_full(true)
  tab.click("Add an initiative to Web")
  tab.click("Save")
  expect tab.screen().contains("Your changes couldn't be saved on this device.")
  expect names(tab) == "A B C D New initiative"
  tab.click("Next quarter")
  expect tab.is_visible("Q2 2027")
  tab.click("Undo")
  expect names(tab) == "A B C D"
}

fn sample_with_e() -> Roadmap {
  var plan = sample()
  plan.teams[1].initiatives.push(work(5, 5, 1, "01-04"))
  plan
}

// A tab that's frozen, or kept for the Back button, doesn't hear what another one saves.
fn miss_a_save(tab: BrowserTab) {
  tab.store(:local, "roadmap", json.encode(sample_with_e()), is_heard: false)
}

test "adding a team in a tab that missed a save doesn't spoil the roadmap" {
  tab = open(sample())
  tab.click("Add a team")
  tab.type("Name", "Data")
  miss_a_save(tab)
  tab.click("Save")
  expect names(open_tab("/")) == "A B C D E"

  // The form has kept what was typed, for another try.
  tab.click("Save")
  tab.reload()
  expect names(tab) == "A B C D E" and tab.texts(css(".lane h2")) == ["Core", "Web", "Data"]
}

fn expect_it_caught_up(tab: BrowserTab) {
  expect tab.stored(:local, "roadmap") == json.encode(sample_with_e())
  expect names(tab).ends_with("D E") and tab.is_disabled("Undo") and tab.is_disabled("Redo")
  expect tab.is_visible("Another tab has changed the roadmap. Check it, and try that again.")
}

test "no edit is saved over a roadmap that the tab hasn't shown" {
  set_time_limit(120s)
  kind = each(Edit.all)
  tab = open(sample())
  miss_a_save(tab)
  make(tab, kind)
  expect_it_caught_up(tab)
}

test "Undo and Redo don't erase a save that the tab missed" {
  is_redo = each(false, true)
  tab = open(sample())
  tab.click("Keep it")
  if is_redo { tab.click("Undo") }
  miss_a_save(tab)
  tab.click(if is_redo { "Redo" } else { "Undo" })
  expect_it_caught_up(tab)
}

test "clearing the example doesn't erase a roadmap that was begun in another tab" {
  tab = open_tab("/")
  miss_a_save(tab)
  tab.click("Start your own")
  expect_it_caught_up(tab)
}

test "looking at another quarter in one tab leaves another tab its Undo" {
  first = open(sample())
  make(first, :delete_team)
  open_tab("/").click("Next quarter")
  expect first.is_enabled("Undo")
  first.click("Undo")
  expect names(first) == "A B C D"
}

// Each of these leaves the roadmap as it was.
const looks: List<List<Str>> = [
  ["Next quarter"],
  ["Previous quarter"],
  ["Edit Audit log", "Save"],
  ["Next quarter", "Edit team Mobile", "Save"],
  ["Squeeze one in", "Cancel"],
  ["Copy this report"],
  ["More", "Download this roadmap"],
]

test "only a change is saved, whether what's stored is a roadmap, unreadable or nothing" {
  own = json.encode(example.in_quarter(sample().quarter))
  stored: Text? = each(some(own), some("["), none)
  tab = open_blank_tab()
  tab.store(:local, "roadmap", stored)
  tab.visit("/")
  click_each(tab, each(looks))
  expect tab.stored(:local, "roadmap") == stored and tab.is_disabled("Undo")
}

test "the quarter outlasts a reload, and Undo turns back to where the change was made" {
  tab = open(sample())
  tab.click("Next quarter")
  tab.reload()
  expect tab.is_visible("Q2 2027")
  click_each(tab, ["Drop it", "Next quarter", "Undo"])
  expect tab.is_visible("Q2 2027") and open_tab("/").is_visible("Q2 2027")
}

// Backend has just been replaced. This nudges a bar to and fro, and then undoes and redoes it all.
fn expect_backend_to_come_back(tab: BrowserTab, bar: Str, presses: Int) {
  tab.focus("Start of {bar}")
  for press in 0..presses {
    tab.press(if press % 2 == 0 { "right" } else { "left" })
  }

  edited = tab.stored(:local, "roadmap")
  for _ in 0..presses + 1 { tab.click("Undo") }
  expect tab.is_disabled("Undo")
  expect tab.texts(css(".lane h2")) == ["Backend"] and names(tab) == "API"
  for _ in 0..presses + 1 { tab.click("Redo") }
  expect tab.is_disabled("Redo") and tab.stored(:local, "roadmap") == edited
}

test "a roadmap that the example replaced comes back after 200 more changes" {
  set_time_limit(5m)
  tab = open(cases.backend())
  click_each(tab, ["More", "Load the example", "Replace"])
  expect_backend_to_come_back(tab, "Data export", 200)
}

// The example is slow to draw so many times, so this replaces it with less.
test "a roadmap that a file replaced comes back after 1,500 more changes" {
  set_time_limit(15m)
  tab = open(cases.backend())
  open_file(tab, json.encode(first_quarter([core(1, [work(1, 1, 1, "01-04")])])))
  tab.click("Replace")
  expect_backend_to_come_back(tab, "A", 1500)
}

test "Undo and Redo retrace every change of a long visit, saved or not" {
  set_time_limit(10m)
  tab = open(sample())
  var seen: List<List<Text>> = [on_screen(tab)]
  for round, kind in Edit.all {
    tab.set_storage_full(round % 3 == 1)
    for _ in 0..20 {
      tab.press_in("Start of D", "left")
      seen.push(on_screen(tab))
    }

    click_each(tab, ["Next quarter", "Previous quarter", "Edit C", "Cancel"])
    make(tab, kind)
    seen.push(on_screen(tab))
    open_file(tab, json.encode(sample()))
    if kind != :start_blank { tab.click("Replace") }
    seen.push(on_screen(tab))
  }

  for (button, route) in [("Undo", seen.reversed()), ("Redo", seen)] {
    for expected in route[1..] {
      tab.click(button)
      expect on_screen(tab) == expected
    }

    expect tab.is_disabled(button)
  }
}
