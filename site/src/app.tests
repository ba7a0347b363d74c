import test_tabs { BrowserTab, css, open_blank_tab, open_tab, wait }
import time { Date }
import ./helpers { called, core, first_quarter, loan, work }
import ./pages {
  Edit, click_each, first_visit_on, headline, make, on_screen, open, part, result, sample,
}
import ./roadmap { Id, Roadmap, Team }

with test_tabs

fn fill_in(tab: BrowserTab, name: Str, effort: Int) {
  tab.type("Name", name)
  tab.type("Effort in person-days", "{effort}")
  tab.type("Most people at once", "4")
}

test "the worked example in README.md runs as shown, whichever day it's tried" {
  set_time_limit(120s)

  // The quarters after these begin on each day of the week. Some are weekends, or end a quarter.
  (year, month, day) = each(
    (2027, 1, 8),
    (2027, 9, 30),
    (2028, 9, 30),
    (2028, 12, 31),
    (2028, 1, 1),
    (2030, 6, 15),
    (2030, 7, 1),
    (2031, 1, 1),
    (2031, 10, 31),
    (2030, 12, 25),
  )

  today = Date { year, month, day }
  tab = first_visit_on(today)
  click_each(tab, ["Next quarter", "More", "Start a blank roadmap", "Add your first team"])
  expect tab.value("People to begin with") == "4"
  click_each(tab, ["Save", "Add an initiative to New team"])
  fill_in(tab, "Launch", 20)
  first_day = Date.parse(tab.value("Start")) else panic("not a date")
  expect first_day > today
  tab.type("Promised (optional)", "{first_day.plus_days(7) else panic("not a date")}")
  tab.click("Save")
  expect result(tab, "Launch").ends_with(", 1 workday early")
  tab.click("Squeeze one in")
  fill_in(tab, "Rush", 12)
  tab.click("Save")
  expect headline(tab) == "Rush breaks 1 promise"
  expect result(tab, "Launch").ends_with(", 2 workdays late")
  [rank, start, cut, people] = tab.texts(css(".remedies b")) else panic("there are four offers")
  expect rank == "Move it down to rank 2" and start.starts_with("Start it on ")
  expect cut == "Cut it to 4 person-days" and people.starts_with("Add 3 people to the team from ")
  tab.click(css(".remedies b", text: cut))
  expect headline(tab) == "Rush fits, and breaks no promises"
  expect result(tab, "Launch").ends_with(", Just in time")
}

test "the page fits a phone and a tablet, even with long names" {
  var wordy = sample()
  wordy.teams[0].name = "W".repeat(80)
  wordy.teams[0].initiatives[0].name = "W".repeat(80)
  wordy.teams[1].initiatives[0].waits_for = [1, 2, 3]
  wordy.teams[0].loans = [loan(999, 101, "01-11", "01-22")]
  tab = open(wordy)
  for width in [360, 800, 1200] {
    tab.resize(width, 800)
    expect not tab.overflows_horizontally(css("html"))
  }

  tab.click("Edit D")
  expect not tab.overflows_horizontally(css("dialog.editor"))
  click_each(tab, ["Cancel", "Edit team Web", "Lend people"])
  expect not tab.overflows_horizontally(css("dialog.editor"))
}

test "a finger drags a bar, and a touch that's interrupted changes nothing" {
  tab = open_blank_tab()
  tab.add_touch_screen()
  tab.resize(390, 800)
  tab.visit("/")
  track = part("Enterprise SSO", ".track")
  day = tab.bounding_box(track).width / 64.0
  for is_interrupted in [true, false] {
    tab.finger_down(track, 20.0 * day, 34.0)
    wait(1s)
    tab.finger_move(track, 25.0 * day, 34.0)
    wait(100ms)
    expect headline(tab) == "Enterprise SSO fits, and breaks no promises"
    if is_interrupted { tab.cancel_touch() } else { tab.finger_up() }
    expect result(tab, "Enterprise SSO")
      .starts_with(if is_interrupted { "Feb 12" } else { "Feb 19" })
  }
}

test "a form repeats the verdict, since on a phone it covers the chart" {
  tab = open(sample())
  tab.click("Edit A")
  tab.type("Effort in person-days", "9")
  expect tab.texts(css("dialog .verdict")) == ["A breaks 2 promises"]
}

fn expect_a_question_only_at_a_loss(tab: BrowserTab) {
  before = on_screen(tab)
  tab.reload()
  expect (tab.browser_messages() == ["Leave site?"]) == (on_screen(tab) != before)
}

test "leaving asks exactly when it would lose what's in a form" {
  tab = open(sample())
  tab.click(each("Edit B", "Edit team Web"))
  if each(true, false) { tab.type("Name", "Z") }
  if each(none, some("Save"), some("Cancel")) is some(button) { tab.click(button) }
  expect_a_question_only_at_a_loss(tab)
}

test "leaving asks exactly when it would lose an edit that couldn't be saved" {
  set_time_limit(120s)
  tab = open(sample())
  tab.set_storage_full(each(true, false))
  make(tab, each(Edit.all))
  expect_a_question_only_at_a_loss(tab)
}

test "nothing breaks under random use" {
  set_time_limit(120s)
  open_tab("/").run_random_steps(150)
}

// Four teams of eight, each with more than twice the work that fits in the quarter.
fn large() -> Roadmap {
  teams = List.filled_by(4, team => Team {
    ..core(8, List.filled_by(25, rank => {
      called("Work {team}.{rank}", work(team * 25 + rank + 1, 50, 3, "01-04", promised: "02-26"))
    })),
    id: 200 + team,
  })

  first_quarter(teams, newcomer: 1)
}

test "the page copes with a hundred initiatives" {
  set_time_limit(120s)
  tab = open(large())
  for _ in 0..10 { tab.press_in("Start of Work 0.0", "right") }
  expect result(tab, "Work 0.0") == "Feb 9, 13 workdays early"
}

test "the page copes with a chain of a hundred waits, across five teams" {
  set_time_limit(120s)
  teams = List.filled_by(5, team => Team {
    ..core(8, List.filled_by(20, rank => {
      id = rank * 5 + team + 1
      waits_for: List<Id> = if id == 1 { [] } else { [id - 1] }
      called("Work {team}.{rank}", work(id, 3, 3, "01-04", promised: "05-20", waits_for: waits_for))
    })),
    id: 200 + team,
  })

  // Each takes a day, so the last would end on May 21.
  tab = open(first_quarter(teams, newcomer: 1))
  for _ in 0..5 { tab.press_in("Start of Work 0.0", "right") }
  expect result(tab, "Work 4.19") == "Unfinished, 3 person-days left, Ends May 28, 6 workdays late"
  expect headline(tab) == "Work 0.0 breaks 6 promises"
}

test "the page copes with a promise at the end of the century" {
  set_time_limit(120s)
  var distant = large()
  distant.teams[0].initiatives[24].promised = Date { year: 2099, month: 12, day: 31 }
  tab = open(distant)
  tab.press_in("Start of Work 0.0", "right")
  expect result(tab, "Work 0.0") == "Jan 27, 22 workdays early"
}

test "the page copes with a thousand loans, and a team of more than 999" {
  set_time_limit(120s)
  var plan = large()
  for edit team in plan.teams[1..] {
    team.staffing.size = 999
    team.loans = List.filled(333, loan(3, 200, "01-04", "01-08"))
  }

  tab = open(plan)
  expect tab.texts(css(".team .title small"))[..2] == ["8 to 3005 people", "0 to 999 people"]
  expect tab.count(css(".loans li")) == 1998 and tab.count(css(".loans .warning")) == 0
  tab.press_in("Start of Work 0.0", "right")
  expect result(tab, "Work 0.0") == "Jan 27, 22 workdays early"
}
