import test_tabs { BrowserTab, css, open_blank_tab, open_tab, wait }
import time { Date }
import ./cases
import ./helpers {
  Few, Sketch, core, data_team, date, first_quarter, loan, quarter_end, sketched, web, work,
}
import ./model
import ./pages { drawn, headline, loans, names, open, part, result, sample, thickness, used }
import ./roadmap { Loan }
import ./staffing { Resize }

with test_tabs

test "a first visit shows the example" {
  tab = open_tab("/")
  expect tab.texts(css(".lane h2")) == ["Platform", "Mobile"]
  expect result(tab, "Usage billing") == "Feb 17, 3 workdays late"
}

test "bars are as thick as their people, over a shadow of how they were" {
  tab = open(sample())
  expect names(tab) == "A B C D"
  expect drawn(tab, "A") == [0, 0, 3, 3, 0, 0, 0, 0]
  expect drawn(tab, "B") == [2, 2, 0, 0, 2, 2, 2, 0]
  expect drawn(tab, "C") == [1, 1, 0, 0, 1, 1, 1, 3]
  expect drawn(tab, "C", layer: ".before") == [1, 1, 1, 1, 1, 3, 0, 0]
  expect tab.attribute(part("B", ".paused"), "data-tip") == "Jan 6 – Jan 7: paused, behind A"
}

test "each row says when it finishes, or that it doesn't" {
  tab = open(sample())
  expect result(tab, "A") == "Jan 7"
  expect result(tab, "B") == "Jan 12, 2 workdays late"
  expect result(tab, "C") == "Jan 13, Just in time"
  expect result(tab, "D") == "Unfinished, 6 person-days left, Ends Apr 8"
  expect tab.count(css(".work .runs-off")) == 1 and tab.count(part("D", ".runs-off")) == 1
}

test "a team's strip shows its size, and how much of it is used" {
  var shrinking = sample()
  shrinking.teams[0].staffing.resizes.push(Resize { from: date("01-13"), size: 2 })
  tab = open(shrinking)
  expect tab.texts(css(".team .title small")) == ["2 to 3 people", "1 person"]
  expect used(tab) == ["24 of 136", "5 of 64"]
  expect thickness(tab, css("[aria-label=Core] .capacity"))[6..10] == [3, 3, 2, 2]
  expect thickness(tab, css(".layer.tone-3"))[6..11] == [1, 1, 2, 1, 0]
  expect tab.attribute(css("[aria-label=Core] .days :nth-child(10)"), "data-tip")
    == "Jan 14: 1 of 2 people busy"
}

fn tips(tab: BrowserTab, row: Str) -> List<Text> {
  List.filled_by(tab.count(css("{row} [data-tip]")), index => {
    tab.attribute(css("{row} [data-tip]:nth-child({index + 1})"), "data-tip") else panic("no tip")
  })
}

test "whatever the pointer finds on the chart, the keys can find in a form" {
  var plan = sample()
  if each(false, true) { plan.teams[0].initiatives[2].waits_for = [1, 2] }
  tab = open(plan)
  rows = ["Core", "Web"].map(name => ("[aria-label={name}] .team", "Edit team {name}"))
    + ["A", "B", "C", "D"].map(name => ("[data-name={name}]", "Edit {name}"))
  for (row, form) in rows {
    pointed_at = tips(tab, row)
    tab.press_in(form, "enter")
    tab.press_in(css("dialog summary"), "enter")
    expect tab.texts(css("details li")) == pointed_at
    tab.press("escape")
  }

  expect rows.sum(((row, _)) => tips(tab, row).size) == tab.count(css(".chart [data-tip]"))
}

test "the promise, the overrun and the bar line up with the calendar" {
  tab = open(sample())
  monday = tab.bounding_boxes(css(".axis .track span"))[1].x  // January 11
  day = tab.bounding_box(part("B", ".track")).width / 64.0
  diamond = tab.bounding_box(part("B", ".promise.missed"))
  overrun = tab.bounding_box(part("B", ".overrun"))
  expect (diamond.x + diamond.width / 2.0 - monday).abs() < 1.0
  expect (overrun.x - monday).abs() < 1.0 and (overrun.width - 2.0 * day).abs() < 1.0

  // An outline has points for every day, so its days line up if it just fills the calendar.
  ribbon = tab.bounding_box(part("B", ".ribbon"))
  expect (ribbon.x + 6.0 * day - monday).abs() < 1.0 and (ribbon.width - 64.0 * day).abs() < 1.0
}

test "a promise for a weekend is drawn at the end of the Friday before" {
  var weekend = sample()
  weekend.teams[0].initiatives[2].promised = date("01-10")
  tab = open(weekend)
  expect tab.bounding_box("Promise for C").x == tab.bounding_box("Promise for B").x
}

test "a row gives its rank and its estimate, and its bar counts its people" {
  tab = open(sample())
  expect tab.texts(css(".work .rank")) == ["1", "2", "3", "1"]
  expect tab.texts(part("C", ".title small")) == ["8 person-days · up to 3"]
  expect tab.texts(part("B", ".stretch:not(.paused)")) == ["2", "2"]
}

test "a pause and today's line are on their days" {
  tab = open(sample())
  mondays = tab.bounding_boxes(css(".axis .track span"))
  day = (mondays[1].x - mondays[0].x) / 5.0
  pause = tab.bounding_box(part("B", ".paused"))
  expect (pause.x - mondays[0].x - 2.0 * day).abs() < 1.0 and (pause.width - 2.0 * day).abs() < 1.0

  // A test's clock starts on March 1.
  expect (tab.bounding_box(css(".gridlines .today")).x - mondays[8].x).abs() < 1.0
}

test "today is the device's date, however long the page has been open" {
  set_time_limit(120s)
  (zone, hour_at_load) = each(("UTC", 9), ("Asia/Tokyo", 18), ("America/Los_Angeles", 1))
  hours = each(6, 15, 23)
  tab = open_blank_tab()
  tab.set_time_zone(zone)
  tab.visit("/")
  wait(1h * hours + 1m)

  // The page loads on Monday, March 1, which has 41 of the chart's 64 days before it.
  days = (hour_at_load + hours) / 24
  line = tab.attribute(css(".gridlines .today"), "style") else panic("there's no line")
  expect line.starts_with("left: {(41 + days) * 100 / 64}.")
  tab.click("Squeeze one in")
  expect tab.value("Start") == "2027-03-0{1 + days}"
}

test "work that outlasts the forecast is unfinished, and over so many days late" {
  ranked = [work(1, 999, 1, "01-04"), work(2, 1, 1, "01-04", promised: "03-30")]
  tab = open(first_quarter([core(1, ranked)], newcomer: 1))
  expect result(tab, "A") == "Unfinished, 936 person-days left, Ends after Mar 29, 2028"
  expect result(tab, "B")
    == "Unfinished, 1 person-day left, Ends after Mar 29, 2028, Over 261 workdays late"
  expect tab.count(part("B", ".runs-off")) == 1
  expect tab.texts(css("[data-trouble=broken] .badge")) == ["Over 261 workdays late"]
}

test "the page draws what the model works out" (sketch: Sketch, newcomer: Few) {
  set_time_limit(5m)
  team = sketched(sketch)
  var plan = first_quarter([web(1, []), team])
  if newcomer <= team.initiatives.size { plan.newcomer = newcomer }
  tab = open(plan)
  dates = model.chart_dates()
  expect thickness(tab, css("[aria-label=Core] .capacity"))
    == dates.map(on => model.size_on(team, on))
  for rank, fate in model.fates([team], newcomer) {
    name = fate.after.work.name
    people = dates.map(on => fate.after.people_on(on))
    expect thickness(tab, css("[aria-label=Core] .layer:nth-child({rank + 2})")) == people

    // A ribbon has a person's height on each side of its middle.
    expect thickness(tab, part(name, ".ribbon")) == people.map(count => count * 2)
    expect thickness(tab, part(name, ".before"))
      == dates.map(on => (fate.before?.people_on(on) else 0) * 2)
    left = fate.after.left_after(quarter_end)
    expect result(tab, name).starts_with("Unfinished, {left.with_commas()} person-day")
      == (left > 0)
    expect (tab.count(part(name, ".runs-off")) > 0) == (left > 0)
    expect (tab.count(part(name, ".result .danger")) > 0) == fate.after.is_late()
  }
}

test "a row names what it waits for, and waiting isn't drawn as a pause" {
  tab = open(cases.screens())
  expect tab.texts(part("UI", ".waits")) == ["Waits for API"] and tab.count(css(".waits")) == 1
  expect tips(tab, "[data-name=UI]")
    == ["Jan 4 – Jan 22: waiting for API", "Jan 25 – Feb 12: 2 people"]
  expect tips(tab, "[data-name=Docs]") == [
    "Jan 4 – Jan 22: 2 people",
    "Jan 25 – Feb 12: paused, behind UI",
    "Feb 15 – Feb 19: 2 people",
  ]
  expect tab.count(part("UI", ".waiting")) == 1 and tab.count(part("UI", ".paused")) == 0
  expect tab.count(part("Docs", ".waiting")) == 0 and tab.count(part("Docs", ".paused")) == 1
}

test "another team's bar has a shadow of where it was without the newcomer" {
  shadow = thickness(open(cases.screens_with_sso()), part("UI", ".before"))
  dates = model.chart_dates()
  expect shadow == dates.map(on => if date("01-25") <= on <= date("02-12") { 4 } else { 0 })
}

test "days of waiting name only the unfinished work, and begin at the start" {
  var plan = cases.two_waits()
  expect tips(open(plan), "[data-name=C]") == [
    "Jan 4 – Jan 5: waiting for A and B",
    "Jan 6 – Jan 8: waiting for B",
    "Jan 11 – Jan 12: 2 people",
  ]
  plan.teams[0].initiatives[2].start = date("01-20")
  tab = open(plan)
  expect tips(tab, "[data-name=C]") == ["Jan 20 – Jan 21: 2 people"]
  expect tab.texts(part("C", ".waits")) == ["Waits for A and B"]
}

test "work that waits for a team of nobody is unfinished when the shared forecast ends" {
  tab = open(first_quarter([
    core(0, [work(1, 5, 1, "01-04")]),
    web(2, [work(2, 10, 2, "01-04", promised: "06-30", waits_for: [1])]),
  ]))

  expect result(tab, "A") == "Unfinished, 5 person-days left, Ends after Jun 28, 2028"
  expect result(tab, "B")
    == "Unfinished, 10 person-days left, Ends after Jun 28, 2028, Over 260 workdays late"
}

test "the chart counts lent people where they work, and both rows name the loan" {
  tab = open(cases.lending())
  expect headline(tab) == "Every promise holds"
  expect tips(tab, "[data-name=API]") == [
    "Jan 4 – Jan 8: 4 people",
    "Jan 11 – Jan 22: 2 people, limited by the team's size",
    "Jan 25 – Jan 29: 4 people",
  ]
  expect tips(tab, "[data-name=UI]") == [
    "Jan 4 – Jan 8: 2 people, limited by the team's size",
    "Jan 11 – Jan 22: 4 people",
    "Jan 25 – Jan 28: 2 people, limited by the team's size",
    "Jan 29: 2 people",
  ]
  expect result(tab, "API") == "Jan 29, Just in time" and result(tab, "UI") == result(tab, "API")
  expect used(tab) == ["60 of 236", "60 of 148"]
  expect loans(tab, "Backend") == ["Lends 2 to Web, Jan 11 – Jan 22"]
  expect loans(tab, "Web") == ["Borrows 2 from Backend, Jan 11 – Jan 22"]
  expect tab.texts(css(".team .title small")) == ["2 to 4 people", "2 to 4 people"]
  expect thickness(tab, css("[aria-label=Backend] .capacity"))[5..7] == [4, 2]
  expect thickness(tab, css("[aria-label=Web] .capacity"))[15..17] == [4, 2]
}

test "borrowed people who are idle still don't work for their own team" {
  var plan = cases.lending()
  plan.teams[1].initiatives[0].most_people = 2
  tab = open(plan)
  expect result(tab, "UI") == "Feb 12, 10 workdays late"
  expect result(tab, "API") == "Jan 29, Just in time"
  expect tab.count(css("[aria-label=Web] [data-tip='Jan 11: 2 of 4 people busy']")) == 1
}

test "a loan has its lines in just the quarters where it has a working day" {
  var plan = cases.lending()
  plan.teams.push(data_team(1, []))
  plan.teams[0].loans = [
    loan(1, 101, "01-09", "01-10"),
    loan(1, 101, "03-31", "04-01"),
    loan(2, 101, "04-02", "04-02"),
    Loan { ..loan(1, 101, "01-03", "01-03"), first: Date { year: 2026, month: 12, day: 31 } },
  ]

  tab = open(plan)
  expect loans(tab, "Backend")
    == ["Lends 1 to Web, Mar 31 – Apr 1", "Lends 1 to Web, Dec 31, 2026 – Jan 3"]
  expect loans(tab, "Web").size == 2 and loans(tab, "Data").is_empty()
  tab.click("Next quarter")
  expect loans(tab, "Web")
    == ["Borrows 1 from Backend, Mar 31 – Apr 1", "Borrows 2 from Backend, Apr 2"]
  tab.click("Next quarter")
  expect tab.count(css(".loans")) == 0
}

test "both rows say when a loan asks for more people than its team has" {
  var plan = cases.lending()
  plan.teams[0].loans.push(loan(3, 101, "01-20", "01-26"))
  tab = open(plan)
  note = "Backend has too few people for it on 3 workdays this quarter."
  expect loans(tab, "Backend")
    == ["Lends 2 to Web, Jan 11 – Jan 22", "Lends 3 to Web, Jan 20 – Jan 26 {note}"]
  expect loans(tab, "Web")[1] == "Borrows 3 from Backend, Jan 20 – Jan 26 {note}"
  expect used(tab) == ["60 of 224", "60 of 160"]
}
