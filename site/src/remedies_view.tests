import test_tabs { BrowserTab, css }
import ./cases
import ./helpers { called, core, data_team, date, first_quarter, work }
import ./pages { headline, loans, open, open_on, result, sample }

with test_tabs

const offered: List<(Text, Text)> = [
  ("Move it down to rank 2", "Jan 11"),
  ("Start it on Jan 11", "Jan 12"),
  ("Limit it to 1 person", "Jan 13"),
  ("Cut it to 1 person-day", "Jan 6"),
  ("Add 2 people to the team from Jan 6", "Jan 7"),
]

test "each way to fit the newcomer does what it says" {
  tab = open(sample())
  expect tab.texts(css(".remedies small")) == offered.map(((_, end)) => "It ends {end}")
  for (label, end) in offered {
    tab.click(css(".remedies b", text: label))
    expect headline(tab) == "A fits, and breaks no promises" and result(tab, "A") == end
    expect tab.count(css(".remedies")) == 0
    tab.click("Undo")
  }
}

test "an offer says if the newcomer would miss its own promise" {
  var promised = sample()
  promised.teams[0].initiatives[0].promised = date("01-11")
  expect open(promised).texts(css(".remedies .danger")) == ["1 workday late", "2 workdays late"]
}

test "offers aren't shown beside a preview that they weren't worked out for" {
  tab = open(sample())
  tab.click("Edit A")
  expect tab.count(css(".remedies")) == 1
  tab.type("Effort in person-days", "60")
  expect tab.count(css(".remedies")) == 0
}

test "the offers spare another team's promise" {
  tab = open(cases.screens_with_sso())
  labels = tab.texts(css(".remedies b"))
  expect labels == [
    "Move it down to rank 2",
    "Start it on Jan 25",
    "Cut it to 8 person-days",
    "Add 4 people to the team from Jan 11",
  ]

  for label in labels {
    tab.click(css(".remedies b", text: label))
    expect result(tab, "UI")
      == if label.starts_with("Cut") { "Feb 16, Just in time" } else { "Feb 12, 2 workdays early" }
    tab.click("Undo")
  }
}

test "a harmful newcomer with no offer keeps the heading, and says that none was found" {
  // B waits for the newcomer, so it's a day later whatever is done. It may be late in any case.
  promised = each("01-08", "01-07")
  ranked = [work(1, 1, 1, "01-04"), work(2, 5, 1, "01-04", promised: promised, waits_for: [1])]
  tab = open(first_quarter([core(1, ranked)], newcomer: 1))
  expect tab.texts(css(".remedies > *")) == ["Ways to spare the other promises", "None found."]
  tab.click("Edit A")
  tab.type("Effort in person-days", "2")
  expect tab.count(css(".remedies")) == 0
  tab.click("Cancel")
  tab.click("Keep it")
  expect tab.count(css(".remedies")) == 0
}

test "nothing is said to be missing if there are offers, or the newcomer harms only itself" {
  expect not open(sample()).is_visible("None found.")
  tab = open(first_quarter([core(1, [work(1, 5, 1, "01-04", promised: "01-05")])], newcomer: 1))
  expect headline(tab) == "A misses only its own promise" and tab.count(css(".remedies")) == 0
}

test "a loan is part of the plan with the newcomer and without, and no offer changes it" {
  var plan = cases.lending()
  plan.teams[0].initiatives.insert(0, called("SSO", work(3, 8, 2, "01-11")))
  plan.newcomer = 3
  tab = open(plan)
  expect result(tab, "SSO") == "Jan 14"
  expect tab.texts(css("[data-trouble] li > *"))
    == ["API", "2 workdays late", "Promised for Jan 29. Ends Feb 2 instead of Jan 29."]
  expect headline(tab) == "SSO breaks 1 promise"
  expect tab.texts(css(".remedies b"))
    == ["Move it down to rank 2", "Start it on Feb 1", "Add 1 person to the team from Jan 11"]
  tab.click(css(".remedies button:last-child"))
  expect result(tab, "API") == "Jan 29, Just in time"
  expect loans(tab, "Backend") == ["Lends 2 to Web, Jan 11 – Jan 22"]
  tab.click("Edit team Backend")
  expect tab.value("From, change 1") == "2027-01-11" and tab.value("People, change 1") == "5"
  expect ["People", "First day", "Last day"].map(field => tab.value("{field}, loan 1"))
    == ["2", "2027-01-11", "2027-01-22"]
}

// The changes of size in Core's form.
fn sizes(tab: BrowserTab) -> List<Text> {
  tab.click("Edit team Core")
  List.filled_by(
    tab.count(css(".resize")),
    at => "{tab.value("People, change {at + 1}")} from {tab.value("From, change {at + 1}")}",
  )
}

test "extra people don't work through a holiday" {
  tab = open(cases.thin_week(0, "01-22"))
  expect tab.texts(css(".remedies b"))
    == ["Move it down to rank 2", "Start it on Jan 25", "Add 2 people to the team from Jan 4"]
  tab.click(css(".remedies button:last-child"))
  expect result(tab, "P") == "Jan 22, Just in time"
  expect sizes(tab) == ["4 from 2027-01-04", "0 from 2027-01-11", "4 from 2027-01-18"]
}

test "extra people do work through a week that's only thin" {
  tab = open(cases.thin_week(1, "01-20"))
  tab.click(css(".remedies b", text: "Add 1 person to the team from Jan 4"))
  expect result(tab, "P") == "Jan 20, Just in time"
  expect sizes(tab) == ["3 from 2027-01-04", "2 from 2027-01-11", "3 from 2027-01-18"]
}

test "extra people come from the newcomer's start, even if that's a Saturday" {
  tab = open_on(date("01-08"), cases.saturday_start())
  expect tab.texts(css(".remedies b"))
    == ["Move it down to rank 2", "Start it on Jan 18", "Add 1 person to the team from Jan 9"]
  tab.click(css(".remedies button:last-child"))
  expect result(tab, "N") == "Jan 15" and result(tab, "P") == "Jan 15, Just in time"
  expect sizes(tab) == ["2 from 2027-01-09"]
}

test "extra people aren't offered if the team would ever have more than 999" {
  others: List<Text> = ["Move it down to rank 2", "Start it on Jan 11"]
  expect open_on(date("01-08"), cases.growing_to(999)).texts(css(".remedies b")) == others
  expect open_on(date("01-08"), cases.growing_to(998)).texts(css(".remedies b"))
    == others + ["Add 1 person to the team from Jan 4"]
}

// What each offer says, below its label and the newcomer's own end.
fn warnings(tab: BrowserTab) -> List<List<Text>> {
  List.filled_by(
    tab.count(css(".remedies button")),
    at => tab.texts(css(".remedies button:nth-child({at + 1}) small ~ small")),
  )
}

test "an offer says which promise it would make late, or later" {
  (promised, now, then, is_told) = each(
    ("01-15", "2 workdays early", "8 workdays late", true),
    ("01-12", "1 workday late", "11 workdays late", true),
    ("01-26", "9 workdays early", "1 workday late", true),
    ("01-27", "10 workdays early", "Just in time", false),
  )

  tab = open(cases.lucky_delay(promised))
  expect headline(tab) == "N breaks 1 promise" and result(tab, "P") == "Jan 13, {now}"
  labels = tab.texts(css(".remedies b"))
  expect labels
    == ["Move it down to rank 2", "Start it on Jan 11", "Add 1 person to the team from Jan 4"]
  lines: List<Text> = if is_told { ["P would be {then}."] } else { [] }
  expect warnings(tab) == [lines, lines, lines]
  for label in labels {
    tab.click(css(".remedies b", text: label))
    expect result(tab, "P") == "Jan 27, {then}"
    tab.click("Undo")
  }
}

test "an offer's lines are in the chart's order, and say \"over\" beyond the forecast" {
  // Q is like P, but its team is higher on the chart, and what it loses its person to is huge.
  var plan = cases.lucky_delay("01-15")
  ranked = [
    work(5, 999, 1, "01-04", waits_for: [2]),
    called("Q", work(6, 8, 1, "01-04", promised: "01-15")),
  ]

  plan.teams.insert(0, data_team(1, ranked))
  lines: List<Text> = ["Q would be over 313 workdays late.", "P would be 8 workdays late."]
  tab = open(plan)
  expect warnings(tab) == [lines, lines, lines]
  tab.click(css(".remedies button:first-child"))
  expect tab.texts(css("[data-trouble] .badge")) == ["Over 313 workdays late", "8 workdays late"]
}

test "the newcomer's own promise is told with its end, and gets no line among the others" {
  var plan = cases.lucky_delay("01-15")
  plan.teams[0].initiatives[0].promised = date("01-12")
  tab = open_on(date("01-08"), plan)
  expect tab.texts(css(".remedies button > :is(b, small)")) == [
    "Move it down to rank 2",
    "It ends Jan 15 · 3 workdays late",
    "P would be 8 workdays late.",
    "Start it on Jan 11",
    "It ends Jan 15 · 3 workdays late",
    "P would be 8 workdays late.",
    "Add 1 person to the team from Jan 4",
    "It ends Jan 8",
    "P would be 8 workdays late.",
  ]
}
