// What the page tests share.
import clock { FakeClock }
import json
import test_tabs { BrowserTab, css, open_blank_tab, open_tab }
import time { Date }
import ./helpers { core, first_quarter, web, work }
import ./roadmap { Roadmap }

// A is the newcomer. These are the people on each day, worked out by hand:
//
//     January    4  5  6  7  8 11 12 13        Without A    4  5  6  7  8 11
//     A          .  .  3  3  .  .  .  .
//     B          2  2  .  .  2  2  2  .                     2  2  2  2  2  .
//     C          1  1  .  .  1  1  1  3                     1  1  1  1  1  3
pub fn sample() -> Roadmap {
  ranked = [
    work(1, 6, 3, "01-06"),
    work(2, 10, 2, "01-04", promised: "01-08"),
    work(3, 8, 3, "01-04", promised: "01-13"),
  ]

  first_quarter([core(3, ranked), web(1, [work(4, 11, 1, "03-25")])], newcomer: 1)
}

pub fn open(plan: Roadmap) -> BrowserTab {
  tab = open_blank_tab()
  tab.store(:local, "roadmap", json.encode(plan))
  tab.resize(1400, 1000)
  tab.visit("/")
  tab
}

fn noon_on(today: Date) -> FakeClock { FakeClock { ms: (24h * today.day_number() + 12h).ms() } }

// Opens it at noon on a date. Otherwise today is March 1.
pub fn open_on(today: Date, plan: Roadmap) -> BrowserTab {
  with Clock = noon_on(today) { open(plan) }
}

pub fn first_visit_on(today: Date) -> BrowserTab {
  with Clock = noon_on(today) { open_tab("/") }
}

// Part of the chart's row for the initiative with this name.
pub fn part(name: Str, selector: Str) -> Text { css(".work[data-name='{name}'] {selector}") }

pub fn result(tab: BrowserTab, name: Str) -> Text {
  tab.texts(part(name, ".result > *")).join(", ")
}

pub fn names(tab: BrowserTab) -> Text { tab.texts(css(".work .name")).join(" ") }

// Measures how thick a drawn outline is on each day of the chart.
pub fn thickness(tab: BrowserTab, path: Str) -> List<Int> {
  outline = tab.attribute(path, "d") else panic("nothing is drawn")
  points = outline.replace("M", "").replace("Z", "").split('L').list()
  heights = points.map(point => (point.cut(' ').1 else "").to_int() else panic("not a point"))
  List.filled_by(heights.size / 4, day => heights[heights.size - 1 - day * 2] - heights[day * 2])
}

// The people that a bar shows from January 4 to 13.
pub fn drawn(tab: BrowserTab, name: Str, layer: Str = ".ribbon") -> List<Int> {
  thickness(tab, part(name, layer))[1..9].map(height => height / 2)
}

// The lines about loans in a team's row.
pub fn loans(tab: BrowserTab, team: Str) -> List<Text> {
  tab.texts(css(".lane[aria-label='{team}'] .team .loans li"))
}

// The person-days that each team uses.
pub fn used(tab: BrowserTab) -> List<Text> { tab.texts(css(".team .result b")) }

pub fn headline(tab: BrowserTab) -> Text { tab.texts(css("h1")).join("") }

// The headline, and the words at both ends of each of the chart's rows.
pub fn on_screen(tab: BrowserTab) -> List<Text> { tab.texts(css("h1, .title, .result")) }

// Every kind of control that changes the roadmap.
pub type Edit =
  | add_work
  | edit_work
  | delete_work
  | add_team
  | edit_team
  | delete_team
  | nudge
  | rank
  | keep
  | drop
  | remedy
  | start_blank

// Makes an edit to the sample.
pub fn make(tab: BrowserTab, kind: Edit) {
  match kind {
    :add_work => save_a_name(tab, "Add an initiative to Core")
    :edit_work => save_a_name(tab, "Edit B")
    :delete_work => click_each(tab, ["Edit B", "Delete", "Delete"])
    :add_team => save_a_name(tab, "Add a team")
    :edit_team => save_a_name(tab, "Edit team Web")
    :delete_team => click_each(tab, ["Edit team Web", "Delete"])
    :nudge => tab.press_in("Start of B", "right")
    :rank => for key in ["space", "down", "space"] { tab.press_in("Move A", key) }
    :keep => tab.click("Keep it")
    :drop => tab.click("Drop it")
    :remedy => tab.click(css(".remedies button:last-child"))
    :start_blank => click_each(tab, ["More", "Start a blank roadmap", "Replace"])
  }
}

pub fn click_each(tab: BrowserTab, targets: [Str]) {
  for target in targets { tab.click(target) }
}

fn save_a_name(tab: BrowserTab, form: Str) {
  tab.click(form)
  tab.type("Name", "Z")
  tab.click("Save")
}

pub fn open_file(tab: BrowserTab, contents: [u8]) {
  tab.add_file("plan.json", "application/json", contents)
  tab.click("Open a roadmap")
  tab.type("Open a roadmap", "plan.json")
}
