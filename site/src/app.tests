import test_tabs { css, open_blank_tab, open_tab, wait }
import ./pages { headline, open, part, result, sample }

with test_tabs

test "the page fits a phone and a tablet, even with long names" {
  var wordy = sample()
  wordy.teams[0].name = "W".repeat(80)
  wordy.teams[0].initiatives[0].name = "W".repeat(80)
  tab = open(wordy)
  for width in [360, 800, 1200] {
    tab.resize(width, 800)
    expect not tab.overflows_horizontally(css("html"))
  }
}

test "a finger drags a bar, and a touch that's interrupted changes nothing" {
  tab = open_blank_tab()
  tab.add_touch_screen()
  tab.resize(390, 800)
  tab.visit("/")
  track = part("Enterprise SSO", ".track")
  day = tab.bounding_box(track).width / 64.0
  for is_interrupted in [true, false] {
    tab.finger_down(track, 20.0 * day, 34.0)
    wait(1s)
    tab.finger_move(track, 25.0 * day, 34.0)
    wait(100ms)
    expect headline(tab) == "Enterprise SSO fits, and breaks no promises"
    if is_interrupted { tab.cancel_touch() } else { tab.finger_up() }
    expect result(tab, "Enterprise SSO")
      .starts_with(if is_interrupted { "Feb 12" } else { "Feb 19" })
  }
}

test "a form repeats the verdict, since on a phone it covers the chart" {
  tab = open(sample())
  tab.click("Edit A")
  tab.type("Effort in person-days", "9")
  expect tab.texts(css("dialog .verdict")) == ["A breaks 2 promises"]
}

test "nothing breaks under random use" {
  set_time_limit(120s)
  open_tab("/").run_random_steps(150)
}
