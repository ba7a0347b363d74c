import test_tabs { BrowserTab, css, wait }
import ./pages { drawn, headline, names, open, part, result, sample }

with test_tabs

// Points at A's row, some days from the chart's start. Its bar is on days 3 and 4.
fn point_at_day(tab: BrowserTab, days: F64) {
  track = part("A", ".track")
  tab.point_at(track, tab.bounding_box(track).width / 64.0 * days, 34.0)
  wait(50ms)
}

fn hold_a_week_later(tab: BrowserTab) {
  point_at_day(tab, 4.0)
  tab.pointer_down()
  point_at_day(tab, 6.0)
  point_at_day(tab, 9.0)
}

test "the others follow a bar while it's dragged, and the whole drag is one step" {
  tab = open(sample())
  hold_a_week_later(tab)
  expect headline(tab) == "A fits, and breaks no promises" and tab.is_disabled("Undo")
  expect drawn(tab, "B") == [2, 2, 2, 2, 2, 0, 0, 0]
  tab.pointer_up()
  expect result(tab, "A") == "Jan 14"
  tab.click("Undo")
  expect result(tab, "A") == "Jan 7" and tab.is_disabled("Undo")
}

test "Escape abandons a drag" {
  tab = open(sample())
  hold_a_week_later(tab)
  tab.press("escape")
  point_at_day(tab, 20.0)
  tab.pointer_up()
  expect result(tab, "A") == "Jan 7" and tab.is_disabled("Undo")
}

test "a drag that comes back to where it began isn't a step" {
  tab = open(sample())
  hold_a_week_later(tab)
  point_at_day(tab, 4.2)
  tab.pointer_up()
  expect result(tab, "A") == "Jan 7" and tab.is_disabled("Undo")
}

test "a promise can be dragged too" {
  tab = open(sample())
  tab.hover("Promise for B")
  tab.pointer_down()
  point_at_day(tab, 9.0)
  tab.pointer_up()
  expect result(tab, "B") == "Jan 12, 1 workday early"
}

test "the keys move dates over weekends, and stop at the chart's edge" {
  tab = open(sample())
  tab.press_in("Promise for B", "right")
  expect tab.attribute("Promise for B", "aria-valuetext") == "Jan 11"
  expect result(tab, "B") == "Jan 12, 1 workday late"
  tab.press_in("Start of A", "shift+right")
  expect result(tab, "A") == "Jan 14"
  for _ in 0..2 { tab.press("shift+left") }
  expect tab.attribute("Start of A", "aria-valuetext") == "Jan 1"
}

test "work that began last quarter doesn't jump into this one when it's nudged" {
  tab = open(sample())
  tab.click("Next quarter")
  tab.press_in("Start of D", "right")
  expect tab.attribute("Start of D", "aria-valuetext") == "Mar 26"
}

test "ranking the newcomer lower by the keys shows its effect before the drop" {
  tab = open(sample())
  tab.press_in("Move A", "space")
  tab.press("down")
  expect drawn(tab, "A") == [0, 0, 1, 1, 1, 3, 0, 0] and tab.is_disabled("Undo")
  tab.press("escape")
  expect names(tab) == "A B C D" and headline(tab) == "A breaks 1 promise"
  tab.press_in("Move A", "space")
  tab.press("down")
  tab.press("space")
  tab.reload()
  expect names(tab) == "B A C D" and headline(tab) == "A fits, and breaks no promises"
}

test "dragging a row to another team gives it that team's people" {
  tab = open(sample())
  tab.hover("Move A")
  tab.pointer_down()
  for name in ["B", "D", "D"] {
    tab.point_at(part(name, ".title"), 15.0, 5.0)
    wait(300ms)
  }

  tab.pointer_up()
  wait(1s)
  expect tab.texts(css("[aria-label=Core] .name")) == ["B", "C"]
  expect drawn(tab, "A") == [0, 0, 1, 1, 1, 1, 1, 1] and tab.is_enabled("Undo")
}
