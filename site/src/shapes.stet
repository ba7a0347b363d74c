// The chart's geometry. In its drawings, a day is `day_width` wide and heights are in people.
import ./workdays { Day, Span }

pub const day_width = 10

// The outline of the area between two edges, which have a height for each day. Every day has its
// own points, even where nothing changes, so that a browser can ease one outline into the next.
fn band(top: [Int], bottom: [Int]) -> Text {
  "M{edge(top).join("L")}L{edge(bottom).reversed().join("L")}Z"
}

fn edge(heights: [Int]) -> List<Text> {
  var points = List<Text>()
  for day, height in heights {
    points.push("{day * day_width} {-height}")
    points.push("{(day + 1) * day_width} {-height}")
  }

  points
}

// A bar grows equally above and below its middle.
pub fn ribbon(people: [Int]) -> Text { band(people, people.map(count => -count)) }

pub fn skyline(people: [Int]) -> Text { band(people, people.map(_ => 0)) }

// Piles each row of people on those before it.
pub fn stack(rows: [List<Int>]) -> List<Text> {
  var floor = List.filled(rows.first()?.size else 0, 0)
  var outlines = List<Text>()
  for row in rows {
    ceiling = List.filled_by(row.size, day => floor[day] + row[day])
    outlines.push(band(ceiling, floor))
    floor = ceiling
  }

  outlines
}

// How far across the chart a day begins, as a percentage.
pub fn left(chart: Span, day: Day) -> F64 { width(chart, day - chart.first) }

pub fn width(chart: Span, days: Int) -> F64 { F64(days) * 100.0 / F64(chart.size()) }

pub fn mondays(chart: Span) -> List<Int> { chart.days().filter(day => workdays.is_monday(day)) }

pub fn month_starts(chart: Span) -> List<Int> {
  chart.days().filter(day => workdays.date_of(day).month != workdays.date_of(day - 1).month)
}

expect ribbon([2, 0]) == "M0 -2L10 -2L10 0L20 0L20 0L10 0L10 2L0 2Z"
expect stack([[1], [2]]) == ["M0 -1L10 -1L10 0L0 0Z", "M0 -3L10 -3L10 -1L0 -1Z"]
expect stack([[1], [2], [4]])[2] == "M0 -7L10 -7L10 -3L0 -3Z"
