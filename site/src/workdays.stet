// Working days and quarters. People work from Monday to Friday.
import json { Json }
import time { Date }

// Working days are numbered without gaps, so a Monday is one more than the Friday before it. The
// range has room for every date.
pub type Day = Int where -1_000_000 <= it <= 3_000_000

// These bounds catch a year that's half typed, and limit how long a schedule can be.
pub type Year = Int where 2000 <= it <= 2099
pub type PlanDate = Date where 2000 <= it.year <= 2099

// Day number 0 is a Thursday.
fn days_since_first_monday(date: Date) -> Int { date.day_number() + 3 }

pub fn on_or_after(date: Date) -> Day {
  days = days_since_first_monday(date)
  days.floor_div(7) * 5 + min(days.floor_mod(7), 5)
}

pub fn on_or_before(date: Date) -> Day {
  days = days_since_first_monday(date)
  days.floor_div(7) * 5 + min(days.floor_mod(7), 4)
}

pub fn date_of(day: Day) -> Date {
  // A working day falls among the dates just as it does among the days that they stand for.
  claim every other: Date {
    (other <= result) == (on_or_after(other) <= day)
      and (result <= other) == (day <= on_or_before(other))
  }

  Date.from_day_number(day.floor_div(5) * 7 + day.floor_mod(5) - 3)
}

pub fn plan_date_of(day: Day) -> PlanDate? { PlanDate.of(date_of(day)) }

pub fn is_monday(day: Day) -> Bool { day.floor_mod(5) == 0 }

// A stretch of working days, which includes both of its ends.
pub data Span { first: Day, last: Day } where first <= last

pub fn Span.size(self) -> Int { @last - @first + 1 }

pub fn Span.has(self, day: Day) -> Bool { @first <= day <= @last }

// The date that's some working days from another, stopping where it would leave this span or get
// further from it. It's none if that's no move at all.
pub fn Span.slide(self, from: Day, days: Int) -> PlanDate? {
  to = (from + days).clamp(min(@first, from), max(@last, from))
  if to == from { none } else { plan_date_of(to) }
}

pub fn Span.days(self) -> List<Int> { @map(day => day) }

pub fn Span.map(self, number_on: fn(Day) -> Int) -> List<Int> {
  List.filled_by(@size(), offset => number_on(@first + offset))
}

pub data Quarter { year: Year, number: Int } where 1 <= number <= 4
pub Quarter is Json

pub fn Quarter.around(date: PlanDate) -> Quarter {
  Quarter { year: date.year, number: (date.month + 2) / 3 }
}

pub fn Quarter.plus(self, quarters: Int) -> Quarter? {
  index = @year * 4 + @number - 1 + quarters
  Quarter { year: try Year.of(index.floor_div(4)), number: index.floor_mod(4) + 1 }
}

pub fn Quarter.label(self) -> Text { "Q{@number} {@year}" }

pub fn Quarter.span(self) -> Span {
  month = @number * 3
  Span {
    first: on_or_after(Date { year: @year, month: month - 2, day: 1 }),
    last: on_or_before(Date { year: @year, month, day: time.days_in_month(@year, month) }),
  }
}
