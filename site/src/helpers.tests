import time { Date }
import ./workdays { Day, PlanDate }

// The tests are set in 2027, where January 4 is a Monday.
pub fn date(month_and_day: Str) -> PlanDate {
  Date.parse("2027-{month_and_day}") else panic("not a date")
}

pub fn day(month_and_day: Str) -> Day { workdays.on_or_after(date(month_and_day)) }
