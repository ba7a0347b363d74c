import time { Date }
import ./roadmap { Crew, Effort, Id, Initiative, Roadmap, Team }
import ./staffing { Headcount, Staffing }
import ./workdays { Day, PlanDate, Quarter, Span }

// The tests are set in 2027, where January 4 is a Monday.
pub fn date(month_and_day: Str) -> PlanDate {
  Date.parse("2027-{month_and_day}") else panic("not a date")
}

pub fn day(month_and_day: Str) -> Day { workdays.on_or_after(date(month_and_day)) }

// An initiative that's named by its id, as A for 1 and B for 2.
pub fn work(
  id: Id,
  effort: Effort,
  most_people: Crew,
  start: Str,
  promised: Str = "",
) -> Initiative {
  Initiative {
    id,
    name: "{Char(u8(64 + id))}",
    effort,
    most_people,
    start: date(start),
    promised: if promised.is_empty() { none } else { date(promised) },
  }
}

pub fn core(size: Headcount, initiatives: [Initiative]) -> Team {
  Team { id: 100, name: "Core", staffing: Staffing { size }, initiatives }
}

pub fn web(size: Headcount, initiatives: [Initiative]) -> Team {
  Team { id: 101, name: "Web", staffing: Staffing { size }, initiatives }
}

pub fn first_quarter(teams: [Team], newcomer: Id? = none) -> Roadmap {
  Roadmap { quarter: Quarter { year: 2027, number: 1 }, teams, newcomer }
}

pub fn chart() -> Span { Quarter { year: 2027, number: 1 }.span() }

// Small initiatives that start and are due in January, so that generated ones compete.
pub type Few = Int where 1 <= it <= 4
pub type January = Int where 1 <= it <= 31
pub data Sketch { effort: January, most_people: Few, start: January, promised: January }

pub fn sketched(size: Few, sketches: [Sketch]) -> Team {
  core(size, List.filled_by(min(sketches.size, 6), rank => {
    it = sketches[rank]
    work(
      rank + 1,
      it.effort,
      it.most_people,
      "01-{it.start.zero_pad(2)}",
      promised: "01-{it.promised.zero_pad(2)}",
    )
  }))
}
