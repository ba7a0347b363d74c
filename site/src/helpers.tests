// Builds the teams and roadmaps that tests use, by hand or from generated values.
import time { Date }
import ./impact { Impact }
import ./roadmap { Crew, Effort, Id, Initiative, Loan, Roadmap, Team }
import ./staffing { Headcount, Resize, Staffing }
import ./workdays { Day, PlanDate, Quarter, Span }

// The tests are set in 2027, where January 4 is a Monday.
pub fn date(month_and_day: Str) -> PlanDate {
  Date.parse("2027-{month_and_day}") else panic("not a date")
}

pub fn day(month_and_day: Str) -> Day { workdays.on_or_after(date(month_and_day)) }

// An initiative that's named by its id, as A for 1 and B for 2.
pub fn work(
  id: Id,
  effort: Effort,
  most_people: Crew,
  start: Str,
  promised: Str = "",
  waits_for: List<Id> = [],
) -> Initiative {
  Initiative {
    id,
    name: "{Char(u8(64 + id))}",
    effort,
    most_people,
    start: date(start),
    promised: if promised.is_empty() { none } else { date(promised) },
    waits_for,
  }
}

pub fn called(name: Str, unnamed: Initiative) -> Initiative { Initiative { ..unnamed, name } }

pub fn core(size: Headcount, initiatives: [Initiative]) -> Team {
  Team { id: 100, name: "Core", staffing: Staffing { size }, initiatives }
}

pub fn web(size: Headcount, initiatives: [Initiative]) -> Team {
  Team { id: 101, name: "Web", staffing: Staffing { size }, initiatives }
}

pub fn data_team(size: Headcount, initiatives: [Initiative]) -> Team {
  Team { id: 102, name: "Data", staffing: Staffing { size }, initiatives }
}

pub fn loan(people: Crew, to: Id, first: Str, last: Str) -> Loan {
  Loan { to, people, first: date(first), last: date(last) }
}

pub fn first_quarter(teams: [Team], newcomer: Id? = none) -> Roadmap {
  Roadmap { quarter: Quarter { year: 2027, number: 1 }, teams, newcomer }
}

pub fn chart() -> Span { Quarter { year: 2027, number: 1 }.span() }

// The last date of that chart.
pub const quarter_end: PlanDate = Date { year: 2027, month: 3, day: 31 }

// For a team that's alone on its roadmap.
pub fn impact_on(team: Team, newcomer: Id?, shown: Span) -> Impact {
  impact.on_teams(first_quarter([team], newcomer: newcomer), shown)[0]
}

pub type Few = Int where 1 <= it <= 4
pub type FewOrNobody = Int where 0 <= it <= 4
pub type Several = Int where 1 <= it <= 31

// The highest rolls choose the unusual cases.
pub type Roll = Int where 0 <= it <= 9

pub data When { day: Several, roll: Roll }

// Most dates are in January, so that generated work competes. The rest are before the chart, around
// its end, or over a year away.
pub fn When.date(self) -> PlanDate {
  skipped = match @roll {
    7 => -31
    8 => 440
    9 => 70
    else => 0
  }

  date("01-01").plus_days(skipped + @day - 1) else panic("not a date")
}

// Now and then the effort is multiplied, so that the work may outlast the forecast.
pub data WorkSketch { effort: Several, roll: Roll, most_people: Few, start: When, promised: When? }

pub data Sketch { size: FewOrNobody, resizes: List<(When, FewOrNobody)>, ranked: List<WorkSketch> }

// A small team, whose initiatives are numbered from 1 in order of rank.
pub fn sketched(sketch: Sketch) -> Team {
  var team = core(sketch.size, List.filled_by(min(sketch.ranked.size, 6), rank => {
    it = sketch.ranked[rank]
    effort = if it.roll == 9 { it.effort * 40 } else { Int(it.effort) }
    Initiative {
      ..work(rank + 1, effort, it.most_people, "01-01"),
      start: it.start.date(),
      promised: it.promised?.date(),
    }
  }))

  team.staffing.resizes = sketch.resizes.map(((from, size)) => Resize { from: from.date(), size })
  team
}

// Two teams whose work may wait. `order` shuffles the work, and each pair in `waits` picks two of
// it, of which the later waits for the earlier. So any waits can come up, apart from a circle.
pub data Tangle { core: Sketch, web: Sketch, order: List<Roll>, waits: List<(Several, Several)> }

// The initiatives are numbered from 1, in the chart's order.
pub fn tangled(tangle: Tangle) -> List<Team> {
  var teams: List<Team> = [
    sketched(tangle.core),
    Team { ..sketched(tangle.web), id: 101, name: "Web" },
  ]
  count = teams.sum(team => team.initiatives.size)
  order =
    List.filled_by(count, index => Id(index + 1)).sorted_by(id => tangle.order.get(id - 1) else 5)
  var id: Id = 0
  for edit team in teams {
    for edit it in team.initiatives {
      id += 1
      (it.id, it.name) = (id, work(id, 1, 1, "01-01").name)
      for (one, other) in tangle.waits {
        (earlier, later) = (min(one % count, other % count), max(one % count, other % count))
        if earlier < later and order[later] == id and not it.waits_for.has(order[earlier]) {
          it.waits_for.push(order[earlier])
        }
      }
    }
  }

  teams
}

pub data LoanSketch { lender: Roll, is_to_next: Bool, people: Few, one_end: When, other_end: When }

// The two teams of a tangle, and a third with no work, which lend to each other. Their loans may
// overlap, and ask for more people than there are.
pub data Pool { tangle: Tangle, spare: FewOrNobody, loans: List<LoanSketch> }

pub fn pooled(pool: Pool) -> List<Team> {
  var teams = tangled(pool.tangle)
  teams.push(data_team(pool.spare, []))
  for it in pool.loans {
    to = teams[(it.lender + (if it.is_to_next { 1 } else { 2 })) % 3].id
    ends = [it.one_end.date(), it.other_end.date()].sorted()
    teams[it.lender % 3].loans.push(Loan { to, people: it.people, first: ends[0], last: ends[1] })
  }

  teams
}
