// Where people work, once the teams' loans are counted.
import time { Date }
import ./roadmap { Id, Loan, Team }
import ./workdays { Day, Span }

fn is_running(loan: Loan, date: Date) -> Bool { loan.first <= date <= loan.last }

// The people that each of a team's loans takes on a day. A team can't give more than it has, so the
// loans are filled in order, and only from its own people.
fn lent_on(team: Team, day: Day) -> List<Size> {
  date = workdays.date_of(day)
  var lent = List<Size>(), at_home = team.staffing.size_on(day)
  for loan in team.loans {
    people = if is_running(loan, date) { min(loan.people, at_home) } else { 0 }
    lent.push(people)
    at_home -= people
  }

  lent
}

fn borrower_of(loan: Loan, teams: [Team]) -> Size {
  teams.find_where(team => team.id == loan.to) else panic("a loan is to a missing team")
}

// How many people work for each team on a day.
pub fn sizes_on(teams: [Team], day: Day) -> List<Size> {
  var sizes = teams.map(team => Size(team.staffing.size_on(day)))
  for lender, team in teams {
    if team.loans.is_empty() { continue }
    for at, people in lent_on(team, day) {
      if people == 0 { continue }
      sizes[lender] -= people
      sizes[borrower_of(team.loans[at], teams)] += people
    }
  }

  sizes
}

// For each team, the people who work for it on each of a span's days.
pub fn sizes_through(teams: [Team], span: Span) -> List<List<Size>> {
  by_day = List.filled_by(span.size(), offset => sizes_on(teams, span.first + offset))
  List.filled_by(teams.size, index => by_day.map(sizes => sizes[index]))
}

// A loan as the chart shows it. `short_days` counts the chart's days on which the lender has too
// few people to fill it.
pub data Listing { loan: Loan, from: Id, lender: Text, borrower: Text, short_days: Int }

// The loans that have a working day on the chart, in the order of their lenders' rows and forms.
pub fn listed(teams: [Team], chart: Span) -> List<Listing> {
  var listings = List<Listing>()
  for team in teams {
    by_day = List.filled_by(chart.size(), offset => lent_on(team, chart.first + offset))
    for at, loan in team.loans {
      days = chart.map(day => day).filter(day => is_running(loan, workdays.date_of(day)))
      if days.is_empty() { continue }
      listings.push(Listing {
        loan,
        from: team.id,
        lender: team.name,
        borrower: teams[borrower_of(loan, teams)].name,
        short_days: days.count(day => by_day[day - chart.first][at] < loan.people),
      })
    }
  }

  listings
}
