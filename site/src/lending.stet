// Where people work, once the teams' loans are counted.
import time { Date }
import ./roadmap { Id, Loan, Team }
import ./workdays { Day, Span }

part proofs/lending

// The people that a loan asks for on a working day. Outside its dates, that's nobody.
pub spec fn asked(loan: Loan, day: Day) -> Int {
  if day < workdays.on_or_after(loan.first) or workdays.on_or_before(loan.last) < day {
    0
  } else {
    loan.people
  }
}

// Those of a team's own people that its first `count` loans leave at home.
pub spec fn left_by(team: Team, count: Int, day: Day) -> Int {
  require 0 <= count <= team.loans.size

  max(0, team.staffing.size_on(day) - team.loans[..count].sum(loan => asked(loan, day)))
}

// The people that a team's loan gets.
pub spec fn granted(team: Team, at: Int, day: Day) -> Int {
  require 0 <= at < team.loans.size

  min(asked(team.loans[at], day), left_by(team, at, day))
}

// The people that a lender's first `count` loans send to the team at `index`.
pub spec fn sent(lender: Team, count: Int, teams: [Team], index: Int, day: Day) -> Int {
  require 0 <= count <= lender.loans.size

  range_list(0, count)
    .sum(at => if teams.find_where(team => team.id == lender.loans[at].to) == index {
      granted(lender, at, day)
    } else {
      0
    })
}

// A team has those of its own people that it doesn't lend, and those that it's sent.
pub spec fn working_for(teams: [Team], index: Int, day: Day) -> Int {
  require 0 <= index < teams.size

  left_by(teams[index], teams[index].loans.size, day)
    + teams.sum(lender => sent(lender, lender.loans.size, teams, index, day))
}

fn is_running(loan: Loan, date: Date) -> Bool { loan.first <= date <= loan.last }

// The people that each of a team's loans takes on a day. A team can't give more than it has, so the
// loans are filled in order, and only from its own people.
fn lent_on(team: Team, day: Day) -> List<Size> {
  claim result.size == team.loans.size
  claim every at, people in result { people == granted(team, at, day) }

  // A team that has enough people fills every loan, and one that hasn't gives just what it has.
  claim if team.loans.sum(loan => asked(loan, day)) <= team.staffing.size_on(day) {
    every at, people in result { people == asked(team.loans[at], day) }
  }

  claim result.sum() + left_by(team, team.loans.size, day) == team.staffing.size_on(day)

  date = workdays.date_of(day)
  var lent = List<Size>(), at_home = team.staffing.size_on(day)
  for at, loan in team.loans {
    invariant lent.size == at and at_home == left_by(team, at, day)
    invariant lent.sum() + at_home == team.staffing.size_on(day)

    people = if is_running(loan, date) { min(loan.people, at_home) } else { 0 }
    lent.push(people)
    at_home -= people
  }

  lent
}

fn borrower_of(loan: Loan, teams: [Team]) -> Size {
  teams.find_where(team => team.id == loan.to) else panic("a loan is to a missing team")
}

// How many people work for each team on a day.
pub fn sizes_on(teams: [Team], day: Day) -> List<Size> {
  claim result.size == teams.size
  claim every index, size in result { size == working_for(teams, index, day) }

  // Nobody is counted twice, made up or lost.
  claim result.sum() == teams.sum(team => team.staffing.size_on(day))

  // On a day that's outside every loan's dates, each team has just its own people.
  claim if (every team in teams {
    every loan in team.loans { asked(loan, day) == 0 }
  }) {
    every index, size in result { size == teams[index].staffing.size_on(day) }
  }

  var sizes = teams.map(team => Size(team.staffing.size_on(day)))
  for lender, team in teams {
    // The teams before this one have sent their people, and the rest still have theirs.
    invariant every index, size in sizes {
      size
        == left_by(teams[index], if index < lender { teams[index].loans.size } else { 0 }, day)
          + teams[..lender].sum(other => sent(other, other.loans.size, teams, index, day))
    }

    if team.loans.is_empty() { continue }
    spec before = sizes
    for at, people in lent_on(team, day) {
      invariant every index, size in sizes {
        gone = if index == lender { left_by(team, 0, day) - left_by(team, at, day) } else { 0 }
        size == before[index] - gone + sent(team, at, teams, index, day)
      }

      if people == 0 { continue }
      sizes[lender] -= people
      sizes[borrower_of(team.loans[at], teams)] += people
    }
  }

  sizes
}

pub spec fn are_sizes_of(sizes: [Size], teams: [Team], index: Size, span: Span) -> Bool {
  index < teams.size
    and sizes.size == span.size()
    and every offset, size in sizes { size == working_for(teams, index, span.first + offset) }
}

// For each team, the people who work for it on each of a span's days.
pub fn sizes_through(teams: [Team], span: Span) -> List<List<Size>> {
  claim result.size == teams.size
  claim every index, sizes in result { are_sizes_of(sizes, teams, index, span) }

  by_day = List.filled_by(span.size(), offset => sizes_on(teams, span.first + offset))
  List.filled_by(teams.size, index => by_day.map(sizes => sizes[index]))
}

// A loan as the chart shows it. `short_days` counts the chart's days on which the lender has too
// few people to fill it.
pub data Listing { loan: Loan, from: Id, lender: Text, borrower: Text, short_days: Int }

// The loans that have a working day on the chart, in the order of their lenders' rows and forms.
pub fn listed(teams: [Team], chart: Span) -> List<Listing> {
  var listings = List<Listing>()
  for team in teams {
    by_day = List.filled_by(chart.size(), offset => lent_on(team, chart.first + offset))
    for at, loan in team.loans {
      days = chart.days().filter(day => is_running(loan, workdays.date_of(day)))
      if days.is_empty() { continue }
      listings.push(Listing {
        loan,
        from: team.id,
        lender: team.name,
        borrower: teams[borrower_of(loan, teams)].name,
        short_days: days.count(day => by_day[day - chart.first][at] < loan.people),
      })
    }
  }

  listings
}
