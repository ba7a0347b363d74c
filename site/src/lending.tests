import ./helpers { Pool, Roll, core, data_team, date, day, loan, pooled, web }
import ./model
import ./staffing { Resize }

// Core has 3 people, Web 1 and Data none.
fn three_teams(from_core: List<Loan>, from_web: List<Loan> = []) -> List<Team> {
  [
    Team { ..core(3, []), loans: from_core },
    Team { ..web(1, []), loans: from_web },
    data_team(0, []),
  ]
}

test "a loan includes its first and last day, and one for a weekend moves nobody" {
  teams = three_teams([loan(2, 101, "01-12", "01-14"), loan(1, 102, "01-09", "01-10")])
  week = Span { first: day("01-08"), last: day("01-15") }
  expect sizes_through(teams, week) == [[3, 3, 1, 1, 1, 3], [1, 1, 3, 3, 3, 1], [0, 0, 0, 0, 0, 0]]
}

test "a team lends only the people that it has, to its loans in order" {
  var teams = three_teams([loan(2, 102, "01-11", "01-22"), loan(2, 101, "01-04", "01-22")])
  teams[0].staffing.resizes = [Resize { from: date("01-18"), size: 0 }]
  expect sizes_on(teams, day("01-08")) == [1, 3, 0]
  expect sizes_on(teams, day("01-11")) == [0, 2, 2]
  expect sizes_on(teams, day("01-18")) == [0, 1, 0]
}

test "borrowed people aren't lent on, or lent back" {
  (to, sizes) = each((102, [1, 2, 1]), (100, [2, 2, 0]))
  teams = three_teams([loan(2, 101, "01-11", "01-11")], from_web: [loan(3, to, "01-11", "01-11")])
  expect sizes_on(teams, day("01-11")).map(size => Int(size)) == sizes
}

test "outside its dates, a loan changes no team's people" (pool: Pool, lender: Roll, pick: Roll) {
  teams = pooled(pool)
  var without = copy teams
  edit loans = without[lender % 3].loans
  if loans.is_empty() { return }
  gone = loans.remove(pick % loans.size)
  for on in model.weekdays(date("01-01"), date("04-30")) {
    today = workdays.on_or_after(on)
    expect gone.first <= on <= gone.last or sizes_on(teams, today) == sizes_on(without, today)
    expect sizes_on(teams, today).sum() == teams.sum(team => model.size_on(team, on))
  }
}
