// Proves that a loan changes nothing outside its dates, whatever other loans there are.
part of lending

// `rest` is `team` without its loan at `gone`.
spec fn lacks_loan(rest: Team, team: Team, gone: Int) -> Bool {
  0 <= gone < team.loans.size
    and rest.id == team.id
    and rest.staffing == team.staffing
    and rest.loans == team.loans.without(gone)
}

// Outside its dates, taking a loan away changes no team's people.
pub proof fn keeps_to_its_dates(teams: [Team], rest: [Team], lender: Size, gone: Size, day: Day) {
  require lender < teams.size and rest.size == teams.size
  require lacks_loan(rest[lender], teams[lender], gone)
  require every index, team in teams { index == lender or identical(rest[index], team) }
  require day < workdays.on_or_after(teams[lender].loans[gone].first)
    or workdays.on_or_before(teams[lender].loans[gone].last) < day
  claim every index in 0..teams.size {
    working_for(rest, index, day) == working_for(teams, index, day)
  }

  prove every index in 0..teams.size {
    every at, team in teams {
      sent(rest[at], rest[at].loans.size, rest, index, day)
        == sent(team, team.loans.size, teams, index, day)
    }
  } by {
    goes_by_id(rest[at], rest[at].loans.size, rest, teams, index, day)
    sends_the_same(rest[lender], teams[lender], gone, teams[lender].loans.size, teams, index, day)
  }
}

// Where a loan's people go depends only on the teams' ids.
proof fn goes_by_id(lender: Team, count: Size, one: [Team], other: [Team], index: Int, day: Day) {
  require count <= lender.loans.size and one.size == other.size
  require every at, team in one { team.id == other[at].id }
  claim sent(lender, count, one, index, day) == sent(lender, count, other, index, day)

  if count > 0 { goes_by_id(lender, count - 1, one, other, index, day) }
}

proof fn sends_the_same(
  rest: Team,
  team: Team,
  gone: Size,
  count: Size,
  teams: [Team],
  index: Int,
  day: Day,
) {
  require lacks_loan(rest, team, gone) and asked(team.loans[gone], day) == 0
  require count <= team.loans.size

  spec fewer = if count > gone { count - 1 } else { count }
  claim left_by(rest, fewer, day) == left_by(team, count, day)
  claim sent(rest, fewer, teams, index, day) == sent(team, count, teams, index, day)

  if count > 0 {
    sends_the_same(rest, team, gone, count - 1, teams, index, day)
  }
}
