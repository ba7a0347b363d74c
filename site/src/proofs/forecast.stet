// What's needed to carry the schedule's rules over to the calendar.
part of forecast

// The schedule's rules for sharing people, on a day of the calendar.
pub proof fn goes_by_rank(forecast: Forecast, day: Day) {
  require forecast.span.has(day)

  spec size = forecast.size_on(day)
  spec count = forecast.team.initiatives.size
  claim forecast.busy_on(day) <= size
  claim every rank in 0..count { forecast.given_on(rank, day) <= forecast.can_use(rank, day) }
  claim every rank in 0..count {
    if forecast.given_on(rank, day) < forecast.can_use(rank, day) {
      forecast.busy_on(day) == size
        and every lower in rank + 1..count { forecast.given_on(lower, day) == 0 }
    }
  }
}

// Adding the people on some days in a row carries the total on to the last of those days.
pub proof fn totals_carry_on(forecast: Forecast, rank: Size, first: Day, people: [Int]) {
  require rank < forecast.team.initiatives.size
  require every offset, count in people { count == forecast.given_on(rank, first + offset) }
  claim forecast.given_through(rank, first - 1) + people.sum()
    == forecast.given_through(rank, first + people.size - 1)

  if people.size > 0 {
    totals_carry_on(forecast, rank, first, people[..people.size - 1])
  }
}

spec fn is_workload_of(workload: Workload, team: Team, span: Span) -> Bool {
  workload.capacity.size == span.size()
    and workload.requests.size == team.initiatives.size
    and workload.waits.size == team.initiatives.size
    and every rank, work in team.initiatives {
      workload.requests[rank].effort == work.effort
        and workload.requests[rank].most_people == work.most_people
        and span.first + workload.requests[rank].start == workdays.on_or_after(work.start)
        and workload.waits[rank].size == work.waits_for.size
    }
}

spec fn are_for_initiatives(schedules: [Schedule], span: Span) -> Bool {
  every schedule in schedules {
    schedule.capacity.size == span.size()
      and every request in schedule.requests { request.effort > 0 }
  }
}

spec fn is_at(
  other: Awaited,
  spot: Spot,
  teams: [Team],
  schedules: [Schedule],
  span: Span,
) -> Bool {
  other.spot == spot
    and spot.team < min(teams.size, schedules.size)
    and spot.rank < min(teams[spot.team].initiatives.size, schedules[spot.team].shares.size)
    and other.name == teams[spot.team].initiatives[spot.rank].name
    and other.finish == finish_of(schedules[spot.team].shares[spot.rank], span)
}
