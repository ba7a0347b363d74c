// Lemmas that carry the schedule's rules over to the calendar.
part of forecast

// The schedule's rules for sharing people, on a day of the calendar.
pub proof fn goes_by_rank(forecast: Forecast, day: Day) {
  require forecast.span.has(day)

  spec size = forecast.size_on(day)
  spec count = forecast.team.initiatives.size
  claim forecast.busy_on(day) <= size
  claim every rank in 0..count { forecast.given_on(rank, day) <= forecast.can_use(rank, day) }
  claim every rank in 0..count {
    if forecast.given_on(rank, day) < forecast.can_use(rank, day) {
      forecast.busy_on(day) == size
        and every lower in rank + 1..count { forecast.given_on(lower, day) == 0 }
    }
  }
}

// Adding the people on some days in a row carries the total on to the last of those days.
pub proof fn totals_carry_on(forecast: Forecast, rank: Size, first: Day, people: [Int]) {
  require rank < forecast.team.initiatives.size
  require every offset, count in people { count == forecast.given_on(rank, first + offset) }
  claim forecast.given_through(rank, first - 1) + people.sum()
    == forecast.given_through(rank, first + people.size - 1)

  if people.size > 0 {
    totals_carry_on(forecast, rank, first, people[..people.size - 1])
  }
}

// Work that's never ahead in one forecast of where it is in another ends no sooner there.
proof fn ends_no_sooner(slow: Forecast, rank: Size, fast: Forecast, fast_rank: Size) {
  require slow.span == fast.span
  require rank < slow.team.initiatives.size and fast_rank < fast.team.initiatives.size
  require slow.team.initiatives[rank].effort == fast.team.initiatives[fast_rank].effort
  require every day in 0..=slow.span.size() {
    crowding.done_before(slow.schedule, rank, day)
      <= crowding.done_before(fast.schedule, fast_rank, day)
  }

  claim not fast.finish(fast_rank).is_later_than(slow.finish(rank))

  if slow.finish(rank) is :on(last) {
    spec days = last - slow.span.first + 1
    prove crowding.done_before(slow.schedule, rank, days)
      <= crowding.done_before(fast.schedule, fast_rank, days)
  }
}

// Without waits, the work below a newcomer ends no sooner, and the rest ends as it would have.
pub proof fn only_delays(
  after: Forecast,
  before: Forecast,
  newcomer: Size?,
  old_rank: Size,
  rank: Size,
) {
  require has_one_more(after, before, newcomer) and old_rank < before.team.initiatives.size
  require after.has_no_waits()
  require rank
    == if newcomer is some(above) and above <= old_rank { old_rank + 1 } else { old_rank }

  spec was = before.finish(old_rank)
  spec now = after.finish(rank)
  claim now == was or (rank > old_rank and now.is_later_than(was))

  ask_for_the_same(after, before, newcomer)
  prove every day in 0..=after.span.size() {
    done = crowding.done_before(after.schedule, rank, day)
    otherwise = crowding.done_before(before.schedule, old_rank, day)
    done <= otherwise and (rank > old_rank or done == otherwise)
  } by {
    if newcomer is some(added) {
      crowding.helps_nobody(after.schedule, before.schedule, added, old_rank, day)
    } else {
      crowding.keeps_pace(after.schedule, before.schedule, rank, day)
    }
  }

  ends_no_sooner(after, rank, before, old_rank)
  if rank == old_rank { ends_no_sooner(before, old_rank, after, rank) }
}

// Without waits, a newcomer changes no other request.
proof fn ask_for_the_same(after: Forecast, before: Forecast, newcomer: Size?) {
  require has_one_more(after, before, newcomer) and after.has_no_waits()
  claim after.schedule.capacity == before.schedule.capacity
  claim if newcomer is some(added) {
    after.schedule.requests.without(added) == before.schedule.requests
  } else {
    after.schedule.requests == before.schedule.requests
  }
}

spec fn is_workload_of(workload: Workload, team: Team, span: Span) -> Bool {
  workload.capacity.size == span.size()
    and workload.requests.size == team.initiatives.size
    and workload.waits.size == team.initiatives.size
    and every rank, work in team.initiatives {
      workload.requests[rank].effort == work.effort
        and workload.requests[rank].most_people == work.most_people
        and span.first + workload.requests[rank].start == workdays.on_or_after(work.start)
        and workload.waits[rank].size == work.waits_for.size
    }
}

spec fn are_for_initiatives(schedules: [Schedule], span: Span) -> Bool {
  every schedule in schedules {
    schedule.capacity.size == span.size()
      and every request in schedule.requests { request.effort > 0 }
  }
}

spec fn is_at(
  other: Awaited,
  spot: Spot,
  teams: [Team],
  schedules: [Schedule],
  span: Span,
) -> Bool {
  other.spot == spot
    and spot.team < min(teams.size, schedules.size)
    and spot.rank < min(teams[spot.team].initiatives.size, schedules[spot.team].shares.size)
    and other.name == teams[spot.team].initiatives[spot.rank].name
    and other.finish == finish_of(schedules[spot.team].shares[spot.rank], span)
}
