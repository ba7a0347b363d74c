// What's needed to compare a team's forecast with the newcomer and without.
part of forecast

// Nothing in the team waits.
pub spec fn Forecast.has_no_waits(self) -> Bool {
  every work in @team.initiatives { work.waits_for.is_empty() }
}

// `after` is `before` with one more initiative, at the rank `newcomer`, or else with the same ones.
// Their waits may differ.
pub spec fn has_one_more(after: Forecast, before: Forecast, newcomer: Size?) -> Bool {
  after.span == before.span
    and after.sizes() == before.sizes()
    and roadmap.is_left_of(before.team, after.team, newcomer)
}

// Work that's never ahead in one forecast of where it is in another ends no sooner there.
proof fn ends_no_sooner(slow: Forecast, rank: Size, fast: Forecast, fast_rank: Size) {
  require slow.span == fast.span
  require rank < slow.team.initiatives.size and fast_rank < fast.team.initiatives.size
  require slow.team.initiatives[rank].effort == fast.team.initiatives[fast_rank].effort
  require every day in 0..=slow.span.size() {
    crowding.done_before(slow.schedule, rank, day)
      <= crowding.done_before(fast.schedule, fast_rank, day)
  }

  claim not fast.finish(fast_rank).is_later_than(slow.finish(rank))

  if slow.finish(rank) is :on(last) {
    spec days = last - slow.span.first + 1
    prove crowding.done_before(slow.schedule, rank, days)
      <= crowding.done_before(fast.schedule, fast_rank, days)
  }
}

// Without waits, the work below a newcomer ends no sooner, and the rest ends as it would have.
pub proof fn only_delays(
  after: Forecast,
  before: Forecast,
  newcomer: Size?,
  old_rank: Size,
  rank: Size,
) {
  require has_one_more(after, before, newcomer) and old_rank < before.team.initiatives.size
  require after.has_no_waits()
  require rank
    == if newcomer is some(above) and above <= old_rank { old_rank + 1 } else { old_rank }

  spec was = before.finish(old_rank)
  spec now = after.finish(rank)
  claim now == was or (rank > old_rank and now.is_later_than(was))

  ask_for_the_same(after, before, newcomer)
  prove every day in 0..=after.span.size() {
    done = crowding.done_before(after.schedule, rank, day)
    otherwise = crowding.done_before(before.schedule, old_rank, day)
    done <= otherwise and (rank > old_rank or done == otherwise)
  } by {
    if newcomer is some(added) {
      crowding.helps_nobody(after.schedule, before.schedule, added, old_rank, day)
    } else {
      crowding.keeps_pace(after.schedule, before.schedule, rank, day)
    }
  }

  ends_no_sooner(after, rank, before, old_rank)
  if rank == old_rank { ends_no_sooner(before, old_rank, after, rank) }
}

// Without waits, a newcomer changes no other request.
proof fn ask_for_the_same(after: Forecast, before: Forecast, newcomer: Size?) {
  require has_one_more(after, before, newcomer) and after.has_no_waits()
  claim after.schedule.capacity == before.schedule.capacity
  claim if newcomer is some(added) {
    after.schedule.requests.without(added) == before.schedule.requests
  } else {
    after.schedule.requests == before.schedule.requests
  }
}
