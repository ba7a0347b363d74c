// Schedules all the teams together, a day at a time, so that work can wait for any other work.
// Nothing here knows about dates or ids.
import ./sharing { Request, Schedule }

part proofs/waiting

// Where a request is: its team's position, and its own in that team.
pub data Spot { team: Size, rank: Size }

// A team's size on each day, and its requests. `waits` has what each of those waits for.
pub data Workload { capacity: List<Size>, requests: List<Request>, waits: List<List<Spot>> }

pub spec fn is_done_before(schedules: [Schedule], spot: Spot, day: Int) -> Bool {
  spot.team < schedules.size
    and spot.rank < schedules[spot.team].shares.size
    and schedules[spot.team].shares[spot.rank].is_done_before(day)
}

pub spec fn are_done_before(schedules: [Schedule], awaited: [Spot], day: Int) -> Bool {
  every spot in awaited { is_done_before(schedules, spot, day) }
}

// Over the first `days` days, a request has been put off for just as long as it had to wait.
pub spec fn has_waited(
  request: Request,
  asked: Request,
  awaited: [Spot],
  schedules: [Schedule],
  days: Int,
) -> Bool {
  request.effort == asked.effort
    and request.most_people == asked.most_people
    and 0 <= asked.start <= request.start
    and (request.start == asked.start
      or (request.start <= days and not are_done_before(schedules, awaited, request.start - 1)))
    and (request.start >= days or are_done_before(schedules, awaited, request.start))
}

pub spec fn have_waited(schedules: [Schedule], team: Int, workload: Workload, days: Int) -> Bool {
  0 <= team < schedules.size
    and schedules[team].requests.size == workload.requests.size
    and workload.waits.size == workload.requests.size
    and every rank, request in schedules[team].requests {
      has_waited(request, workload.requests[rank], workload.waits[rank], schedules, days)
    }
}

// In the result, a request's start is the first day on which it's free to have people.
pub fn schedule(workloads: [Workload], days: Size) -> List<Schedule> {
  proved require every workload in workloads {
    workload.capacity.size == days
      and workload.waits.size == workload.requests.size
      and every request in workload.requests { request.start >= 0 }
  }

  claim result.size == workloads.size
  claim every team, workload in workloads { result[team].capacity == workload.capacity }
  claim every team, workload in workloads { have_waited(result, team, workload, days) }

  var schedules = workloads.map(workload => Schedule(days, workload.requests))
  for today in 0..days {
    // The days before today are settled, in every team.
    invariant is_staffed_until(schedules, workloads, today)
    invariant every team, workload in workloads { have_waited(schedules, team, workload, today) }

    // This comes before any team works, so that a finish today frees nothing until tomorrow.
    hold_back_waiters(edit schedules, workloads, today)
    staff_teams(edit schedules, workloads, today)
  }

  schedules
}

fn hold_back_waiters(edit schedules: List<Schedule>, workloads: [Workload], today: Size) {
  proved require is_staffed_until(schedules, workloads, today)
  proved require every team, workload in workloads { have_waited(schedules, team, workload, today) }
  claim is_staffed_until(schedules, workloads, today)
  claim every team, workload in workloads { have_waited(schedules, team, workload, today + 1) }

  for team, workload in workloads { hold_back_in_team(edit schedules, team, workload, today) }
}

fn hold_back_in_team(edit schedules: List<Schedule>, team: Size, workload: Workload, today: Size) {
  proved require have_waited(schedules, team, workload, today)
  proved require every schedule in schedules { schedule.is_open_from(today) }
  claim differ_in_requests(schedules, old schedules, team)
  claim have_waited(schedules, team, workload, today + 1)

  for rank, awaited in workload.waits {
    invariant every other, request in schedules[team].requests {
      days = if other < rank { today + 1 } else { today }
      has_waited(request, workload.requests[other], workload.waits[other], old schedules, days)
    }

    if schedules[team].requests[rank].start == today and is_any_left(schedules, awaited, today) {
      schedules[team].hold_back(rank, today)
    }
  }
}

fn is_any_left(schedules: [Schedule], awaited: [Spot], today: Size) -> Bool {
  proved require every schedule in schedules { schedule.is_open_from(today) }
  claim result == not are_done_before(schedules, awaited, today)

  for spot in awaited {
    if schedules[spot.team].shares[spot.rank].left > 0 { return true }
  }

  false
}

fn staff_teams(edit schedules: List<Schedule>, workloads: [Workload], today: Size) {
  proved require is_staffed_until(schedules, workloads, today)
  proved require every team, workload in workloads {
    today < workload.capacity.size and have_waited(schedules, team, workload, today + 1)
  }

  claim is_staffed_until(schedules, workloads, today + 1)
  claim every team, workload in workloads { have_waited(schedules, team, workload, today + 1) }

  for team, workload in workloads {
    invariant schedules.size == workloads.size

    schedules[team].staff(today, workload.capacity[today])
  }
}
