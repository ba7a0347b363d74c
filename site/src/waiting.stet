// Schedules all the teams together, a day at a time, so that work can wait for any other work.
// Nothing here knows about dates or ids.
import ./sharing { Request, Schedule }

// Where a request is: its team's position, and its own in that team.
pub data Spot { team: Size, rank: Size }

// A team's size on each day, and its requests. `waits` has what each of those waits for.
pub data Workload { capacity: List<Size>, requests: List<Request>, waits: List<List<Spot>> }

// In the result, a request's start is the first day on which it's free to have people.
pub fn schedule(workloads: [Workload], days: Size) -> List<Schedule> {
  var schedules = workloads.map(workload => Schedule(days, workload.requests))
  for day in 0..days {
    // This comes before any team works, so that a finish today frees nothing until tomorrow.
    for team, workload in workloads { hold_back_waiters(edit schedules, team, workload.waits, day) }
    for team, workload in workloads { schedules[team].staff(day, workload.capacity[day]) }
  }

  schedules
}

fn hold_back_waiters(edit schedules: List<Schedule>, team: Size, waits: [List<Spot>], today: Size) {
  for rank, awaited in waits {
    if schedules[team].requests[rank].start == today
        and awaited.any(spot => schedules[spot.team].shares[spot.rank].left > 0) {
      schedules[team].hold_back(rank, today)
    }
  }
}
