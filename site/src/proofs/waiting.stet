// What's true of the teams' schedules partway through.
part of waiting

spec fn is_staffed_until(schedules: [Schedule], workloads: [Workload], today: Int) -> Bool {
  schedules.size == workloads.size
    and every team, workload in workloads { has_sizes_until(schedules[team], workload, today) }
}

spec fn has_sizes_until(schedule: Schedule, workload: Workload, today: Int) -> Bool {
  schedule.capacity.size == workload.capacity.size and every day, size in schedule.capacity {
    size == if day < today { workload.capacity[day] } else { 0 }
  }
}

// They differ only in one team's requests.
spec fn differ_in_requests(after: [Schedule], before: [Schedule], team: Size) -> Bool {
  after.size == before.size and every other in 0..after.size {
    after[other].capacity == before[other].capacity
      and after[other].shares == before[other].shares
      and (other == team or after[other].requests == before[other].requests)
  }
}
