// Proves that one more request never helps any of the others, and leaves higher ranks alone. None
// of this runs.
import ../sharing { Schedule, busy, can_use }

// The people that higher ranks leave for a request on a day.
spec fn free_for(schedule: Schedule, rank: Int, day: Int) -> Int {
  require 0 <= rank <= schedule.shares.size and 0 <= day < schedule.capacity.size

  schedule.capacity[day] - busy(schedule.shares[..rank], day)
}

pub spec fn done_before(schedule: Schedule, rank: Int, day: Int) -> Int {
  require 0 <= rank < schedule.shares.size and 0 <= day <= schedule.capacity.size

  schedule.shares[rank].people[..day].sum()
}

// A schedule's claims leave it no choice: each request takes all the free people that it can use.
proof fn takes_what_it_can(schedule: Schedule, rank: Int, day: Int) {
  require 0 <= rank < schedule.shares.size and 0 <= day < schedule.capacity.size

  spec people = schedule.shares[rank].people
  claim people[day]
    == min(free_for(schedule, rank, day), can_use(schedule.requests[rank], people, day))
  claim free_for(schedule, rank + 1, day) == free_for(schedule, rank, day) - people[day]
}

// One request has a rank in each of two schedules, and `tight` never leaves it more than `roomy`
// does.
spec fn is_tighter(tight: Schedule, rank: Int, roomy: Schedule, roomy_rank: Int) -> Bool {
  tight.capacity == roomy.capacity
    and 0 <= rank < tight.shares.size
    and 0 <= roomy_rank < roomy.shares.size
    and tight.requests[rank] == roomy.requests[roomy_rank]
    and every day in 0..tight.capacity.size {
      free_for(tight, rank, day) <= free_for(roomy, roomy_rank, day)
    }
}

proof fn never_gets_ahead(tight: Schedule, rank: Int, roomy: Schedule, roomy_rank: Int, day: Int) {
  require is_tighter(tight, rank, roomy, roomy_rank) and 0 <= day <= tight.capacity.size
  claim done_before(tight, rank, day) <= done_before(roomy, roomy_rank, day)

  if day > 0 {
    never_gets_ahead(tight, rank, roomy, roomy_rank, day - 1)

    // In a day, it can catch up only by finishing, since it never has more people to take.
    takes_what_it_can(tight, rank, day - 1)
    takes_what_it_can(roomy, roomy_rank, day - 1)
  }
}

// Work that's behind can use at least as many people, so it leaves no more for the next rank.
proof fn passes_it_down(tight: Schedule, rank: Int, roomy: Schedule, roomy_rank: Int) {
  require is_tighter(tight, rank, roomy, roomy_rank)
  claim every day in 0..tight.capacity.size {
    free_for(tight, rank + 1, day) <= free_for(roomy, roomy_rank + 1, day)
  } by {
    never_gets_ahead(tight, rank, roomy, roomy_rank, day)
  }
}

// Of two schedules whose requests agree down to a rank, either counts as the tighter there.
proof fn agree_down_to(one: Schedule, other: Schedule, rank: Int) {
  require one.capacity == other.capacity and 0 <= rank < min(one.shares.size, other.shares.size)
  require every higher in 0..=rank { one.requests[higher] == other.requests[higher] }
  claim is_tighter(one, rank, other, rank)

  if rank > 0 {
    agree_down_to(one, other, rank - 1)
    passes_it_down(one, rank - 1, other, rank - 1)
  }
}

// So neither gets ahead of the other.
pub proof fn keeps_pace(one: Schedule, other: Schedule, rank: Int, day: Int) {
  require one.capacity == other.capacity and 0 <= rank < min(one.shares.size, other.shares.size)
  require every higher in 0..=rank { one.requests[higher] == other.requests[higher] }
  require 0 <= day <= one.capacity.size
  claim done_before(one, rank, day) == done_before(other, rank, day)

  // Each of the two counts as the tighter.
  agree_down_to(one, other, rank)
  never_gets_ahead(one, rank, other, rank, day)
  agree_down_to(other, one, rank)
  never_gets_ahead(other, rank, one, rank, day)
}

// `after` is `before` with one more request, at the rank `newcomer`.
pub spec fn has_one_more(after: Schedule, before: Schedule, newcomer: Int) -> Bool {
  after.capacity == before.capacity
    and 0 <= newcomer < after.requests.size
    and after.requests.without(newcomer) == before.requests
}

proof fn is_tighter_below(after: Schedule, before: Schedule, newcomer: Int, old_rank: Int) {
  require has_one_more(after, before, newcomer) and newcomer <= old_rank < before.shares.size
  claim is_tighter(after, old_rank + 1, before, old_rank)

  if old_rank > newcomer {
    is_tighter_below(after, before, newcomer, old_rank - 1)
    passes_it_down(after, old_rank, before, old_rank - 1)
  } else if newcomer > 0 {
    agree_down_to(after, before, newcomer - 1)
    passes_it_down(after, newcomer - 1, before, newcomer - 1)
  }
}

pub proof fn helps_nobody(
  after: Schedule,
  before: Schedule,
  newcomer: Int,
  old_rank: Int,
  day: Int,
) {
  require has_one_more(after, before, newcomer)
  require 0 <= old_rank < before.shares.size and 0 <= day <= before.capacity.size
  claim if old_rank < newcomer {
    done_before(after, old_rank, day) == done_before(before, old_rank, day)
  } else {
    done_before(after, old_rank + 1, day) <= done_before(before, old_rank, day)
  }

  if old_rank < newcomer {
    keeps_pace(after, before, old_rank, day)
  } else {
    is_tighter_below(after, before, newcomer, old_rank)

    // Below it, that holds one way only.
    never_gets_ahead(after, old_rank + 1, before, old_rank, day)
  }
}
