// Shares out one team's people, day by day. Nothing here knows about dates: a day is a position in
// the list of the team's sizes.

part proofs/sharing

pub data Request { start: Int, effort: Size, most_people: Size }

// The people that one request gets on each day, and the effort that's left when the days run out.
pub data Share { people: List<Size>, left: Size }

// The most people that a request could put to work on a day, given what it got on earlier ones.
pub spec fn can_use(request: Request, people: [Size], day: Int) -> Int {
  if day < request.start {
    0
  } else {
    min(request.most_people, request.effort - people[..day].sum())
  }
}

pub spec fn busy(shares: [Share], day: Int) -> Int { shares.sum(share => share.people[day]) }

// `requests` and `shares` are in order of rank, highest first.
pub type Schedule {
  pub readonly capacity: List<Size>,
  pub readonly requests: List<Request>,
  pub readonly shares: List<Share>,
}
  claim @shares.size == @requests.size
  claim every share in @shares { share.people.size == @capacity.size }
  // Every person-day of an estimate is either worked or reported as left over.
  claim every rank, share in @shares { share.people.sum() + share.left == @requests[rank].effort }
  // The team never gives more than it has.
  claim every day, size in @capacity { busy(@shares, day) <= size }
  // Nothing gets people before its start, over its limit, or after it's done.
  claim every rank, share in @shares {
    every day in 0..@capacity.size {
      share.people[day] <= can_use(@requests[rank], share.people, day)
    }
  }
  // Work goes short only when the whole team is on it or on something ranked higher. So nobody is
  // idle then, and nothing ranked lower has anyone.
  claim every rank, share in @shares {
    every day in 0..@capacity.size {
      if share.people[day] < can_use(@requests[rank], share.people, day) {
        busy(@shares, day) == @capacity[day]
          and every lower in rank + 1..@shares.size { @shares[lower].people[day] == 0 }
      }
    }
  }

// The team has nobody yet. `staff` gives it its people, one day after another.
pub fn Schedule.new(days: Size, requests: [Request]) -> Schedule {
  claim result.capacity.size == days and result.requests == requests and result.is_open_from(0)

  shares = requests.map(request => Share { people: List.filled(days, 0), left: request.effort })
  Schedule { capacity: List.filled(days, 0), requests, shares }
}

// Nobody has been shared out on this day, or on any after it.
pub spec fn Schedule.is_open_from(self, today: Size) -> Bool {
  every day in today..@capacity.size { @capacity[day] == 0 }
}

// All of a request's work was done on earlier days than this.
pub spec fn Share.is_done_before(self, today: Int) -> Bool {
  @left == 0 and every day, count in @people { day < today or count == 0 }
}

// Gives each request in turn as many of a day's people as it can use.
pub fn Schedule.staff(edit self, day: Size, size: Size) {
  proved require day < @capacity.size and @is_open_from(day)
  claim @requests == old @requests and @capacity == (old @capacity).with_item_at(day, size)

  // It doesn't change the past.
  claim every rank, share in @shares {
    every earlier in 0..=day {
      share.is_done_before(earlier) == (old @shares)[rank].is_done_before(earlier)
    }
  }

  hand_out(edit @shares, @requests, day, size)

  // The other days are as they were, and so is what each request could use up to this one.
  spec before = old @shares
  prove every rank, share in @shares {
    every other in 0..@capacity.size {
      other == day or share.people[other] == before[rank].people[other]
    }
  }

  prove every other in 0..@capacity.size {
    other == day or busy(@shares, other) == busy(before, other)
  }

  prove every rank, share in @shares {
    every earlier in 0..=day {
      can_use(@requests[rank], share.people, earlier)
        == can_use(@requests[rank], before[rank].people, earlier)
    }
  }

  prove every rank, share in before {
    can_use(@requests[rank], share.people, day) == wants(@requests[rank], share, day)
  } by {
    has_had_nobody_since(old self, rank, day)
  }

  @capacity[day] = size
}

fn hand_out(edit shares: List<Share>, requests: [Request], day: Size, size: Size) {
  proved require shares.size == requests.size
  proved require every share in shares { day < share.people.size and share.people[day] == 0 }
  claim shares.size == requests.size
  claim every rank, share in shares {
    has_one_more_day(share, (old shares)[rank], requests[rank], day)
  }

  claim busy(shares, day) <= size
  claim every rank, share in shares {
    if share.people[day] < wants(requests[rank], (old shares)[rank], day) {
      busy(shares, day) == size
        and every lower in rank + 1..shares.size { shares[lower].people[day] == 0 }
    }
  }

  var free = size
  for done, request in requests {
    // Everyone is either busy or free.
    invariant busy(shares, day) + free == size

    // Once any work has gone short, there's nobody left to give.
    invariant every rank in 0..done {
      if shares[rank].people[day] < wants(requests[rank], (old shares)[rank], day) {
        free == 0 and every lower in rank + 1..shares.size { shares[lower].people[day] == 0 }
      }
    }

    if free == 0 { break }
    edit share = shares[done]
    if day < request.start or share.left == 0 { continue }
    taken = min(free, min(request.most_people, share.left))
    share.people[day] = taken
    share.left -= taken
    free -= taken
  }
}

// Puts off until tomorrow a request that would start today.
pub fn Schedule.hold_back(edit self, rank: Size, today: Size) {
  proved require rank < @requests.size and @requests[rank].start == today and @is_open_from(today)
  claim @capacity == old @capacity and @shares == old @shares
  claim @requests
    == (old @requests).with_item_at(rank, Request { ..old @requests[rank], start: today + 1 })

  @requests[rank].start = today + 1
}

// The day on which the last of the work is done, or none if it isn't done.
pub fn Share.last_day(self) -> Size? {
  claim (result is none) == (@left > 0 or @people.all(count => count == 0))
  claim if result is some(last) {
    last < @people.size
      and @people[last] > 0
      and every day in last + 1..@people.size { @people[day] == 0 }
  }

  if @left > 0 { return none }
  @people.find_last_where(count => count > 0)
}
