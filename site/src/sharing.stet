// Shares out one team's people, day by day. Nothing here knows about dates: a day is a position in
// the list of the team's sizes.

pub data Request { start: Int, effort: Size, most_people: Size }

// The people that one request gets on each day, and the effort that's left when the days run out.
pub data Share { people: List<Size>, left: Size }

// The most people that a request could put to work on a day, given what it got on earlier ones.
pub spec fn can_use(request: Request, people: [Size], day: Int) -> Int {
  if day < request.start {
    0
  } else {
    min(request.most_people, request.effort - people[..day].sum())
  }
}

pub spec fn busy(shares: [Share], day: Int) -> Int { shares.sum(share => share.people[day]) }

// `requests` and `shares` are in order of rank, highest first.
pub type Schedule {
  pub readonly capacity: List<Size>,
  pub readonly requests: List<Request>,
  pub readonly shares: List<Share>,
}
  claim @shares.size == @requests.size
  claim every share in @shares { share.people.size == @capacity.size }
  // Every person-day of an estimate is either worked or reported as left over.
  claim every rank, share in @shares { share.people.sum() + share.left == @requests[rank].effort }
  // The team never gives more than it has.
  claim every day, size in @capacity { busy(@shares, day) <= size }
  // Nothing gets people before its start, over its limit, or after it's done.
  claim every rank, share in @shares {
    every day in 0..@capacity.size {
      share.people[day] <= can_use(@requests[rank], share.people, day)
    }
  }
  // Work goes short only when the whole team is on it or on something ranked higher. So nobody is
  // idle then, and nothing ranked lower has anyone.
  claim every rank, share in @shares {
    every day in 0..@capacity.size {
      if share.people[day] < can_use(@requests[rank], share.people, day) {
        busy(@shares, day) == @capacity[day]
          and every lower in rank + 1..@shares.size { @shares[lower].people[day] == 0 }
      }
    }
  }

pub fn Schedule.new(capacity: [Size], requests: [Request]) -> Schedule {
  claim result.capacity == capacity and result.requests == requests

  var free: List<Size> = copy capacity
  var shares = List<Share>()
  for done, request in requests {
    invariant shares.size == done and free.size == capacity.size

    // Everyone is either busy or free.
    invariant every day, size in capacity { busy(shares, day) + free[day] == size }

    // Once any work has gone short on a day, that day has nobody left to give.
    invariant every rank, share in shares {
      every day in 0..capacity.size {
        if share.people[day] < can_use(requests[rank], share.people, day) {
          free[day] == 0 and every lower in rank + 1..done { shares[lower].people[day] == 0 }
        }
      }
    }

    shares.push(take_people(edit free, request))
  }

  Schedule { capacity, requests, shares }
}

// Gives a request as many of the free people as it can use on each day.
fn take_people(edit free: List<Size>, request: Request) -> Share {
  claim free.size == old free.size and result.people.size == free.size
  claim result.people.sum() + result.left == request.effort
  claim every day in 0..free.size {
    result.people[day] == min((old free)[day], can_use(request, result.people, day))
  }

  claim every day in 0..free.size { free[day] == (old free)[day] - result.people[day] }

  var people = List<Size>()
  var left = request.effort
  for day in 0..free.size {
    taken = if day < request.start { 0 } else { min(free[day], min(request.most_people, left)) }
    people.push(taken)
    free[day] -= taken
    left -= taken
  }

  Share { people, left }
}

// The day on which the last of the work is done, or none if it isn't done.
pub fn Share.last_day(self) -> Size? {
  claim (result is none) == (@left > 0 or @people.all(count => count == 0))
  claim if result is some(last) {
    last < @people.size
      and @people[last] > 0
      and every day in last + 1..@people.size { @people[day] == 0 }
  }

  if @left > 0 { return none }
  @people.find_last_where(count => count > 0)
}
