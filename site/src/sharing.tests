fn ask(effort: Size, most_people: Size, start: Int = 0) -> Request {
  Request { start, effort, most_people }
}

fn scheduled(capacity: [Size], requests: [Request]) -> Schedule {
  var schedule = Schedule.new(capacity.size, requests)
  for day, size in capacity { schedule.staff(day, size) }
  schedule
}

fn staffing(capacity: [Size], requests: [Request]) -> List<List<Size>> {
  scheduled(capacity, requests).shares.map(share => share.people)
}

test "the last day takes only the people that it needs, and the rest move on" {
  expect staffing([4, 4, 4, 4], [ask(7, 3), ask(6, 4)]) == [[3, 3, 1, 0], [1, 1, 3, 1]]
}

test "higher-ranked work that starts later pauses what's under way" {
  expect staffing([2, 2, 2, 2], [ask(4, 2, start: 1), ask(4, 2)]) == [[0, 2, 2, 0], [2, 0, 0, 2]]
}

test "work follows the team's size, even down to nobody" {
  expect staffing([3, 0, 1, 5], [ask(8, 4)]) == [[3, 0, 1, 4]]
}

test "work that doesn't fit has effort left, and no last day" {
  shares = scheduled([2, 2], [ask(4, 2), ask(5, 2)]).shares
  expect shares.map(share => share.left) == [0, 5]
  expect shares[0].last_day() == 1 and shares[1].last_day() is none
}

type UpToSix = Int where 0 <= it <= 6

// The model hands out one person at a time, where the code gives a request its whole day's share.
test "matches handing people out each morning" (
  sizes: List<UpToSix>,
  asks: List<(UpToSix, UpToSix, UpToSix)>,
) {
  requests = asks.map(((effort, most, start)) => ask(effort * 3, most, start: start))
  shares = scheduled(sizes.map(size => Size(size)), requests).shares
  var left = requests.map(request => request.effort)
  for day, size in sizes {
    var given = List.filled(requests.size, 0)
    for _ in 0..size {
      for rank, request in requests {
        if day >= request.start and left[rank] > 0 and given[rank] < request.most_people {
          given[rank] += 1
          left[rank] -= 1
          break
        }
      }
    }

    expect shares.map(share => Int(share.people[day])) == given
  }

  expect shares.map(share => share.left) == left
}
