// Puts the teams' work on the calendar, and says when each initiative finishes.
import ./finishes { Finish }
import ./holdups { Awaited, is_held_up }
import ./proofs/crowding
import ./roadmap { Id, Initiative, Team }
import ./sharing { Request, Schedule, Share }
import ./waiting { Spot, Workload }
import ./workdays { Day, Span }

part proofs/forecast, proofs/newcomer

// One team's part of the forecast. The schedule's days are those of `span`, and `awaited` has what
// each initiative waits for.
pub type Forecast {
  pub readonly team: Team,
  pub readonly span: Span,
  pub readonly awaited: List<List<Awaited>>,
  schedule: Schedule,
}
  // The schedule is for each of the span's days, and for the initiatives as they were entered.
  claim @schedule.capacity.size == @span.size()
  claim @schedule.requests.size == @team.initiatives.size
  claim every rank, work in @team.initiatives {
    @schedule.requests[rank].effort == work.effort
      and @schedule.requests[rank].most_people == work.most_people
  }
  // An initiative is free to have people on exactly the days, from its start on, that it doesn't
  // wait.
  claim @awaited.size == @team.initiatives.size
  claim every rank, work in @team.initiatives {
    @awaited[rank].size == work.waits_for.size
      and is_first_free_day(
        @span.first + @schedule.requests[rank].start,
        work,
        @awaited[rank],
        @span,
      )
  }

// For work that's never free, it's the day after the span.
spec fn is_first_free_day(day: Int, work: Initiative, awaited: [Awaited], span: Span) -> Bool {
  start = workdays.on_or_after(work.start)
  start <= day
    and (day == start or is_held_up(awaited, day - 1))
    and (day > span.last or not is_held_up(awaited, day))
}

// `other` has the name and the finish that these forecasts give to the work with this id.
pub spec fn stands_for(other: Awaited, id: Id, forecasts: [Forecast]) -> Bool {
  other.spot.team < forecasts.size
    and forecasts[other.spot.team].team.initiatives.get(other.spot.rank) is some(work)
    and work.id == id
    and other.name == work.name
    and other.finish == forecasts[other.spot.team].finish(other.spot.rank)
}

// What each forecast says of the work that's waited for is what that work's own forecast says.
pub spec fn agree_on_waits(forecasts: [Forecast]) -> Bool {
  every forecast in forecasts {
    every rank, work in forecast.team.initiatives {
      every at, id in work.waits_for { stands_for(forecast.awaited[rank][at], id, forecasts) }
    }
  }
}

// `sizes` has the people who work for each team, on each of the span's days.
pub fn for_teams(teams: [Team], sizes: [List<Size>], span: Span) -> List<Forecast> {
  proved require sizes.size == teams.size and every row in sizes { row.size == span.size() }
  proved require every team in teams {
    every work in team.initiatives { span.first <= workdays.on_or_after(work.start) }
  }

  claim result.size == teams.size
  claim every index, forecast in result { forecast.team == teams[index] and forecast.span == span }
  claim every index, forecast in result { forecast.sizes() == sizes[index] }
  claim agree_on_waits(result)

  spots = spots_by_id(teams)
  workloads =
    List.filled_by(teams.size, index => workload_of(teams[index], sizes[index], spots, span))
  schedules = waiting.schedule(workloads, span.size())
  List.filled_by(teams.size, index => Forecast(teams, index, workloads[index], schedules, span))
}

fn Forecast.new(
  teams: [Team],
  index: Size,
  workload: Workload,
  schedules: [Schedule],
  span: Span,
) -> Forecast {
  proved require index < teams.size and is_workload_of(workload, teams[index], span)
  proved require waiting.have_waited(schedules, index, workload, span.size())
  proved require schedules[index].capacity == workload.capacity
    and are_for_initiatives(schedules, span)
  claim result.team == teams[index]
    and result.span == span
    and identical(result.schedule, schedules[index])
  claim every rank, waits in workload.waits {
    every at, spot in waits {
      is_at(result.awaited[rank][at], spot, teams, schedules, span)
    }
  }

  awaited = workload.waits.map(waits => awaited_at(waits, teams, schedules, span))
  Forecast { team: teams[index], span, awaited, schedule: schedules[index] }
}

fn awaited_at(spots: [Spot], teams: [Team], schedules: [Schedule], span: Span) -> List<Awaited> {
  proved require are_for_initiatives(schedules, span)
  claim result.size == spots.size
  claim every at, spot in spots { is_at(result[at], spot, teams, schedules, span) }
  claim every offset in 0..span.size() {
    is_held_up(result, span.first + offset) == not waiting.are_done_before(schedules, spots, offset)
  }

  spots.map(spot => Awaited {
    spot,
    name: teams[spot.team].initiatives[spot.rank].name,
    finish: finish_of(schedules[spot.team].shares[spot.rank], span),
  })
}

fn spots_by_id(teams: [Team]) -> Map<Id, Spot> {
  claim every id, spot in result {
    spot.team < teams.size and teams[spot.team].initiatives.get(spot.rank)?.id == id
  }

  var spots = Map<Id, Spot>()
  for index, team in teams {
    for rank, work in team.initiatives { spots[work.id] = Spot { team: index, rank } }
  }

  spots
}

fn workload_of(team: Team, sizes: [Size], spots: Map<Id, Spot>, span: Span) -> Workload {
  proved require sizes.size == span.size()
  claim is_workload_of(result, team, span) and result.capacity == sizes
  claim every rank, work in team.initiatives {
    every at, id in work.waits_for { spots.get(id) == result.waits[rank][at] }
  }

  Workload {
    capacity: sizes,
    requests: team.initiatives.map(work => Request {
      start: workdays.on_or_after(work.start) - span.first,
      effort: work.effort,
      most_people: work.most_people,
    }),
    waits: team.initiatives.map(work => work.waits_for.map(id => spots[id])),
  }
}

fn finish_of(share: Share, span: Span) -> Finish {
  offset = share.last_day() else return :beyond(span.last, share.left)
  :on(span.first + offset)
}

// The people that the schedule gives an initiative on a day. Outside its span, that's nobody.
pub spec fn Forecast.given_on(self, rank: Int, day: Int) -> Int {
  require 0 <= rank < @team.initiatives.size

  @schedule.shares[rank].people.get(day - @span.first) else 0
}

// The person-days that the schedule gives an initiative, up to the end of a day.
pub spec fn Forecast.given_through(self, rank: Int, day: Int) -> Int {
  require 0 <= rank < @team.initiatives.size

  range_list(@span.first, day + 1).sum(earlier => @given_on(rank, earlier))
}

// The most people that an initiative could put to work on a day.
pub spec fn Forecast.can_use(self, rank: Int, day: Int) -> Int {
  require 0 <= rank < @team.initiatives.size

  work = @team.initiatives[rank]
  if day < workdays.on_or_after(work.start) { return 0 }
  if is_held_up(@awaited[rank], day) { return 0 }
  min(work.most_people, work.effort - @given_through(rank, day - 1))
}

pub spec fn Forecast.busy_on(self, day: Day) -> Int {
  require @span.has(day)

  sharing.busy(@schedule.shares, day - @span.first)
}

// The people who work for the team on each of the span's days.
pub spec fn Forecast.sizes(self) -> [Size] { @schedule.capacity }

pub fn Forecast.size_on(self, day: Day) -> Size {
  claim result == @sizes()[day - @span.first]

  @schedule.capacity[day - @span.first]
}

pub fn Forecast.people_on(self, rank: Size, day: Day) -> Size {
  claim result == @given_on(rank, day)

  // Nothing has anyone unless all that it waits for finished on an earlier day.
  claim if result > 0 {
    every other in @awaited[rank] { other.finish is :on(last) and last < day }
  }

  @schedule.shares[rank].people[day - @span.first]
}

// The person-days that are still to do at the end of a day.
pub fn Forecast.left_after(self, rank: Size, day: Day) -> Int {
  require rank < @team.initiatives.size and day <= @span.last
  claim never panics
  claim result >= 0
  claim @given_through(rank, day) + result == @team.initiatives[rank].effort
  claim (result == 0) == (@finish(rank) is :on(last) and last <= day)
  claim if @finish(rank) is :beyond(last, left) and day == last { result == left }

  @team.initiatives[rank].effort
    - @schedule.shares[rank].people[..max(0, day - @span.first + 1)].sum()
}

pub fn Forecast.finish(self, rank: Size) -> Finish {
  require rank < @team.initiatives.size
  claim never panics

  // Work that's given a finish date has had exactly its effort.
  claim (result is :on(_))
    == (@schedule.shares[rank].people.sum() == @team.initiatives[rank].effort)

  // That date is the last on which anyone works on it.
  claim if result is :on(last) {
    @given_on(rank, last) > 0 and every day in last + 1..=@span.last { @given_on(rank, day) == 0 }
  }

  // Any other work still has effort left when the forecast ends.
  claim if result is :beyond(last, left) {
    last == @span.last
      and left > 0
      and @schedule.shares[rank].people.sum() + left == @team.initiatives[rank].effort
  }

  finish_of(@schedule.shares[rank], @span)
}

// If an initiative spends any day waiting, this is what it waits for longest.
pub fn Forecast.last_awaited(self, rank: Size) -> Awaited? {
  spec start = workdays.on_or_after(@team.initiatives[rank].start)
  claim holdups.is_longest(result, @awaited[rank], start)

  holdups.longest(@awaited[rank], workdays.on_or_after(@team.initiatives[rank].start))
}
