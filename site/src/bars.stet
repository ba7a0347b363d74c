// What the chart shows of each initiative, which is the part of a forecast that's in one quarter.
import ./finishes { Finish }
import ./forecast { Forecast }
import ./holdups { Awaited }
import ./impact { Impact, Outcome }
import ./roadmap { Id, Team }
import ./workdays { Day, Span }

part proofs/bars

// The style sheet has this many colors for bars.
const tone_count = 7

// Days in a row on which an initiative has the same number of people. If it could have used more,
// `is_short` is true and `behind` names the higher-ranked work that had them. If it could use
// nobody until other work finished, `waiting_for` names that.
pub data Stretch {
  span: Span,
  people: Size,
  is_short: Bool,
  behind: List<Text>,
  waiting_for: List<Text> = [],
}

pub fn Stretch.is_waiting(self) -> Bool { not @waiting_for.is_empty() }

fn Stretch.is_same_but_for_span(self, other: Stretch) -> Bool {
  @people == other.people
    and @is_short == other.is_short
    and @behind == other.behind
    and @waiting_for == other.waiting_for
}

// `people` and `people_before` have a number for each day of the chart, with the newcomer and
// without. `left` is the effort that runs off the chart's end.
pub data Bar {
  key id: Id,
  rank: Size,
  tone: Int,
  is_newcomer: Bool,
  outcome: Outcome,
  awaited: List<Awaited>,
  people: List<Int>,
  people_before: List<Int>,
  stretches: List<Stretch>,
  left: Int,
}

// Whether `people` is what a forecast gives an initiative on each of the chart's days.
pub spec fn follows(people: [Int], forecast: Forecast, rank: Size, chart: Span) -> Bool {
  rank < forecast.team.initiatives.size
    and people.size == chart.size()
    and every offset, count in people { count == forecast.given_on(rank, chart.first + offset) }
}

// The bar has the forecast's people. With what was done before the chart and what's left after it,
// those are exactly the effort.
pub spec fn accounts_for(bar: Bar, forecast: Forecast, rank: Size, chart: Span) -> Bool {
  follows(bar.people, forecast, rank, chart)
    and bar.outcome.work == forecast.team.initiatives[rank]
    and bar.awaited == forecast.awaited[rank]
    and forecast.given_through(rank, chart.first - 1) + bar.people.sum() + bar.left
      == bar.outcome.work.effort
}

// A stretch is labeled with the people that the forecast gives on each of its days.
pub spec fn is_true_to(stretch: Stretch, forecast: Forecast, rank: Size) -> Bool {
  rank < forecast.team.initiatives.size and every day in stretch.span.first..=stretch.span.last {
    forecast.given_on(rank, day) == stretch.people
  }
}

pub fn Bar.new(impact: Impact, rank: Size, chart: Span) -> Bar {
  claim result.outcome == impact.outcome(rank)
  claim result.id == result.outcome.work.id and result.rank == rank
  claim result.is_newcomer == (impact.newcomer_rank == rank)
  claim accounts_for(result, impact.after, rank, chart) and result.left >= 0
  claim every stretch in result.stretches { is_true_to(stretch, impact.after, rank) }

  // The shadow is the schedule without the newcomer, so the newcomer has none.
  claim if impact.rank_before(rank) is some(old_rank) {
    follows(result.people_before, impact.before, old_rank, chart)
  } else {
    result.people_before.size == chart.size() and result.people_before.all(count => count == 0)
  }

  // Work is marked as unfinished exactly when it doesn't finish by the chart's last day.
  claim (result.left == 0) == (result.outcome.after is :on(last) and last <= chart.last)

  outcome = impact.outcome(rank)
  old_rank = impact.rank_before(rank)
  people = people_in(impact.after, rank, chart)
  proof forecast.totals_carry_on(impact.after, rank, chart.first, people)
  Bar {
    id: outcome.work.id,
    rank,
    tone: tone_of(impact.after.team, outcome.work.id),
    is_newcomer: old_rank is none,
    outcome,
    awaited: impact.after.awaited[rank],
    people,
    people_before: old_rank.map(it => people_in(impact.before, it, chart)) else chart.map(_ => 0),
    stretches: stretches_in(impact.after, rank, chart),
    left: impact.after.left_after(rank, chart.last),
  }
}

// A color goes by id, so it doesn't change with rank. A team repeats one only when all are taken.
fn tone_of(team: Team, id: Id) -> Int {
  var taken = Set<Int>()
  for other in team.initiatives.map(work => work.id).sorted() {
    var tone = Int(other) % tone_count
    while taken.has(tone) and taken.size < tone_count { tone = (tone + 1) % tone_count }
    if other == id { return tone }
    taken.add(tone)
  }

  panic("the initiative isn't this team's")
}

// The chart's days that are after the promised one, up to the finish.
pub fn Bar.overrun(self, chart: Span) -> Span? {
  first = max(workdays.on_or_before(try @outcome.work.promised) + 1, chart.first)
  last = end_in(@outcome.after, chart)
  if first <= last { Span { first, last } } else { none }
}

fn end_in(finish: Finish, chart: Span) -> Day {
  if finish is :on(last) { min(last, chart.last) } else { chart.last }
}

fn people_in(forecast: Forecast, rank: Size, chart: Span) -> List<Int> {
  claim follows(result, forecast, rank, chart)

  chart.map(day => forecast.people_on(rank, day))
}

// The stretches run from the start date to the finish, so waiting counts as a stretch of nobody.
fn stretches_in(forecast: Forecast, rank: Size, chart: Span) -> List<Stretch> {
  claim every stretch in result { is_true_to(stretch, forecast, rank) }

  start = workdays.on_or_after(forecast.team.initiatives[rank].start)
  var stretches = List<Stretch>()
  for day in max(start, chart.first)..=end_in(forecast.finish(rank), chart) {
    // A stretch only ever grows by the next day.
    invariant if stretches.last() is some(latest) { latest.span.last == day - 1 }

    today = stretch_on(forecast, rank, day)
    if edit stretches.last() is some(open) and open.is_same_but_for_span(today) {
      open.span.last = day
    } else {
      stretches.push(today)
    }
  }

  stretches
}

fn stretch_on(forecast: Forecast, rank: Size, day: Day) -> Stretch {
  claim result.span.first == day and result.span.last == day
  claim result.people == forecast.given_on(rank, day)

  ranked = forecast.team.initiatives
  people = forecast.people_on(rank, day)
  waiting_for = names_of(forecast.awaited[rank].filter(other => other.holds_up(day)))
  is_short = waiting_for.is_empty()
    and people < ranked[rank].most_people
    and forecast.left_after(rank, day) > 0
  var behind = List<Text>()
  for higher in 0..rank {
    if is_short and forecast.people_on(higher, day) > 0 { behind.push(ranked[higher].name) }
  }

  Stretch { span: Span { first: day, last: day }, people, is_short, behind, waiting_for }
}

// The names are in the chart's order. A wait that a file gave twice is named once.
pub fn names_of(awaited: [Awaited]) -> List<Text> {
  var ordered = awaited.sorted_by(other => (other.spot.team, other.spot.rank))
  ordered.dedup()
  ordered.map(other => other.name)
}

// One team's part of the chart. `sizes` has the people who work for it on each day.
pub data Lane { key id: Id, name: Text, sizes: List<Int>, bars: List<Bar> }

// The most people that a bar's work could use on one of the chart's days.
pub spec fn wanted(bar: Bar, chart: Span, offset: Int) -> Int {
  require 0 <= offset < bar.people.size

  work = bar.outcome.work
  if chart.first + offset < workdays.on_or_after(work.start) { return 0 }
  if holdups.is_held_up(bar.awaited, chart.first + offset) { return 0 }
  min(work.most_people, bar.people[offset..].sum() + bar.left)
}

// On this day the bars fit in the team, and none has more people than it could use. If one has
// fewer, then nobody is idle and no bar below it has anyone.
pub spec fn is_fair(lane: Lane, chart: Span, offset: Int) -> Bool {
  require 0 <= offset < lane.sizes.size and every bar in lane.bars { offset < bar.people.size }

  busy = lane.bars.sum(bar => bar.people[offset])
  busy <= lane.sizes[offset] and every rank, bar in lane.bars {
    bar.people[offset] == wanted(bar, chart, offset)
      or (bar.people[offset] < wanted(bar, chart, offset)
        and busy == lane.sizes[offset]
        and every lower in rank + 1..lane.bars.size { lane.bars[lower].people[offset] == 0 })
  }
}

pub fn Lane.new(impact: Impact, chart: Span) -> Lane {
  require impact.after.span.has(chart.first) and impact.after.span.has(chart.last)
  claim result.sizes.size == chart.size()
  claim every offset, size in result.sizes { size == impact.after.size_on(chart.first + offset) }

  // Every initiative has its bar, in order of rank.
  claim result.bars.size == impact.after.team.initiatives.size
  claim every rank, bar in result.bars { bar == Bar(impact, rank, chart) }

  // Someone who checks the chart by its own numbers finds that it keeps the brief's rules.
  claim every offset in 0..chart.size() { is_fair(result, chart, offset) }

  team = impact.after.team
  lane = Lane {
    id: team.id,
    name: team.name,
    sizes: chart.map(day => impact.after.size_on(day)),
    bars: List.filled_by(team.initiatives.size, rank => Bar(impact, rank, chart)),
  }

  prove every offset in 0..chart.size() { is_fair(lane, chart, offset) } by {
    fair_as_scheduled(lane, impact.after, chart, offset)
  }

  lane
}

pub fn Lane.booked(self) -> Int { @bars.sum(bar => bar.people.sum()) }

pub fn Lane.busy_on(self, offset: Size) -> Int { @bars.sum(bar => bar.people[offset]) }

pub fn Lane.peak(self) -> Int { @sizes.max() else 0 }

// The most people that any bar could have. It doesn't depend on dates or ranks, so the chart's
// scale holds still while those are dragged.
pub fn Lane.thickest(self) -> Int {
  min(@peak(), @bars.map(bar => Int(bar.outcome.work.most_people)).max() else 0)
}
