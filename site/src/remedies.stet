// Looks for single changes after which the newcomer harms no other promise, in any team.
//
// A changed roadmap is compared with three others, each for its own purpose:
// - With itself less the newcomer. Any harm there rules the remedy out (`attempt`).
// - For extra people, with the roadmap that has neither them nor the newcomer. Any harm there means
//   that they backfire, which rules them out too (`fewest_extra_people`).
// - With the roadmap as it is now. A promise that's worse off is a setback, which the offer only
//   warns of (`offer`).
import ./impact { Impact, Outcome }
import ./report { Report }
import ./roadmap { Change, Crew, Effort, Initiative, Place, Roadmap }
import ./screening
import ./workdays { PlanDate, Span }

// Waiting over half a year, or hiring a crowd, isn't squeezing it in.
const longest_wait = 130
const most_extra_people = 20

pub type Remedy = rank(Size) | start(PlanDate) | crew(Crew) | effort(Effort) | extra_people(Size)

// `newcomer` is how the newcomer itself fares after the change. `setbacks` are the other promises
// that then end late, and later than they do now, in the chart's order.
pub data Offer { remedy: Remedy, change: Change, newcomer: Outcome, setbacks: List<Outcome> }

// `impacts` are those of `plan`, before any remedy.
type Search { plan: Roadmap, impacts: List<Impact>, work: Initiative, place: Place }
  claim identical(@impacts, impacts_in(@plan))

// A remedy that has been tried, and leaves the newcomer blameless. `impacts` are those of the
// roadmap after `change`.
data Attempt { remedy: Remedy, change: Change, impacts: List<Impact> }

spec fn has_passed(attempt: Attempt, plan: Roadmap) -> Bool {
  identical(attempt.impacts, impacts_in(plan.after(attempt.change)))
    and every impact in attempt.impacts { not impact.does_harm() }
}

// Once the offer is taken, the newcomer harms no promise, and fares just as the offer says.
pub spec fn works(offer: Offer, plan: Roadmap) -> Bool {
  impacts = impacts_in(plan.after(offer.change))
  (every impact in impacts { not impact.does_harm() })
    and any impact in impacts { impact.newcomer() == offer.newcomer }
}

// The offer names every other promise that it would make late or later, and only those.
pub spec fn is_frank(offer: Offer, plan: Roadmap) -> Bool {
  now = Report(impact.on_teams(plan, reach_of(offer.remedy, plan)), plan.quarter).others
  then = Report(impacts_in(plan.after(offer.change)), plan.quarter).others
  are_setbacks(offer.setbacks, now, then)
}

spec fn are_setbacks(named: [Outcome], now: [Outcome], then: [Outcome]) -> Bool {
  (every outcome in named { then.has(outcome) }) and every outcome in then {
    any current in now {
      current.work.id == outcome.work.id
        and named.has(outcome)
          == (outcome.standing().is_late() and outcome.after.is_later_than(current.after))
    }
  }
}

// The mildest remedy of each kind that works. There are none if the newcomer does no harm.
pub fn offers(plan: Roadmap) -> List<Offer> {
  claim every offer in result { works(offer, plan) }
  claim every offer in result { is_frank(offer, plan) }

  id = plan.newcomer else return []
  (some(work), some(place)) = (plan.initiative(id), plan.place_of(id)) else return []
  search = Search { plan, impacts: impacts_in(plan), work, place }
  if not search.impacts.any(it => it.does_harm()) { return [] }

  home = search.impacts.first_where(it => it.newcomer_rank is not none) else return []
  start = workdays.on_or_after(work.start)
  ranks_below = home.after.team.initiatives.size - place.rank - 1
  peak = home.after.span.map(day => home.after.people_on(place.rank, day)).max() else 0
  found = [
    search.first_of(ranks_below, step => :rank(place.rank + step)),
    search.first_of(longest_wait, step => :start(try workdays.plan_date_of(start + step))),
    search.first_of(peak - 1, step => :crew(peak - step)),
    search.largest_effort(),
    search.fewest_extra_people(),
  ]

  found.filter_map(offer => offer)
}

fn impacts_in(plan: Roadmap) -> List<Impact> { impact.on_teams(plan, plan.quarter.span()) }

fn Search.first_of(self, steps: Int, remedy_at: fn(Int) -> Remedy?) -> Offer? {
  claim if result is some(found) { works(found, @plan) and is_frank(found, @plan) }

  for step in 1..=steps {
    if @attempt(try remedy_at(step)) is some(attempt) { return @offer(attempt) }
  }

  none
}

// Halving the range ends at a cut where one more person-day wouldn't work, or else tries 1. Without
// waits, less effort never does more harm, so that's the mildest cut.
fn Search.largest_effort(self) -> Offer? {
  claim if result is some(found) { works(found, @plan) and is_frank(found, @plan) }

  var best: Offer? = none
  var fits = 0, too_much = Int(@work.effort)
  while too_much - fits > 1 {
    middle = (fits + too_much) / 2
    if @attempt(:effort(middle)) is some(attempt) {
      (best, fits) = (@offer(attempt), middle)
    } else {
      too_much = middle
    }
  }

  best
}

fn Search.fewest_extra_people(self) -> Offer? {
  claim if result is some(found) { works(found, @plan) and is_frank(found, @plan) }

  for extra in 1..=most_extra_people {
    attempt = @attempt(:extra_people(extra)) else continue
    if not @extra_people_backfire(attempt.impacts) { return @offer(attempt) }
  }

  none
}

// Extra people can cost a promise themselves, by freeing work that ranks above it. The newcomer is
// blameless for that, so this compares with the roadmap that has neither.
fn Search.extra_people_backfire(self, enlarged: [Impact]) -> Bool {
  for index, impact in enlarged {
    for rank, outcome in impact.outcomes() {
      overall = Outcome { ..outcome, before: @impacts[index].outcome(rank).before }
      if impact.newcomer_rank != rank and overall.is_harmed() { return true }
    }
  }

  false
}

// Tries a remedy on the roadmap. It's none if the newcomer would still harm a promise.
fn Search.attempt(self, remedy: Remedy) -> Attempt? {
  claim if result is some(attempt) { has_passed(attempt, @plan) }

  change = try @change_for(remedy)
  changed = @plan.after(change)
  if screening.does_harm(changed) { return none }
  impacts = impacts_in(changed)
  if impacts.any(it => it.does_harm()) { return none }
  Attempt { remedy, change, impacts }
}

fn Search.change_for(self, remedy: Remedy) -> Change? {
  match remedy {
    :rank(rank) => :move(@work.id, Place { ..@place, rank })
    :start(start) => :put(Initiative { ..@work, start }, @place, true)
    :crew(most_people) => :put(Initiative { ..@work, most_people }, @place, true)
    :effort(effort) => :put(Initiative { ..@work, effort }, @place, true)
    :extra_people(extra) => {
      team = try @plan.team(@place.team)
      :put_team(team.id, team.name, try team.staffing.with_extra(extra, @work.start), team.loans)
    }
  }
}

// Every offer comes from here, so each one has been tried on the roadmap.
fn Search.offer(self, attempt: Attempt) -> Offer? {
  proved require has_passed(attempt, @plan)
  claim if result is some(found) { works(found, @plan) and is_frank(found, @plan) }

  Offer {
    remedy: attempt.remedy,
    change: attempt.change,
    newcomer: try impact.newcomer_in(attempt.impacts),
    setbacks: setbacks_among(@others_now(attempt.remedy), impact.others_in(attempt.impacts)),
  }
}

// How the other work fares without the remedy, in a forecast that's as long as the one with it.
fn Search.others_now(self, remedy: Remedy) -> List<Outcome> {
  reach = reach_of(remedy, @plan)
  if reach == @plan.quarter.span() { return impact.others_in(@impacts) }
  impact.others_in(impact.on_teams(@plan, reach))
}

// A start that's past the chart can lengthen the forecast, and two finishes compare only if their
// forecasts end together. So this is the chart, stretched to any start that the remedy gives.
fn reach_of(remedy: Remedy, plan: Roadmap) -> Span {
  chart = plan.quarter.span()
  :start(start) = remedy else return chart
  Span { ..chart, last: max(chart.last, workdays.on_or_after(start)) }
}

fn setbacks_among(now: [Outcome], then: [Outcome]) -> List<Outcome> {
  claim are_setbacks(result, now, then)

  finishes = Map.of(now, it => (it.work.id, it.after))
  then.filter(it => finishes[it.work.id].is_sooner_than(it.after) and it.standing().is_late())
}
