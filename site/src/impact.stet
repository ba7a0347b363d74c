// What a newcomer costs a team. That's the difference between two forecasts, with it and without.
import ./finishes { Finish, Standing }
import ./forecast { Forecast }
import ./horizon
import ./lending
import ./roadmap { Initiative, Roadmap }
import ./workdays { Span }

// When an initiative finishes without the newcomer, and with it. For the newcomer itself, `before`
// is the same as `after`. If it spends any day waiting, `last_awaited` names what it waits for
// longest.
pub data Outcome { work: Initiative, before: Finish, after: Finish, last_awaited: Text? }

pub fn Outcome.standing(self) -> Standing { @after.standing(@work.promised) }

pub fn Outcome.is_delayed(self) -> Bool { @after != @before and not @is_sooner() }

pub fn Outcome.is_sooner(self) -> Bool {
  claim result == @before.is_later_than(@after)

  @after.is_sooner_than(@before)
}

pub fn Outcome.was_late(self) -> Bool { @before.standing(@work.promised).is_late() }

pub fn Outcome.is_broken(self) -> Bool { @standing().is_late() and not @was_late() }

pub fn Outcome.is_worsened(self) -> Bool { @was_late() and @is_delayed() }

// Its promise ends late, and later than it would have.
pub fn Outcome.is_harmed(self) -> Bool { @is_broken() or @is_worsened() }

// Waits can make a team's two forecasts differ even if the newcomer is another team's.
pub type Impact {
  pub readonly before: Forecast,
  pub readonly after: Forecast,
  pub readonly newcomer_rank: Size?,
}
  // The newcomer, and the waits for it, are the only difference between them.
  claim forecast.has_one_more(@after, @before, @newcomer_rank)
  claim every work in @after.team.initiatives {
    horizon.is_covered(work, @after.span.first, @after.span.last)
  }

// Each team's, in the chart's order. They all cover the same days.
pub fn on_teams(plan: Roadmap, chart: Span) -> List<Impact> {
  claim result.size == plan.teams.size
  claim every index, impact in result {
    impact.after.team == plan.teams[index]
      and impact.after.span == horizon.span_for(plan.initiatives(), chart)
  }

  // Each team has the people who work for it, given the loans, with the newcomer and without.
  claim every index, impact in result {
    lending.are_sizes_of(impact.after.sizes(), plan.teams, index, impact.after.span)
      and impact.before.sizes() == impact.after.sizes()
  }

  // Work waits for the finishes that these same forecasts give, with the newcomer and without.
  claim forecast.agree_on_waits(result.map(impact => impact.after))
  claim forecast.agree_on_waits(result.map(impact => impact.before))

  // Without the newcomer, each team is as dropping it would leave it.
  claim every index, impact in result {
    if plan.newcomer is some(id) {
      impact.before.team == plan.teams[index].without(id)
    } else {
      identical(impact.before, impact.after)
    }
  }

  claim every impact in result {
    if impact.newcomer_rank is some(rank) {
      impact.after.team.initiatives[rank].id == plan.newcomer
    } else {
      every work in impact.after.team.initiatives { work.id != plan.newcomer }
    }
  }

  span = horizon.span_for(plan.initiatives(), chart)

  // The shared span covers each team's own work.
  prove every team in plan.teams {
    every work in team.initiatives { horizon.is_covered(work, span.first, span.last) }
  }

  sizes = lending.sizes_through(plan.teams, span)
  after = forecast.for_teams(plan.teams, sizes, span)
  before = if plan.newcomer is some(id) {
    forecast.for_teams(plan.teams.map(team => team.without(id)), sizes, span)
  } else {
    copy after
  }

  List.filled_by(after.size, index => Impact {
    before: before[index],
    after: after[index],
    newcomer_rank: if plan.newcomer is some(id) { plan.teams[index].rank_of(id) } else { none },
  })
}

// Where an initiative ranks without the newcomer. It's none for the newcomer itself.
pub fn Impact.rank_before(self, rank: Size) -> Size? {
  claim (result is none) == (@newcomer_rank == rank)

  newcomer = @newcomer_rank else return rank
  if rank < newcomer { rank } else if rank > newcomer { rank - 1 } else { none }
}

// Whether someone who was promised this work waits past their date, and longer for the newcomer.
pub spec fn Impact.harms(self, rank: Size) -> Bool {
  require rank < @after.team.initiatives.size

  @after.team.initiatives[rank].promised is some(promised)
    and @rank_before(rank) is some(old_rank)
    and @after.finish(rank).is_later_than(:on(workdays.on_or_before(promised)))
    and @after.finish(rank).is_later_than(@before.finish(old_rank))
}

pub fn Impact.outcome(self, rank: Size) -> Outcome {
  claim result.work == @after.team.initiatives[rank] and result.after == @after.finish(rank)
  claim result.before
    == if @rank_before(rank) is some(old_rank) { @before.finish(old_rank) } else { result.after }

  // A promise is late exactly when there's work left on its day, and its days early or late are
  // measured with the newcomer in the plan.
  claim if result.work.promised is some(promised) {
    due = workdays.on_or_before(promised)
    result.standing().is_late() == (@after.left_after(rank, due) > 0)
      and finishes.measures(result.standing(), @after.finish(rank), due)
  } else {
    result.standing() is :unpromised
  }

  // The newcomer is blamed for a promise exactly when there's work left on the promised day, and
  // there would have been none without it.
  claim result.is_broken()
    == (@after.team.initiatives[rank].promised is some(promised)
      and @rank_before(rank) is some(old_rank)
      and @after.left_after(rank, workdays.on_or_before(promised)) > 0
      and @before.left_after(old_rank, workdays.on_or_before(promised)) == 0)

  // A promise is "already late, now later" exactly when there would have been work left on its day
  // anyway, and the newcomer makes it end later.
  claim result.is_worsened()
    == (result.work.promised is some(promised)
      and @rank_before(rank) is some(old_rank)
      and @before.left_after(old_rank, workdays.on_or_before(promised)) > 0
      and result.after.is_later_than(result.before))

  // Work that ends sooner doesn't count as delayed.
  claim result.is_delayed() == result.after.is_later_than(result.before)

  // The two cover all the harm that's done. Without waits, a promise that was late is still late.
  claim (result.is_broken() or result.is_worsened()) == @harms(rank)
  claim if result.was_late() and @after.has_no_waits() { result.standing().is_late() }

  // In a team where nothing waits, a newcomer speeds nothing up, and moves only what ranks below
  // it.
  claim if @after.has_no_waits() {
    result.after == result.before
      or (result.after.is_later_than(result.before)
        and @newcomer_rank is some(above)
        and above < rank)
  }

  claim result.last_awaited == @after.last_awaited(rank)?.name

  // An initiative is only ever compared with itself.
  claim if @rank_before(rank) is some(old_rank) {
    @before.team.initiatives[old_rank].is_same_but_for_waits(result.work)
  }

  after = @after.finish(rank)
  before = @rank_before(rank).map(old_rank => @before.finish(old_rank)) else after
  prove if @after.has_no_waits() {
    after == before
      or (after.is_later_than(before) and @newcomer_rank is some(above) and above < rank)
  } by {
    if @rank_before(rank) is some(old_rank) {
      forecast.only_delays(@after, @before, @newcomer_rank, old_rank, rank)
    }
  }

  Outcome {
    work: @after.team.initiatives[rank],
    before,
    after,
    last_awaited: @after.last_awaited(rank)?.name,
  }
}

pub fn Impact.outcomes(self) -> List<Outcome> {
  claim result.size == @after.team.initiatives.size
  claim every rank, outcome in result { outcome == @outcome(rank) }

  List.filled_by(@after.team.initiatives.size, rank => @outcome(rank))
}

pub fn Impact.newcomer(self) -> Outcome? {
  claim if @newcomer_rank is some(rank) { result == @outcome(rank) } else { result is none }

  @outcome(try @newcomer_rank)
}

// Whether the newcomer breaks a promise, or makes one later that was late already.
pub fn Impact.does_harm(self) -> Bool {
  claim result == any rank in 0..@after.team.initiatives.size { @harms(rank) }

  @outcomes().any(outcome => outcome.is_harmed())
}

// How the newcomer itself fares, in whichever team it is.
pub fn newcomer_in(impacts: [Impact]) -> Outcome? {
  (try impacts.first_where(impact => impact.newcomer_rank is not none)).newcomer()
}

// How all the other work fares, in the chart's order.
pub fn others_in(impacts: [Impact]) -> List<Outcome> {
  newcomer = newcomer_in(impacts)?.work.id
  impacts.flat_map(impact => impact.outcomes()).filter(outcome => outcome.work.id != newcomer)
}
