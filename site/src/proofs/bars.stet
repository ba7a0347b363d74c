// Lemmas that carry the schedule's rules over to a lane's own numbers.
part of bars

// Counting back from the effort that's left agrees with counting on from the estimate.
proof fn wanted_as_scheduled(bar: Bar, after: Forecast, rank: Size, chart: Span, offset: Size) {
  require accounts_for(bar, after, rank, chart) and offset < chart.size()
  claim wanted(bar, chart, offset) == after.can_use(rank, chart.first + offset)

  forecast.totals_carry_on(after, rank, chart.first, bar.people[..offset])
}

proof fn fair_as_scheduled(lane: Lane, after: Forecast, chart: Span, offset: Size) {
  require offset < chart.size() and after.span.has(chart.first + offset)
  require lane.sizes.get(offset) == after.size_on(chart.first + offset)
  require lane.bars.size == after.team.initiatives.size
  require every rank, bar in lane.bars { accounts_for(bar, after, rank, chart) }
  claim is_fair(lane, chart, offset)

  prove every rank, bar in lane.bars {
    wanted(bar, chart, offset) == after.can_use(rank, chart.first + offset)
  } by {
    wanted_as_scheduled(bar, after, rank, chart, offset)
  }

  forecast.goes_by_rank(after, chart.first + offset)

  prove lane.bars.sum(bar => bar.people[offset]) == after.busy_on(chart.first + offset)
}
