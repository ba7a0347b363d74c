import time { Date }
import ./helpers {
  Few, Pool, Roll, Sketch, Tangle, chart, core, day, first_quarter, impact_on, pooled, quarter_end,
  sketched, tangled, work,
}
import ./model { Fate }

fn stretch(first: Str, last: Str, people: Size, behind: List<Text> = []) -> Stretch {
  Stretch {
    span: Span { first: day(first), last: day(last) },
    people,
    is_short: not behind.is_empty(),
    behind,
  }
}

test "a bar thins, pauses and thickens, and says what it was behind" {
  team = core(3, [work(1, 8, 2, "01-06"), work(2, 2, 1, "01-08"), work(3, 12, 3, "01-04")])
  expect Bar(impact_on(team, none, chart()), 2, chart()).stretches == [
    stretch("01-04", "01-05", 3),
    stretch("01-06", "01-07", 1, behind: ["A"]),
    stretch("01-08", "01-11", 0, behind: ["A", "B"]),
    stretch("01-12", "01-12", 3),
    stretch("01-13", "01-13", 1),
  ]
}

test "work that ends on the chart's last day is finished, and a day more isn't" {
  team = core(9, [work(1, 3, 1, "03-29"), work(2, 4, 1, "03-29"), work(3, 5, 1, "04-05")])
  lane = Lane(impact_on(team, none, chart()), chart())
  expect lane.bars.map(bar => bar.left) == [0, 1, 5]
  expect lane.bars[2].stretches.is_empty() and lane.booked() == 6
}

test "what's drawn and what's left add up to the effort" (sketch: Sketch) {
  january = Span { first: day("01-01"), last: day("01-29") }
  december = Span { first: january.first - 23, last: january.first - 1 }
  earlier = Lane(impact_on(sketched(sketch), 2, december), december).bars
  for rank, bar in Lane(impact_on(sketched(sketch), 2, january), january).bars {
    expect earlier[rank].people.sum() + bar.people.sum() + bar.left == bar.outcome.work.effort
    expect bar.stretches.sum(it => it.people * it.span.size()) == bar.people.sum()
  }
}

test "a team's bars have different colors" {
  team = core(1, [work(8, 1, 1, "01-04"), work(2, 1, 1, "01-04"), work(1, 1, 1, "01-04")])
  expect team.initiatives.map(it => tone_of(team, it.id)) == [3, 2, 1]
}

test "a lane's sizes, bars and shadows are as the model has them" (sketch: Sketch, newcomer: Few) {
  team = sketched(sketch)
  lane = Lane(impact_on(team, newcomer, chart()), chart())
  expect_numbers(lane, team, [team], model.fates([team], newcomer))
}

fn expect_numbers(lane: Lane, team: Team, teams: [Team], fates: [Fate]) {
  dates = model.chart_dates()
  expect lane.sizes == dates.map(on => model.working_for(team.id, teams, on))
  expect lane.bars.map(bar => bar.id) == team.initiatives.map(it => it.id)
  busy = dates.map(on => fates.sum(fate => fate.after.people_on(on)))
  expect List.filled_by(dates.size, offset => lane.busy_on(offset)) == busy
  expect lane.booked() == busy.sum()
  for rank, bar in lane.bars {
    fate = fates[rank]
    expect bar.people == dates.map(on => fate.after.people_on(on))
    expect bar.people_before == dates.map(on => fate.before?.people_on(on) else 0)
    expect bar.left == fate.after.left_after(quarter_end)
    expect (bar.people + bar.people_before).all(people => people <= lane.thickest())
  }
}

test "a bar's stretches and overrun are as the model has them" (sketch: Sketch) {
  team = sketched(sketch)
  lane = Lane(impact_on(team, none, chart()), chart())
  expect_stretches(lane, model.fates([team], none))
}

test "with waits, each lane is as the model has it" (tangle: Tangle, newcomer: Roll) {
  expect_lanes(tangled(tangle), newcomer)
}

test "with loans, each lane is as the model has it" (pool: Pool, newcomer: Roll) {
  expect_lanes(pooled(pool), newcomer)
}

fn expect_lanes(teams: [Team], newcomer: Id) {
  fates = model.fates(teams, newcomer)
  for index, on_team in impact.on_teams(first_quarter(teams, newcomer: newcomer), chart()) {
    lane = Lane(on_team, chart())
    expect_numbers(
      lane,
      teams[index],
      teams,
      fates.filter(fate => fate.after.team == teams[index].id),
    )
    expect_stretches(lane, fates)
  }
}

// `fates` has every team's.
fn expect_stretches(lane: Lane, fates: [Fate]) {
  dates = model.chart_dates()
  diaries = fates.map(fate => fate.after).filter(diary => diary.team == lane.id)
  for rank, bar in lane.bars {
    diary = diaries[rank]
    unfinished = dates.filter(on => on <= (diary.finish() else diary.horizon))
    expect bar.stretches.flat_map(it => dates_in(it.span))
      == unfinished.filter(on => on >= diary.work.start)
    expect (bar.overrun(chart()).map(dates_in) else [])
      == unfinished.filter(on => diary.work.promised is some(promised) and on > promised)
    for part in bar.stretches {
      for on in dates_in(part.span) {
        people = diary.people_on(on)
        expect part.waiting_for == model.unfinished(fates, diary, on)
        is_short = not diary.waited.has(on)
          and people < min(diary.work.most_people, diary.left_after(on) + people)
        rivals = diaries[..rank].filter(it => is_short and it.people_on(on) > 0)
        expect part.people == people and part.is_short == is_short
        expect part.behind == rivals.map(it => it.work.name)
      }
    }
  }
}

fn dates_in(span: Span) -> List<Date> { span.days().map(day => workdays.date_of(day)) }
