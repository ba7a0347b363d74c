import ./helpers { core, date, day, web, work }
import ./horizon
import ./lending
import ./staffing { Resize }
import ./workdays { PlanDate }

fn forecasts_of(teams: [Team], span: Span) -> List<Forecast> {
  for_teams(teams, lending.sizes_through(teams, span), span)
}

fn forecast_of(team: Team) -> Forecast {
  forecasts_of([team], horizon.span_for(team.initiatives, Span {
    first: day("01-01"),
    last: day("03-31"),
  }))[0]
}

test "work skips weekends, and waits for higher-ranked work" {
  outlook = forecast_of(core(3, [work(1, 12, 2, "01-02"), work(2, 12, 3, "01-04")]))
  expect outlook.finish(0) == :on(day("01-11"))
  expect outlook.finish(1) == :on(day("01-13"))
  expect outlook.left_after(1, day("01-11")) == 6
}

test "work slows down when the team shrinks" {
  var team = core(3, [work(1, 20, 3, "01-04")])
  team.staffing.resizes.push(Resize { from: date("01-11"), size: 1 })
  expect forecast_of(team).finish(0) == :on(day("01-15"))
}

test "work that began before the chart carries on from where it was" {
  team = core(1, [work(1, 10, 1, "03-29")])
  outlook = forecasts_of([team], horizon.span_for(team.initiatives, Span {
    first: day("04-01"),
    last: day("06-30"),
  }))[0]

  expect outlook.finish(0) == :on(day("04-09"))
}

test "a team of nobody never finishes, however far off the promise is" {
  promised = PlanDate.of(date("01-04").plus_days(7000) else panic("no such date"))
  team = core(0, [Initiative { ..work(1, 10, 1, "01-04"), promised }])
  expect forecast_of(team).finish(0).standing(promised) == :late_by_over(260)
}

test "waiting work gets nobody until the day after the last thing that it waits for" {
  var team = core(4, [
    work(1, 3, 2, "01-04"),
    work(2, 5, 1, "01-04"),
    work(3, 4, 2, "01-04", waits_for: [1, 2]),
  ])

  outlook = forecast_of(team)
  expect outlook.finish(0) == :on(day("01-05")) and outlook.finish(1) == :on(day("01-08"))
  expect outlook.people_on(2, day("01-08")) == 0 and outlook.finish(2) == :on(day("01-12"))
  team.initiatives[2].start = date("01-20")
  expect forecast_of(team).finish(2) == :on(day("01-21"))
}

test "two teams can each wait for the other" {
  teams = [
    core(1, [work(1, 1, 1, "01-04", waits_for: [3]), work(2, 1, 1, "01-04")]),
    web(1, [work(3, 1, 1, "01-04", waits_for: [2])]),
  ]

  outlooks = forecasts_of(teams, helpers.chart())
  expect outlooks[1].finish(0) == :on(day("01-05")) and outlooks[0].finish(0) == :on(day("01-06"))
}
