import ./helpers {
  Few, Pool, Roll, Sketch, Tangle, chart, core, day, first_quarter, impact_on, pooled, sketched,
  tangled, web, work,
}
import ./model
import ./roadmap { Id, Team }

// Two people do a week of each in turn. B is the newcomer, and takes three days.
fn crowded() -> Impact {
  team = core(2, [
    work(1, 10, 2, "01-04", promised: "01-06"),
    work(2, 6, 2, "01-04", promised: "01-04"),
    work(3, 10, 2, "01-04", promised: "01-18"),
    work(4, 10, 2, "01-04", promised: "01-21"),
    work(5, 10, 2, "01-04", promised: "02-03"),
    work(6, 10, 2, "01-04"),
  ])

  impact_on(team, 2, chart())
}

fn names_where(is_wanted: fn(Outcome) -> Bool) -> Text {
  crowded().outcomes().filter(is_wanted).map(outcome => outcome.work.name).join("")
}

test "the newcomer is blamed only for what it changes" {
  expect names_where(it => it.is_broken()) == "C"
  expect names_where(it => it.is_worsened()) == "D"
  expect names_where(it => it.is_delayed()) == "CDEF"
  expect crowded().outcomes().map(it => it.standing())
    == [:late(2), :late(7), :late(2), :late(4), :kept(0), :unpromised]
}

test "a newcomer that only uses spare people does no harm" {
  team = core(3, [work(1, 50, 1, "01-04"), work(2, 10, 2, "01-04", promised: "01-08")])
  expect not impact_on(team, 1, chart()).does_harm()
}

test "a newcomer that never lets go breaks a promise by more than the forecast can see" {
  team = core(1, [work(1, 9000, 1, "01-04"), work(2, 1, 1, "01-04", promised: "03-31")])
  outcome = impact_on(team, 1, chart()).outcome(1)
  expect outcome.is_broken() and outcome.standing() == :late_by_over(260)
}

// Orders finishes by their day, and those beyond the forecast by the effort that's left.
fn lateness(finish: Finish) -> (Int, Int) {
  match finish {
    :on(last) => (last, 0)
    :beyond(last, left) => (last, left)
  }
}

test "a newcomer speeds nothing up, and leaves higher ranks alone" (sketch: Sketch, newcomer: Few) {
  for outcome in impact_on(sketched(sketch), newcomer, chart()).outcomes() {
    (before, after) = (lateness(outcome.before), lateness(outcome.after))
    expect if outcome.work.id <= newcomer { after == before } else { after >= before }
  }
}

// Whether a forecast that looks `further` bears out one that stops `sooner`.
fn bears_out(sooner: Finish, further: Finish) -> Bool {
  match (sooner, further) {
    (:on(_), _) => further == sooner
    (:beyond(last, _), :on(finish)) => finish > last
    (:beyond(last, left), :beyond(later, still_left)) => later >= last and still_left <= left
  }
}

test "the quarter that's shown changes only how far the forecast looks" (
  sketch: Sketch,
  newcomer: Few,
) {
  expect_the_same_in_autumn([sketched(sketch)], newcomer)
}

fn expect_the_same_in_autumn(teams: [Team], newcomer: Id) {
  autumn = Span { first: day("10-01"), last: day("12-31") }
  further = outcomes_of(teams, newcomer, autumn)
  for rank, outcome in outcomes_of(teams, newcomer, chart()) {
    expect outcome.work == further[rank].work and outcome.is_broken() == further[rank].is_broken()
    expect bears_out(outcome.before, further[rank].before)
    expect bears_out(outcome.after, further[rank].after)
  }
}

test "making a late promise later is harm too" {
  team = core(1, [work(1, 1, 1, "01-04"), work(2, 5, 1, "01-04", promised: "01-05")])
  expect impact_on(team, 1, chart()).does_harm()
}

test "every finish, and who's to blame for it, is as the model has it" (
  sketch: Sketch,
  newcomer: Few,
) {
  expect_outcomes_as_modeled([sketched(sketch)], newcomer)
}

fn expect_outcomes_as_modeled(teams: [Team], newcomer: Id) {
  outcomes = outcomes_of(teams, newcomer, chart())
  fates = model.fates(teams, newcomer)
  expect outcomes.map(it => it.work) == fates.map(it => it.after.work)
  for rank, fate in fates {
    outcome = outcomes[rank]
    expect model.agrees(outcome.after, fate.after)
    expect model.agrees(outcome.before, fate.before else fate.after)
    expect outcome.standing() == fate.after.standing()
    expect outcome.is_broken() == fate.is_broken()
    expect outcome.is_worsened() == fate.is_worsened()
    expect outcome.is_delayed() == fate.is_delayed()
    expect outcome.is_sooner() == fate.is_sooner()
    expect outcome.last_awaited == model.last_awaited(fates, fate.after)
  }
}

test "work that outlasts the forecast either way is later only if it has more left by then" {
  long = work(2, 400, 1, "01-04", promised: "03-31")
  starved = work(3, 5, 1, "01-04", promised: "03-31")
  outcomes = impact_on(core(1, [work(1, 10, 1, "01-04"), long, starved]), 1, chart()).outcomes()
  end = chart().last + 260
  expect outcomes[1].before == :beyond(end, 77) and outcomes[1].after == :beyond(end, 87)
  expect outcomes.map(it => it.is_worsened()) == [false, true, false]
}

test "one team's late promise lets every team's forecast look further" {
  long = core(1, [work(1, 350, 1, "01-04"), work(2, 50, 1, "01-04")])
  plan = first_quarter([long, web(1, [work(3, 5, 1, "01-04", promised: "06-30")])])
  expect on_teams(plan, chart())[0].outcomes().map(it => it.after)
    == [:on(day("01-04") + 349), :beyond(day("06-30") + 260, 12)]
}

fn outcomes_of(teams: [Team], newcomer: Id?, shown: Span) -> List<Outcome> {
  on_teams(first_quarter(teams, newcomer: newcomer), shown).flat_map(it => it.outcomes())
}

test "with waits, every finish, and who's to blame for it, is as the model has it" (
  tangle: Tangle,
  newcomer: Roll,
) {
  expect_outcomes_as_modeled(tangled(tangle), newcomer)
}

test "with waits too, the quarter that's shown changes only how far the forecast looks" (
  tangle: Tangle,
  newcomer: Roll,
) {
  expect_the_same_in_autumn(tangled(tangle), newcomer)
}

test "with loans, every finish, and who's to blame for it, is as the model has it" (
  pool: Pool,
  newcomer: Roll,
) {
  expect_outcomes_as_modeled(pooled(pool), newcomer)
  expect_the_same_in_autumn(pooled(pool), newcomer)
}
