import ./helpers { Few, Sketch, chart, core, day, sketched, work }

// Two people do a week of each in turn. B is the newcomer, and takes three days.
fn crowded() -> Impact {
  team = core(2, [
    work(1, 10, 2, "01-04", promised: "01-06"),
    work(2, 6, 2, "01-04", promised: "01-04"),
    work(3, 10, 2, "01-04", promised: "01-18"),
    work(4, 10, 2, "01-04", promised: "01-21"),
    work(5, 10, 2, "01-04", promised: "02-03"),
    work(6, 10, 2, "01-04"),
  ])

  Impact(team, 2, chart())
}

fn names(is_wanted: fn(Outcome) -> Bool) -> Text {
  crowded().outcomes().filter(is_wanted).map(outcome => outcome.work.name).join("")
}

test "the newcomer is blamed only for what it changes" {
  expect names(it => it.is_broken()) == "C"
  expect names(it => it.is_worsened()) == "D"
  expect names(it => it.is_delayed()) == "CDEF"
  expect crowded().outcomes().map(it => it.standing())
    == [:late(2), :late(7), :late(2), :late(4), :kept(0), :unpromised]
}

test "a newcomer that only uses spare people does no harm" {
  team = core(3, [work(1, 50, 1, "01-04"), work(2, 10, 2, "01-04", promised: "01-08")])
  expect not Impact(team, 1, chart()).does_harm()
}

test "a newcomer that never lets go breaks a promise by more than the forecast can see" {
  team = core(1, [work(1, 9000, 1, "01-04"), work(2, 1, 1, "01-04", promised: "03-31")])
  outcome = Impact(team, 1, chart()).outcome(1)
  expect outcome.is_broken() and outcome.standing() == :late_by_over(260)
}

test "a newcomer speeds nothing up, and leaves higher ranks alone" (
  size: Few,
  sketches: List<Sketch>,
  newcomer: Few,
) {
  found = Impact(sketched(size, sketches), newcomer, chart())
  for outcome in found.outcomes() {
    (:on(before), :on(after)) = (outcome.before, outcome.after) else panic("small work finishes")
    expect if outcome.work.id <= newcomer { after == before } else { after >= before }
  }
}

test "the quarter that's shown makes no difference" (
  size: Few,
  sketches: List<Sketch>,
  newcomer: Few,
) {
  team = sketched(size, sketches)
  autumn = Span { first: day("10-01"), last: day("12-31") }
  expect Impact(team, newcomer, chart()).outcomes() == Impact(team, newcomer, autumn).outcomes()
}

test "making a late promise later is harm too" {
  team = core(1, [work(1, 1, 1, "01-04"), work(2, 5, 1, "01-04", promised: "01-05")])
  expect Impact(team, 1, chart()).does_harm()
}
