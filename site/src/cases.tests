// The owner's examples.
import time
import ./helpers { called, core, date, first_quarter, loan, web, work }
import ./roadmap { Initiative, Place, Roadmap, Team }
import ./staffing { Headcount, Resize }
import ./workdays { PlanDate, Quarter }

pub const december_first: PlanDate = time.Date { year: 2026, month: 12, day: 1 }

// One team, with one initiative.
pub fn backend() -> Roadmap {
  first_quarter([Team { ..core(4, [called("API", work(1, 60, 4, "01-04"))]), name: "Backend" }])
}

// Web's UI waits for Backend's API.
pub fn screens() -> Roadmap {
  first_quarter([
    backend().teams[0],
    web(2, [
      called("UI", work(2, 30, 2, "01-04", promised: "02-16", waits_for: [1])),
      called("Docs", work(3, 40, 2, "01-04", promised: "02-05")),
    ]),
  ])
}

pub fn screens_with_sso() -> Roadmap {
  screens().after(:put(called("SSO", work(4, 40, 4, "01-11")), Place { team: 100, rank: 0 }, true))
}

// The newcomer ranks between Launch and what Launch waits for.
pub fn launch() -> Roadmap {
  ranked = [
    called("Launch", work(1, 5, 1, "01-04", promised: "01-15", waits_for: [3])),
    called("N", work(2, 3, 1, "01-04")),
    called("Prep", work(3, 5, 1, "01-04")),
  ]

  first_quarter([core(1, ranked)], newcomer: 2)
}

// C waits for both A and B.
pub fn two_waits() -> Roadmap {
  first_quarter([
    core(4, [
      work(1, 3, 2, "01-04"),
      work(2, 5, 1, "01-04"),
      work(3, 4, 2, "01-04", waits_for: [1, 2]),
    ]),
  ])
}

// B waits for the newcomer N, which waits for A.
pub fn chain() -> Roadmap {
  ranked = [
    work(1, 5, 1, "01-04"),
    called("N", work(3, 5, 1, "01-04", waits_for: [1])),
    work(2, 5, 1, "01-04", promised: "01-15", waits_for: [3]),
  ]

  first_quarter([core(3, ranked)], newcomer: 3)
}

// Backend lends 2 people to Web for two weeks.
pub fn lending() -> Roadmap {
  api = called("API", work(1, 60, 4, "01-04", promised: "01-29"))
  first_quarter([
    Team { ..core(4, [api]), name: "Backend", loans: [loan(2, 101, "01-11", "01-22")] },
    web(2, [called("UI", work(2, 60, 4, "01-04", promised: "01-29"))]),
  ])
}

// Old ranks above P, and they have the same start.
pub fn old_and_promised(size: Headcount, start: PlanDate) -> Roadmap {
  ranked = [
    called("Old", work(1, 20, 1, "01-04")),
    called("P", work(2, 20, 1, "01-04", promised: "01-15")),
  ]

  first_quarter([core(size, ranked.map(it => Initiative { ..it, start }))])
}

// It was last changed in the quarter before, when Old kept its promise.
pub fn last_quarter() -> Roadmap {
  old_work = Initiative {
    ..called("Old", work(1, 20, 1, "01-04")),
    start: december_first,
    promised: time.Date { year: 2026, month: 12, day: 31 },
  }

  Roadmap { quarter: Quarter { year: 2026, number: 4 }, teams: [core(1, [old_work])] }
}

// A team of 2 has another size for the week of January 11.
pub fn thin_week(size: Headcount, promised: Str) -> Roadmap {
  var team = core(2, [
    called("N", work(1, 10, 2, "01-04")),
    called("P", work(2, 20, 2, "01-04", promised: promised)),
  ])

  team.staffing.resizes = [
    Resize { from: date("01-11"), size },
    Resize { from: date("01-18"), size: 2 },
  ]
  first_quarter([team], newcomer: 1)
}

// N delays X, which H waits for. That leaves H's team free for P, which ends on January 13.
pub fn lucky_delay(promised: Str) -> Roadmap {
  teams = [
    core(1, [
      called("N", work(1, 5, 1, "01-04")),
      called("X", work(2, 5, 1, "01-04", promised: "01-08")),
    ]),
    web(1, [
      called("H", work(3, 10, 1, "01-04", waits_for: [2])),
      called("P", work(4, 8, 1, "01-04", promised: promised)),
    ]),
  ]

  first_quarter(teams, newcomer: 1)
}

// The newcomer N is to start on a Saturday.
pub fn saturday_start() -> Roadmap {
  ranked = [
    called("N", work(1, 5, 1, "01-09")),
    called("P", work(2, 10, 1, "01-04", promised: "01-15")),
  ]

  first_quarter([core(1, ranked)], newcomer: 1)
}

// A team of 1 has another size from March 1, long after its work has ended.
pub fn growing_to(size: Headcount) -> Roadmap {
  var team = core(1, [
    called("N", work(1, 5, 1, "01-04")),
    called("P", work(2, 5, 1, "01-04", promised: "01-08")),
  ])

  team.staffing.resizes = [Resize { from: date("03-01"), size }]
  first_quarter([team], newcomer: 1)
}

// A keeps its promise and B doesn't. There's no newcomer.
pub fn one_missed() -> Roadmap {
  ranked = [work(1, 5, 1, "01-04", promised: "01-08"), work(2, 5, 1, "01-04", promised: "01-13")]
  first_quarter([core(1, ranked)])
}
