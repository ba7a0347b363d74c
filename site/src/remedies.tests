import time
import ./finishes { Standing }
import ./helpers {
  Few, Pool, Several, Sketch, Tangle, core, date, first_quarter, loan, pooled, quarter_end,
  sketched, tangled, web, work,
}
import ./model { Fate }
import ./roadmap { Id, Team }
import ./staffing { Resize }

// The offers are judged by the model, and not by `does_harm`, which chose them.
fn is_harmful(teams: [Team], newcomer: Id) -> Bool {
  model.fates(teams, newcomer).any(fate => fate.is_harmed())
}

// Does what a remedy's label says, and no more.
fn by_hand(take team: Team, newcomer: Id, remedy: Remedy) -> Team {
  rank = team.rank_of(newcomer) else return team
  match remedy {
    :rank(lower) => {
      moved = team.initiatives.remove(rank)
      team.initiatives.insert(min(lower, team.initiatives.size), moved)
    }
    :start(start) => team.initiatives[rank].start = start
    :crew(most) => team.initiatives[rank].most_people = most
    :effort(effort) => team.initiatives[rank].effort = effort
    :extra_people(extra) => {
      from = team.initiatives[rank].start
      size = model.size_on(team, model.first_weekday(from))
      is_off = size == 0 or model.size_on(team, from) == 0
      edit resizes = team.staffing.resizes
      if not is_off and resizes.all(it => it.from != from) { resizes.push(Resize { from, size }) }
      resizes.sort_by(it => it.from)
      for edit resize in resizes {
        if resize.from >= from and resize.size != 0 { resize.size += extra }
      }
    }
  }

  team
}

fn remedied(teams: [Team], newcomer: Id, remedy: Remedy) -> List<Team> {
  teams.map(team => by_hand(team, newcomer, remedy))
}

// Whether a remedy leaves the newcomer blameless, and costs no promise itself.
fn spares_all(teams: [Team], newcomer: Id, remedy: Remedy) -> Bool {
  changed = model.fates(remedied(teams, newcomer, remedy), newcomer)
  var judged = copy changed
  if remedy is :extra_people(_) {
    for row, fate in model.fates(teams, newcomer) {
      judged.push(Fate { before: fate.before, after: changed[row].after })
    }
  }

  not judged.any(fate => fate.is_harmed())
}

// Whatever an offer does, a team has nobody of its own on just the same dates as before. A size can
// only change on the date of a change, so those are the ones to look at.
fn expect_no_holiday_lost(plan: Roadmap, offer: Offer) {
  for index, changed in plan.after(offer.change).teams {
    team = plan.teams[index]
    dates = (team.staffing.resizes + changed.staffing.resizes).map(resize => resize.from)
    for on in dates + [time.Date { year: 2000, month: 1, day: 1 }] {
      expect (model.size_on(changed, on) == 0) == (model.size_on(team, on) == 0)
    }
  }
}

fn told(offer: Offer) -> List<(Id, Standing)> {
  offer.setbacks.map(it => (it.work.id, it.standing()))
}

// The other promises that end late once the teams are changed, and later than they did. Both are
// followed up to the same date.
fn set_back(teams: [Team], changed: [Team], newcomer: Id) -> List<(Id, Standing)> {
  starts = changed.flat_map(team => team.initiatives.map(it => model.first_weekday(it.start)))
  chart_end = (starts + [quarter_end]).max() else panic("there's always one")
  now = Map.of(model.fates(teams, none, chart_end: chart_end), it => (it.after.work.id, it.after))
  model.fates(changed, none, chart_end: chart_end)
    .map(it => Fate { before: now[it.after.work.id], after: it.after })
    .filter(it => it.after.work.id != newcomer and it.after.is_late() and it.is_delayed())
    .map(it => (it.after.work.id, it.after.standing()))
}

// The remedy of each kind that goes a number of steps from how the newcomer was entered.
fn remedies_at(team: Team, newcomer: Id, steps: Size) -> List<Remedy> {
  rank = team.rank_of(newcomer) else return []
  entered = team.initiatives[rank]
  start = workdays.date_of(workdays.on_or_after(entered.start) + steps)
  var found: List<Remedy> = [:rank(rank + steps), :start(start)]
  if steps < entered.most_people { found.push(:crew(entered.most_people - steps)) }
  if steps < entered.effort { found.push(:effort(entered.effort - steps)) }
  if steps <= 20 { found.push(:extra_people(steps)) }
  found
}

// Remedies for the offers to be compared with. They go one step, or a drawn number of them.
fn rivals(teams: [Team], newcomer: Id, steps: Several) -> List<Remedy> {
  teams.flat_map(team => remedies_at(team, newcomer, 1) + remedies_at(team, newcomer, steps))
}

fn is_as_mild(remedy: Remedy, rival: Remedy) -> Bool {
  match (remedy, rival) {
    (:rank(ours), :rank(theirs)) | (:extra_people(ours), :extra_people(theirs)) => ours <= theirs
    (:start(ours), :start(theirs)) => ours <= theirs
    (:crew(ours), :crew(theirs)) => ours >= theirs
    (:effort(ours), :effort(theirs)) => ours >= theirs
    else => false
  }
}

// The offer does just what its label says, spares every promise, and tells what would follow.
fn expect_it_works(offer: Offer, teams: [Team], newcomer: Id) {
  plan = first_quarter(teams, newcomer: newcomer)
  changed = remedied(teams, newcomer, offer.remedy)
  expect plan.after(offer.change) == first_quarter(changed, newcomer: newcomer)
  expect_no_holiday_lost(plan, offer)
  expect spares_all(teams, newcomer, offer.remedy)
  expect told(offer) == set_back(teams, changed, newcomer)
  outlook = Map.of(model.fates(changed, newcomer), fate => (fate.after.work.id, fate.after))
  expect offer.newcomer.work == outlook[newcomer].work
  expect model.agrees(offer.newcomer.after, outlook[newcomer])

  // Whatever was on time before anyone asked for the newcomer is on time again.
  for before in model.fates(teams, newcomer).filter_map(fate => fate.before) {
    expect before.is_late() or not outlook[before.work.id].is_late()
  }
}

// What holds of the offers on every roadmap.
fn expect_right_offers(teams: [Team], newcomer: Id, steps: Several) {
  found = offers(first_quarter(teams, newcomer: newcomer))
  if not is_harmful(teams, newcomer) {
    expect found.is_empty()
    return
  }

  for offer in found {
    expect_it_works(offer, teams, newcomer)
    if offer.remedy is :effort(cut) { expect not spares_all(teams, newcomer, :effort(cut + 1)) }
  }

  // With waits, less effort may do more harm. So the only cut that can't be missed is the one to 1.
  for rival in rivals(teams, newcomer, steps).filter(it => it is not :effort(_)) + [:effort(1)] {
    expect found.any(offer => is_as_mild(offer.remedy, rival))
      or not spares_all(teams, newcomer, rival)
  }
}

// The other team is there to be left alone.
fn beside_another(sketch: Sketch) -> List<Team> {
  [web(1, [work(9, 5, 1, "01-04", promised: "01-05")]), sketched(sketch)]
}

// Picks a newcomer. Work that would be on time without it gets no days to spare, so that harm is
// common.
fn with_tight_promises(take teams: List<Team>, pick: Several) -> (List<Team>, Id) {
  newcomer = pick % max(teams.sum(team => team.initiatives.size), 1) + 1
  without = model.fates(teams, newcomer).map(fate => fate.before)
  for edit team in teams {
    for edit it in team.initiatives {
      if without[it.id - 1] is some(diary)
          and not diary.is_late()
          and diary.finish() is some(last) {
        it.promised = last
      }
    }
  }

  (teams, newcomer)
}

test "without waits, each offer spares every team, changes nothing else, and is the mildest" (
  sketch: Sketch,
  newcomer: Few,
  steps: Several,
) {
  set_time_limit(5m)
  expect_right_offers(beside_another(sketch), newcomer, steps)
}

test "with waits, each offer spares every team, changes no wait, and is the mildest" (
  tangle: Tangle,
  pick: Several,
  steps: Several,
) {
  set_time_limit(5m)
  (teams, newcomer) = with_tight_promises(tangled(tangle), pick)
  expect_right_offers(teams, newcomer, steps)
}

test "with loans, each offer spares every team, changes no loan, and is the mildest" (
  pool: Pool,
  pick: Several,
  steps: Several,
) {
  set_time_limit(5m)
  (teams, newcomer) = with_tight_promises(pooled(pool), pick)
  expect_right_offers(teams, newcomer, steps)
}

// The next two say more than `expect_right_offers`, and hold only where nothing waits.
test "without waits, a harmful newcomer always gets an offer" (sketch: Sketch, newcomer: Few) {
  teams = beside_another(sketch)
  expect offers(first_quarter(teams, newcomer: newcomer)).is_empty() != is_harmful(teams, newcomer)
}

test "without waits, a cut is the mildest too, and extra people are never refused for backfiring" (
  sketch: Sketch,
  newcomer: Few,
  steps: Several,
) {
  teams = beside_another(sketch)
  found = offers(first_quarter(teams, newcomer: newcomer))
  if found.is_empty() { return }
  for rival in rivals(teams, newcomer, steps) {
    expect found.any(offer => is_as_mild(offer.remedy, rival))
      or is_harmful(remedied(teams, newcomer, rival), newcomer)
  }
}

// The roadmaps above seldom have a setback. Here the newcomer holds up work at the top of a drawn
// team, which is lucky for the rest of that team until an offer is taken.
test "each offer names just the promises that the model ends late, and later than now" (
  sketch: Sketch,
  efforts: (Several, Several, Several),
  is_above: Bool,
) {
  set_time_limit(5m)
  var lucky = Team { ..sketched(sketch), id: 101 }
  lucky.initiatives.insert(0, work(9, efforts.0 * 3, 4, "01-01", waits_for: [8]))
  home =
    core(1, [work(7, efforts.1, 1, "01-01"), work(8, efforts.2, 1, "01-01", promised: "01-01")])
  teams: List<Team> = if is_above { [lucky, home] } else { [home, lucky] }
  for offer in offers(first_quarter(teams, newcomer: 7)) {
    expect told(offer) == set_back(teams, remedied(teams, 7, offer.remedy), 7)
  }
}

test "there's nothing to offer for a newcomer that does no harm, or for none" {
  team = core(1, [work(1, 5, 1, "01-04"), work(2, 5, 1, "01-04", promised: "01-15")])
  expect offers(first_quarter([team], newcomer: 1)).is_empty()
  expect offers(first_quarter([team])).is_empty()
}

test "a promise that's already late is spared too" {
  team = core(1, [work(1, 3, 1, "01-04"), work(2, 5, 1, "01-04", promised: "01-05")])
  expect offers(first_quarter([team], newcomer: 1)).map(offer => offer.remedy)
    == [:rank(1), :start(date("01-11")), :extra_people(1)]
}

// A whole team is on overdue work for some days, and the newcomer takes them all for the first.
fn remedies_for(size: Crew, days: Int) -> List<Remedy> {
  ranked = [work(1, size, size, "01-04"), work(2, size * days, size, "01-04", promised: "01-01")]
  offers(first_quarter([core(size, ranked)], newcomer: 1)).map(offer => offer.remedy)
}

test "the search waits up to 130 working days, and adds up to 20 people" {
  expect remedies_for(1, 130).has(:start(date("07-05")))
  expect not remedies_for(1, 131).any(remedy => remedy is :start(_))
  expect remedies_for(20, 1) == [:rank(1), :start(date("01-05")), :extra_people(20)]
  expect remedies_for(21, 1) == [:rank(1), :start(date("01-05"))]
}

test "extra people aren't offered if they'd break a promise themselves" {
  // One more person would free C early, and C would take Web's one person from D.
  teams = [
    core(1, [work(1, 5, 1, "01-04"), work(2, 10, 2, "01-04")]),
    web(1, [
      work(3, 5, 1, "01-04", promised: "01-22", waits_for: [2]),
      work(4, 10, 1, "01-04", promised: "01-15"),
    ]),
  ]

  enlarged = model.fates(remedied(teams, 1, :extra_people(1)), 1)
  expect enlarged[3].after.is_late() and not enlarged.any(it => it.is_harmed())
  expect offers(first_quarter(teams, newcomer: 1)).map(offer => offer.remedy)
    == [:rank(1), :start(date("01-18"))]
}

test "extra people first fill a loan that's short" {
  // Core's one person is lent from January 5, and the loan has room for two more.
  ranked = [work(1, 3, 3, "01-04"), work(2, 1, 1, "01-04", promised: "01-05")]
  lender = Team { ..core(1, ranked), loans: [loan(3, 101, "01-05", "01-08")] }
  expect offers(first_quarter([lender, web(0, [])], newcomer: 1)).map(offer => offer.remedy)
    == [:rank(1), :start(date("01-05")), :extra_people(3)]
}

test "a later start lengthens the forecast, but that alone makes no promise later" {
  // C outlasts the forecast that's shown. In the longer one it has had nobody, ends, or goes on.
  (size, effort) = each((0, 5), (1, 326), (1, 999))
  teams = [
    core(1, [work(1, 5, 1, "01-04"), work(2, 70, 1, "01-04", promised: "01-08")]),
    web(size, [work(3, effort, 1, "01-04", promised: "01-08")]),
  ]

  found = offers(first_quarter(teams, newcomer: 1))
  expect found.any(offer => offer.remedy == :start(date("04-12")))
  expect found.all(offer => offer.setbacks.is_empty())
}

test "a promise is set back even if only the longer forecast sees it end" {
  // D outlasts the forecast that's shown. Without A in the way, B frees C, which ranks above D.
  teams = [
    core(1, [work(1, 999, 1, "01-04"), work(2, 70, 1, "01-04", promised: "01-08")]),
    web(1, [work(3, 2, 1, "01-04", waits_for: [2]), work(4, 326, 1, "01-04", promised: "01-08")]),
  ]

  plan = first_quarter(teams, newcomer: 1)
  offer = offers(plan).first_where(it => it.remedy == :start(date("04-12"))) else panic("no offer")

  // D would have ended on its 326th working day, and C takes 2 more. Its promise was for its 5th.
  expect told(offer) == [(4, :late(323))]
}
