import ./helpers {
  Few, Roll, Sketch, Tangle, chart, core, first_quarter, impact_on, quarter_end, sketched, tangled,
  web, work,
}
import ./model { Fate }
import ./roadmap { Id, Initiative, Team }

// One person does everything, in order.
fn report_on(ranked: [Initiative], newcomer: Id? = 1) -> Report {
  Report([impact_on(core(1, ranked), newcomer, chart())], Quarter { year: 2027, number: 1 })
}

fn week(id: Id, promised: Str) -> Initiative { work(id, 5, 1, "01-04", promised: promised) }

test "the verdict gives the worst that the newcomer does" {
  expect report_on([week(1, "01-04"), week(2, "01-08")]).verdict() == "breaks 1 promise"
  expect report_on([week(1, ""), week(2, "01-07")]).verdict() == "makes 1 late promise later"
  expect report_on([week(2, "01-07"), week(1, "01-14")]).verdict() == "misses only its own promise"
  expect report_on([work(1, 63, 1, "01-04")]).verdict() == "fits, and breaks no promises"
  expect report_on([work(1, 64, 1, "01-04")]).verdict() == "breaks nothing, but runs past Q1"
}

test "with no newcomer, the verdict is on the whole roadmap" {
  expect report_on([]).verdict() == "Nothing is planned yet"
  expect report_on([week(2, "")]).verdict() == "No dates are promised yet"
  expect report_on([week(2, "01-08")]).verdict() == "Every promise holds"
  late = report_on([week(2, "01-08"), week(3, "01-08"), week(4, "")])
  expect late.verdict() == "1 of 2 promises will be missed" and late.has_bad_news()
}

test "the verdict counts every late promise" {
  overdue = [week(2, "01-07"), week(3, "01-07"), week(4, "03-01")]
  expect report_on(overdue).verdict() == "2 of 3 promises will be missed"
  expect report_on([week(1, "")] + overdue).verdict() == "makes 2 late promises later"
}

test "the text has each initiative under the right heading" {
  ranked = [week(2, "01-07"), week(1, ""), week(3, "01-19"), week(4, "01-21"), week(5, "02-08")]
  expect report_on(ranked).as_text() == """
    Q1 2027: A breaks 1 promise.
    - A: No promise. Ends Jan 15.

    Promises it breaks:
    - C: 3 workdays late. Promised for Jan 19. Ends Jan 22 instead of Jan 15.

    Already late, now later:
    - D: 6 workdays late. Promised for Jan 21. Ends Jan 29 instead of Jan 22.

    Also delayed:
    - E: 1 workday early. Promised for Feb 8. Ends Feb 5 instead of Jan 29.

    Late in any case:
    - B: 1 workday late. Promised for Jan 7. Ends Jan 8.
    """
}

test "work that outlasts the forecast either way is said to be later by the effort that's left" {
  report = report_on([work(1, 10, 1, "01-04"), work(2, 400, 1, "01-04", promised: "03-31")])
  expect report.under(:worsened).map(it => report.detail(it)) == [
    "Promised for Mar 31. Ends after Mar 29, 2028, when it has 87 person-days left instead of 77.",
  ]
}

test "a newcomer that's late is bad news, but one that changes nothing isn't" {
  expect report_on([week(1, "01-04")]).has_bad_news()
  expect not report_on([week(2, "01-04"), week(1, "")]).has_bad_news()
}

test "the lists and the verdict are as the model has them" (sketch: Sketch, newcomer: Few) {
  // The first team has a late promise, which is never the newcomer's doing.
  expect_lists_as_modeled([web(1, [week(9, "01-05")]), sketched(sketch)], newcomer)
}

test "with waits, the lists and the verdict are as the model has them" (
  tangle: Tangle,
  newcomer: Roll,
) {
  expect_lists_as_modeled(tangled(tangle), newcomer)
}

fn report_on_teams(teams: [Team], newcomer: Id?) -> Report {
  plan = first_quarter(teams, newcomer: newcomer)
  Report(impact.on_teams(plan, chart()), plan.quarter)
}

fn expect_lists_as_modeled(teams: [Team], newcomer: Id) {
  report = report_on_teams(teams, newcomer)
  fates = model.fates(teams, newcomer)
  for trouble in Trouble.all {
    expect report.under(trouble).map(it => it.work)
      == fates.filter(fate => belongs(fate, trouble)).map(fate => fate.after.work)
  }

  on_trial = fates.first_where(fate => fate.before is none)?.after
  expect report.newcomer?.work == on_trial?.work
  own = on_trial else return
  is_bad = own.is_late() or fates.any(fate => fate.is_harmed())
  expect report.has_bad_news() == is_bad
  expect report.verdict().starts_with("fits") == (not is_bad and own.left_after(quarter_end) == 0)
}

fn belongs(fate: Fate, trouble: Trouble) -> Bool {
  match trouble {
    :broken => fate.is_broken()
    :worsened => fate.is_worsened()
    :delayed => fate.is_delayed() and not fate.after.is_late()
    :sooner => fate.is_sooner()
    :late_anyway =>
      fate.before?.is_late() == true and not fate.is_delayed() and not fate.is_sooner()
  }
}

test "the report says how things would have been, exactly for the work that's delayed" (
  sketch: Sketch,
  newcomer: Few,
) {
  impact = impact_on(sketched(sketch), newcomer, chart())
  report = Report([impact], Quarter { year: 2027, number: 1 })
  for rank, fate in model.fates([sketched(sketch)], newcomer) {
    before = fate.before else fate.after
    otherwise = before.finish().map(it => wording.date(it, 2027))
      else before.left_after(before.horizon).with_commas()
    (_, said) = report.detail(impact.outcome(rank)).cut_text(" instead of ")
    expect if fate.is_delayed() { said == "{otherwise}." } else { said is none }
  }
}

// The newcomer A holds up B, and so C. Until C is free, D has the one person in Web.
fn letting_d_ahead(newcomer_days: Int, d_days: Int) -> Report {
  report_on_teams(
    [
      core(1, [work(1, newcomer_days, 1, "01-04"), work(2, 1, 1, "01-04")]),
      web(1, [
        work(3, 5, 1, "01-04", waits_for: [2]),
        work(4, d_days, 1, "01-04", promised: "01-05"),
      ]),
    ],
    1,
  )
}

test "work that ends sooner is listed only as that, even if it's still late" {
  report = letting_d_ahead(5, 5)
  expect not report.has_bad_news()
  expect report.as_text() == """
    Q1 2027: A fits, and breaks no promises.
    - A: No promise. Ends Jan 8.

    Also delayed:
    - B: No promise. Ends Jan 11 instead of Jan 4.
    - C: No promise. Ends Jan 18 instead of Jan 11. Waits for B.

    Ends sooner:
    - D: 3 workdays late. Promised for Jan 5. Ends Jan 8 instead of Jan 15.
    """
}

test "work that outlasts the forecast either way is sooner if it has less left" {
  report = letting_d_ahead(999, 400)
  expect not report.has_bad_news()
  expect report.under(:sooner).map(it => report.detail(it)) == [
    "Promised for Jan 5. Ends after Mar 29, 2028, when it has 77 person-days left instead of 82.",
  ]
}

// What's named in the line for the newcomer D. It waits for C, B and A, which are in that order on
// the chart, and take these numbers of days.
fn named(c_days: Int, b_days: Int, a_days: Int, start: Str = "01-04") -> Text? {
  report = report_on_teams(
    [
      web(2, [work(4, 1, 1, start, waits_for: [1, 3, 2]), work(3, c_days, 1, "01-04")]),
      core(2, [work(2, b_days, 1, "01-04"), work(1, a_days, 1, "01-04")]),
    ],
    4,
  )

  copy (try report.as_text().cut_text(" Waits for ").1)
}

test "a line names the wait that finishes last, or of several the highest on the chart" {
  expect named(2, 2, 3) == "A." and named(2, 3, 3) == "B." and named(3, 3, 3) == "C."

  // The forecast's last day is the 323rd.
  expect named(323, 400, 500) == "B." and named(323, 500, 400) == "B."
}

test "a line names no wait that's over before the start" {
  expect named(5, 1, 1, start: "01-08") == "C." and named(5, 1, 1, start: "01-09") is none
}
