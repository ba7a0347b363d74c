import ./helpers { Pool, Roll, Tangle, first_quarter, pooled, tangled }
import ./model { Diary }

fn ends_as_in(job: Job, diary: Diary) -> Bool {
  job.left == diary.left_after(diary.horizon)
    and (job.left > 0 or workdays.date_of(job.last_worked) == diary.finish())
}

test "leaping finds the same finishes as the model, and the same harm" (
  tangle: Tangle,
  newcomer: Roll,
) {
  expect_leaps_as_modeled(tangled(tangle), newcomer)
}

test "leaping misses no day on which a loan changes a team's people" (pool: Pool, newcomer: Roll) {
  expect_leaps_as_modeled(pooled(pool), newcomer)
}

fn expect_leaps_as_modeled(teams: [Team], newcomer: Id) {
  plan = first_quarter(teams, newcomer: newcomer)
  fates = model.fates(plan.teams, newcomer)
  (before, after) = finished_jobs(plan)
  for row, fate in fates {
    expect ends_as_in(after[row], fate.after)
    if fate.before is some(diary) { expect ends_as_in(before[row], diary) }
  }

  expect does_harm(plan) == fates.any(fate => fate.is_harmed())
}
