import ./helpers { Roll, Tangle, date, first_quarter, tangled }
import ./model { Diary }

fn agrees(job: Job, diary: Diary) -> Bool {
  job.left == diary.left_after(diary.horizon)
    and (job.left > 0 or workdays.date_of(job.last_worked) == diary.finish())
}

test "leaping finds the same finishes as the model, and the same harm" (
  tangle: Tangle,
  newcomer: Roll,
) {
  plan = first_quarter(tangled(tangle), newcomer: newcomer)
  fates = model.fates(plan.teams, newcomer, date("03-31"))
  (before, after) = finished_jobs(plan)
  for row, fate in fates {
    expect agrees(after[row], fate.after)
    if fate.before is some(diary) { expect agrees(before[row], diary) }
  }

  expect does_harm(plan) == fates.any(fate => fate.is_broken() or fate.is_worsened())
}
