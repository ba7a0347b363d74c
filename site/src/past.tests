import ./helpers { Pool, Roll, When, first_quarter, pooled }
import ./model

test "work has shaped the past exactly when the model gives others other people without it" (
  pool: Pool,
  id: Roll,
  today: When,
) {
  teams = pooled(pool)
  expect was_shaped_by(first_quarter(teams), id, workdays.on_or_after(today.date()))
    == model.shaped_the_past(teams, id, today.date())
}
