import ./impact { Impact }

test "the example breaks the same two promises in any quarter" (quarter: Quarter) {
  plan = in_quarter(quarter)
  broken =
    Impact(plan.teams[0], plan.newcomer, quarter.span()).outcomes().filter(it => it.is_broken())
  expect broken.map(it => it.work.name) == ["Usage billing", "Audit log"]
  expect broken.map(it => it.standing()) == [:late(3), :late(4)]
}
