import ./impact

test "the example breaks the same two promises in any quarter" (quarter: Quarter) {
  plan = in_quarter(quarter)
  broken = impact.on_teams(plan, quarter.span())[0].outcomes().filter(it => it.is_broken())
  expect broken.map(it => it.work.name) == ["Usage billing", "Audit log"]
  expect broken.map(it => it.standing()) == [:late(3), :late(4)]
}
