import ./helpers { Sketch, core, first_quarter, sketched, work }

test "there's nothing to offer for a newcomer that does no harm, or for none" {
  team = core(1, [work(1, 5, 1, "01-04"), work(2, 5, 1, "01-04", promised: "01-15")])
  expect offers(first_quarter([team], newcomer: 1)).is_empty()
  expect offers(first_quarter([team])).is_empty()
}

test "every offer works, and a harmful newcomer always gets one" (sketch: Sketch) {
  plan = first_quarter([sketched(sketch)], newcomer: 1)
  impact = impact_in(plan) else return
  found = offers(plan)
  expect found.is_empty() != impact.does_harm()
  for offer in found {
    var changed = plan.after(offer.change)
    expect impact_in(changed)?.does_harm() == false
    if offer.remedy is :effort(effort) {
      changed.teams[0].initiatives[0].effort = effort + 1
      expect impact_in(changed)?.does_harm() == true
    }
  }
}
