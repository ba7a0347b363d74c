// Whether a deletion would rewrite days that have passed. The page doesn't record progress, so the
// people that deleted work has had go to other work.
import ./impact { Impact }
import ./roadmap { Id, Roadmap }
import ./workdays { Day, Span }

// Whether deleting an initiative would change any other's people on a day before today.
pub fn was_shaped_by(plan: Roadmap, id: Id, today: Day) -> Bool {
  claim result
    == any impact in impact.on_teams(
      Roadmap { ..plan, newcomer: id },
      Span { first: today, last: today },
    ) {
      not is_same_before(impact, today)
    }

  // An impact compares the roadmap with what deleting its newcomer would leave, waits and all. So
  // the work stands in as the newcomer. That mark gives nothing any more or fewer people, and the
  // real newcomer, if it's other work, stays in both forecasts as it would after the deletion.
  on_trial = Roadmap { ..plan, newcomer: id }

  // The forecasts have to reach today, whichever quarter is shown.
  impacts = impact.on_teams(on_trial, Span { first: today, last: today })
  impacts.any(impact => moves_people_before(impact, today))
}

// On every earlier day, the other work has the same people with the deleted work as without.
spec fn is_same_before(impact: Impact, today: Day) -> Bool {
  every rank in 0..impact.after.team.initiatives.size {
    if impact.rank_before(rank) is some(old_rank) {
      every day: Day {
        day >= today or impact.after.given_on(rank, day) == impact.before.given_on(old_rank, day)
      }
    }
  }
}

fn moves_people_before(impact: Impact, today: Day) -> Bool {
  claim result == not is_same_before(impact, today)

  for rank in 0..impact.after.team.initiatives.size {
    old_rank = impact.rank_before(rank) else continue
    for day in impact.after.span.first..today {
      if impact.after.people_on(rank, day) != impact.before.people_on(old_rank, day) { return true }
    }
  }

  false
}
