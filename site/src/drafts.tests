import ./helpers { core, date, first_quarter, loan, web, work }

// Core has a promise, a change of size and loans, for its forms to hold.
fn filled_in() -> Roadmap {
  var team = core(2, [work(1, 5, 1, "01-04"), work(2, 7, 3, "01-09", promised: "02-06")])
  team.staffing.resizes.push(Resize { from: date("02-01"), size: 0 })
  team.loans = [loan(2, 101, "02-06", "02-09"), loan(1, 101, "01-04", "01-04")]
  first_quarter([team, web(1, [])], newcomer: 2)
}

fn draft_of(id: Id) -> WorkDraft {
  WorkDraft.existing(filled_in(), id) else panic("no such initiative")
}

test "saving a form that wasn't touched changes nothing" {
  for id in [1, 2] {
    expect filled_in().after(draft_of(id).change(filled_in())) == filled_in()
  }

  expect filled_in().after(TeamDraft.existing(filled_in().teams[0]).change(filled_in()))
    == filled_in()
}

test "an initiative needs a team, its numbers and believable dates" {
  typo = Date { year: 27, month: 1, day: 4 }
  for draft in [
    WorkDraft { ..draft_of(1), team: 7 },
    WorkDraft { ..draft_of(1), effort: none },
    WorkDraft { ..draft_of(1), most_people: none },
    WorkDraft { ..draft_of(1), start: none },
    WorkDraft { ..draft_of(1), promised: typo },
  ] {
    expect draft.change(filled_in()) fails Problem { .. }
  }
}

test "a team can't have two sizes from one date" {
  var draft = TeamDraft.existing(filled_in().teams[0])
  draft.add_resize()
  draft.resizes[1].from = date("02-01")
  expect draft.change(filled_in()) fails Problem { message: "Two changes have the same date." }
}

test "a loan needs its people and believable dates, in order" {
  var draft = TeamDraft.existing(filled_in().teams[0])
  good = copy draft.loans[1]
  for spoiled in [
    LoanDraft { ..good, people: none },
    LoanDraft { ..good, first: none },
    LoanDraft { ..good, last: Date { year: 2100, month: 1, day: 4 } },
    LoanDraft { ..good, first: date("01-05") },
  ] {
    draft.loans[1] = spoiled
    expect draft.change(filled_in()) fails Problem { .. }
  }
}
