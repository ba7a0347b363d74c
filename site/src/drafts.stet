// Forms that may be half filled, and the change that each one makes once it's complete.
import time { Date }
import ./roadmap { Change, Crew, Effort, Id, Initiative, Loan, Place, Roadmap, Team }
import ./staffing { Headcount, Resize, Staffing }
import ./workdays { PlanDate }

pub data Problem { message: Text }

// What a form holds. Its subject is an initiative or a team.
pub type Draft = work(WorkDraft) | team(TeamDraft)

// It's none for a subject that isn't on the roadmap yet.
pub fn Draft.id(self) -> Id? {
  match self {
    :work(work) => work.id
    :team(team) => team.id
  }
}

pub fn Draft.change(self, plan: Roadmap) -> Change {
  match self {
    :work(work) => work.change(plan)
    :team(team) => team.change(plan)
  }
}

pub fn Draft.deletion(self) -> Change? {
  id = try @id()
  if self is :work(_) { :remove(id) } else { :remove_team(id) }
}

// What the roadmap now calls the subject, if it no longer has it as this draft does.
pub fn Draft.name_if_changed(self, plan: Roadmap) -> Text? {
  match self {
    :work(work) => {
      now = try WorkDraft.existing(plan, try work.id)
      if now == work { none } else { now.name }
    }
    :team(team) => {
      now = TeamDraft.existing(try plan.team(try team.id))
      if now.is_same_but_for_rows(team) { none } else { now.name }
    }
  }
}

// A deleted subject's id may go to the next thing that's added. So the draft gives it up, and
// saving it then adds something new.
pub fn Draft.give_up_deleted_id(edit self, plan: Roadmap) {
  match edit self {
    :work(work) => if work.id is some(id) and plan.place_of(id) is none { work.id = none }
    :team(team) => if team.id is some(id) and plan.team(id) is none { team.id = none }
  }
}

// Drops its waits for deleted work, or its loans to deleted teams.
pub fn Draft.drop_dead_links(edit self, plan: Roadmap) {
  match edit self {
    :work(work) => work.waits_for = work.waits_left(plan)
    :team(team) => team.loans = team.loans_left(plan)
  }
}

// A new initiative has no id yet.
pub data WorkDraft {
  id: Id? = none,
  name: Text = "",
  team: Id,
  rank: Size,
  effort: Effort? = 20,
  most_people: Crew? = 2,
  start: Date?,
  promised: Date? = none,
  waits_for: List<Id> = [],
  is_newcomer: Bool = false,
}

pub fn WorkDraft.existing(plan: Roadmap, id: Id) -> WorkDraft? {
  work = try plan.initiative(id)
  place = try plan.place_of(id)
  WorkDraft {
    id,
    name: work.name,
    team: place.team,
    rank: place.rank,
    effort: work.effort,
    most_people: work.most_people,
    start: work.start,
    promised: work.promised,
    waits_for: Set.of(work.waits_for).keys(),
    is_newcomer: plan.newcomer == id,
  }
}

// Says how its waits would make a circle, if they would.
pub fn WorkDraft.circle(self, plan: Roadmap) -> Text? {
  others =
    (try plan.circle_from(try @id, @waits_for))[1..].filter_map(id => plan.initiative(id)?.name)
  own = name_or(@name, "New initiative")
  "That would make a circle: {own} would wait for {(others + [own]).join(", which waits for ")}."
}

// Deleting work removes the waits for it, even from a form that's open in another tab.
fn WorkDraft.waits_left(self, plan: Roadmap) -> List<Id> {
  @waits_for.filter(id => plan.place_of(id) is not none)
}

pub fn WorkDraft.change(self, plan: Roadmap) -> Change {
  if plan.team(@team) is none { fail Problem { message: "Choose a team." } }
  work = Initiative {
    // Another tab may have deleted it while the form was open.
    id: if @id is some(id) and plan.initiative(id) is not none { id } else { plan.unused_id() },
    name: name_or(@name, "New initiative"),
    effort: @effort
      else fail Problem { message: "Enter the effort, from 1 to 99,999 person-days." },
    most_people: @most_people
      else fail Problem { message: "Enter how many people it can use, from 1 to 999." },
    start: checked(@start, "a start date"),
    promised: if @promised is none { none } else { checked(@promised, "a promised date") },
    waits_for: @waits_left(plan),
  }

  if @circle(plan) is some(message) { fail Problem { message } }
  :put(work, Place { team: @team, rank: @rank }, @is_newcomer)
}

pub data ResizeDraft { key row: Int, from: Date?, size: Headcount? }

pub data LoanDraft { key row: Int, to: Id, people: Crew?, first: Date?, last: Date? }

// `number` is its place in the form, from 1.
fn LoanDraft.loan(self, number: Int) -> Loan {
  people = @people
    else fail Problem { message: "Enter how many people loan {number} is for, from 1 to 999." }
  first = checked(@first, "the first day of loan {number}")
  last = checked(@last, "the last day of loan {number}")
  if last < first {
    fail Problem { message: "The last day of loan {number} is before its first." }
  }

  Loan { to: @to, people, first, last }
}

pub data TeamDraft {
  id: Id? = none,
  name: Text = "",
  size: Headcount? = 4,
  resizes: List<ResizeDraft> = [],
  loans: List<LoanDraft> = [],
}

pub fn TeamDraft.existing(team: Team) -> TeamDraft {
  var draft = TeamDraft { id: team.id, name: team.name, size: team.staffing.size }
  for row, resize in team.staffing.resizes {
    draft.resizes.push(ResizeDraft { row, from: resize.from, size: resize.size })
  }

  for row, loan in team.loans {
    draft.loans.push(LoanDraft {
      row,
      to: loan.to,
      people: loan.people,
      first: loan.first,
      last: loan.last,
    })
  }

  draft
}

// A loan's row is only its key, which stays when an earlier loan goes.
fn TeamDraft.is_same_but_for_rows(self, other: TeamDraft) -> Bool {
  self == TeamDraft { ..other, loans: @loans }
    and @loans.map(it => LoanDraft { ..it, row: 0 })
      == other.loans.map(it => LoanDraft { ..it, row: 0 })
}

pub fn TeamDraft.add_resize(edit self) {
  last = @resizes.last()
  row = last.map(it => it.row + 1) else 0
  size = if last is some(resize) { resize.size } else { @size }
  @resizes.push(ResizeDraft { row, from: none, size })
}

pub fn TeamDraft.add_loan(edit self, to: Id) {
  row = @loans.last().map(it => it.row + 1) else 0
  @loans.push(LoanDraft { row, to, people: 1, first: none, last: none })
}

// Deleting a team removes the loans to it, even from a form that's open in another tab.
fn TeamDraft.loans_left(self, plan: Roadmap) -> List<LoanDraft> {
  @loans.filter(loan => plan.team(loan.to) is not none)
}

pub fn TeamDraft.change(self, plan: Roadmap) -> Change {
  var staffing = Staffing { size: headcount(@size) }
  for draft in @resizes {
    from = checked(draft.from, "a date for each change")
    if staffing.resizes.any(other => other.from == from) {
      fail Problem { message: "Two changes have the same date." }
    }

    staffing.resizes.push(Resize { from, size: headcount(draft.size) })
  }

  staffing.resizes.sort_by(resize => resize.from)
  var loans = List<Loan>()
  for at, draft in @loans_left(plan) { loans.push(draft.loan(at + 1)) }
  id = if @id is some(known) and plan.team(known) is not none { known } else { plan.unused_id() }
  :put_team(id, name_or(@name, "New team"), staffing, loans)
}

fn name_or(typed: Str, default: Str) -> Text {
  if typed.is_blank() { default } else { typed.trim() }
}

fn headcount(typed: Headcount?) -> Headcount {
  typed else fail Problem { message: "Enter each size as a whole number from 0 to 999." }
}

fn checked(typed: Date?, what: Str) -> PlanDate {
  if typed is some(date) and PlanDate.of(date) is some(valid) { return valid }
  fail Problem { message: "Enter {what}, in the years 2000 to 2099." }
}
