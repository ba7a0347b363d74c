// What the manager enters, and the changes that she can make to it.
import graph
import json { Json }
import ./staffing { Staffing }
import ./workdays { PlanDate, Quarter }

pub type Id = Size
pub type Effort = Int where 1 <= it <= 99_999, "Enter a whole number from 1 to 99,999."
pub type Crew = Int where 1 <= it <= 999, "Enter a whole number from 1 to 999."

pub data Initiative {
  key id: Id,
  name: Text,
  effort: Effort,
  most_people: Crew,
  start: PlanDate,
  promised: PlanDate? = none,
  waits_for: List<Id> = [],
}

// People who work for the team `to` from one date to another, including both.
pub data Loan { to: Id, people: Crew, first: PlanDate, last: PlanDate } where first <= last

// A team's initiatives are in order of rank, highest first. `staffing` counts its own people, lent
// or not, and `loans` are those that it makes.
pub data Team {
  key id: Id,
  name: Text,
  staffing: Staffing,
  initiatives: List<Initiative> = [],
  loans: List<Loan> = [],
}

// The newcomer is the initiative that's on trial, whose cost to the others is reported.
pub data Roadmap { quarter: Quarter, teams: List<Team>, newcomer: Id? = none }
pub Roadmap is Json

// Rank 0 is the highest.
pub data Place { team: Id, rank: Size }

pub type Milestone = start | promise

pub type Change =
  | put(Initiative, Place, is_newcomer: Bool)  // This adds one, or replaces the one with its id.
  | shift(Id, Milestone, days: Int)
  | move(Id, Place)
  | remove(Id)
  | keep_newcomer
  | put_team(Id, name: Text, Staffing, List<Loan>)
  | remove_team(Id)
  | replace_all(Roadmap)

pub fn Team.rank_of(self, id: Id) -> Size? { @initiatives.find_where(work => work.id == id) }

// `rest` is `team` without the initiative at the rank `gone`, if any, and with no new waits.
pub spec fn is_left_of(rest: Team, team: Team, gone: Size?) -> Bool {
  rest.staffing == team.staffing
    and rest.loans == team.loans
    and (if gone is some(rank) { rank < team.initiatives.size } else { true })
    and rest.initiatives.size == team.initiatives.size - (if gone is none { 0 } else { 1 })
    and every rank, work in rest.initiatives {
      original =
        team.initiatives[if gone is some(above) and above <= rank { rank + 1 } else { rank }]
      work.is_same_but_for_waits(original) and work.waits_for.size <= original.waits_for.size
    }
}

pub spec fn Initiative.is_same_but_for_waits(self, other: Initiative) -> Bool {
  self == Initiative { ..other, waits_for: @waits_for }
}

// The team as deleting an initiative leaves it, whichever team that was in.
pub fn Team.without(self, id: Id) -> Team {
  claim is_left_of(result, self, @rank_of(id))

  // It loses the waits for that initiative, and no others.
  claim every rank, work in result.initiatives {
    original =
      @initiatives[if @rank_of(id) is some(above) and above <= rank { rank + 1 } else { rank }]
    work.waits_for == original.waits_for.filter(awaited => awaited != id)
  }

  var initiatives = @initiatives.map(work => Initiative {
    ..work,
    waits_for: work.waits_for.filter(awaited => awaited != id),
  })

  if @rank_of(id) is some(rank) { initiatives.remove(rank) }
  Team { id: @id, name: @name, staffing: copy @staffing, initiatives, loans: copy @loans }
}

pub fn Roadmap.team(self, id: Id) -> edit Team? { @teams.first_where(team => team.id == id) }

pub fn Roadmap.initiatives(self) -> List<Initiative> { @teams.flat_map(team => team.initiatives) }

pub fn Roadmap.initiative(self, id: Id) -> Initiative? {
  @initiatives().first_where(work => work.id == id)
}

pub fn Roadmap.place_of(self, id: Id) -> Place? {
  for team in @teams {
    if team.rank_of(id) is some(rank) { return Place { team: team.id, rank } }
  }

  none
}

fn Roadmap.ids(self) -> List<Id> {
  @teams.map(team => team.id) + @initiatives().map(work => work.id)
}

pub fn Roadmap.unused_id(self) -> Id {
  // Adding something never replaces a team or an initiative.
  claim every team in @teams {
    team.id != result and every work in team.initiatives { work.id != result }
  }

  used = Set.of(@ids())
  var id: Id = 1
  while used.has(id) { id += 1 }
  id
}

// A change to something that has gone, as another tab can cause, does nothing. Nor does one that
// would leave a circle of waits, a wait for missing work, or a loan that isn't to another team.
pub fn Roadmap.apply(edit self, change: Change) {
  match change {
    :put(work, place, is_newcomer) => @put(work, place, is_newcomer)
    :shift(id, milestone, days) => @shift(id, milestone, days)
    :move(id, place) => if @initiative(id) is some(work) { @put(work, place, @newcomer == id) }
    :remove(id) => @remove(id)
    :keep_newcomer => @newcomer = none
    :put_team(id, name, staffing, loans) => @put_team(id, name, staffing, loans)
    :remove_team(id) => @remove_team(id)
    :replace_all(other) => @replace_all(other)
  }
}

pub fn Roadmap.after(self, change: Change) -> Roadmap {
  var changed = copy self
  changed.apply(change)
  changed
}

fn Roadmap.put(edit self, work: Initiative, place: Place, is_newcomer: Bool) {
  index = @teams.find_where(team => team.id == place.team) else return
  if not @allows_waits_of(work) { return }
  for edit team in @teams { team.initiatives.retain(other => other.id != work.id) }
  edit ranked = @teams[index].initiatives
  ranked.insert(min(place.rank, ranked.size), work)
  if is_newcomer { @newcomer = work.id } else if @newcomer == work.id { @newcomer = none }
}

fn Roadmap.shift(edit self, id: Id, milestone: Milestone, days: Int) {
  chart = @quarter.span()
  for edit team in @teams {
    edit work = team.initiatives[team.rank_of(id) else continue]
    match milestone {
      :start => work.start = chart.slide(workdays.on_or_after(work.start), days) else return
      :promise => {
        due = workdays.on_or_before(work.promised else return)
        work.promised = chart.slide(due, days) else return
      }
    }
  }
}

fn Roadmap.remove(edit self, id: Id) {
  for edit team in @teams { team = team.without(id) }
  if @newcomer == id { @newcomer = none }
}

fn Roadmap.put_team(edit self, id: Id, name: Str, staffing: Staffing, loans: [Loan]) {
  if not @allows_loans(id, loans) { return }
  if edit @team(id) is some(team) {
    team.name = name
    team.staffing = staffing
    team.loans = loans
  } else {
    @teams.push(Team { id, name, staffing, loans })
  }
}

fn Roadmap.remove_team(edit self, id: Id) {
  gone = @teams.remove(@teams.find_where(team => team.id == id) else return)
  for work in gone.initiatives { @remove(work.id) }
  for edit team in @teams { team.loans.retain(loan => loan.to != id) }
}

fn Roadmap.replace_all(edit self, take other: Roadmap) {
  if other.has_sound_waits() and other.has_sound_loans() { self = other }
}

// Pairs of an initiative and one that it waits for.
fn Roadmap.waits(self) -> List<(Id, Id)> {
  @initiatives().flat_map(work => work.waits_for.map(awaited => (work.id, awaited)))
}

// A circle that there would be if an initiative waited for these. It begins with that initiative.
// Each one waits for the next, and the last for the first.
pub fn Roadmap.circle_from(self, id: Id, waits_for: [Id]) -> List<Id>? {
  waits = waits_for.map(awaited => (id, awaited)) + @waits().filter(((other, _)) => other != id)
  if graph.dependency_order([id], waits) is :cycle(circle) { circle } else { none }
}

// The waits that it already has need no second look, which would slow the search for remedies.
fn Roadmap.allows_waits_of(self, work: Initiative) -> Bool {
  if @initiative(work.id)?.waits_for == work.waits_for { return true }
  work.waits_for.all(id => @place_of(id) is not none)
    and @circle_from(work.id, work.waits_for) is none
}

// Every wait is for work that's on the roadmap, and there's no circle.
fn Roadmap.has_sound_waits(self) -> Bool {
  ids = @initiatives().map(work => work.id)
  known = Set.of(ids)
  waits = @waits()
  waits.all(((_, awaited)) => known.has(awaited))
    and graph.dependency_order(ids, waits) is :sorted(_)
}

// Each loan is to another team that's on the roadmap.
fn Roadmap.allows_loans(self, lender: Id, loans: [Loan]) -> Bool {
  loans.all(loan => loan.to != lender and @team(loan.to) is not none)
}

fn Roadmap.has_sound_loans(self) -> Bool { @teams.all(team => @allows_loans(team.id, team.loans)) }

fn Roadmap.has_lost_newcomer(self) -> Bool { @newcomer is some(id) and @place_of(id) is none }

// Reads a saved roadmap, which may have been edited by hand.
pub fn Roadmap.parse(text: Str) -> Roadmap? {
  found = try json.try_decode<Roadmap>(text)
  ids = found.ids()
  if Set.of(ids).size < ids.size or found.has_lost_newcomer() { return none }
  if found.has_sound_waits() and found.has_sound_loans() { found } else { none }
}
