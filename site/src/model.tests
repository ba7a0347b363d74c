// The rules in README.md, followed slowly: on a calendar, one person at a time. It works out its
// answers with none of the program's functions, so that a slip there isn't repeated here.
import time { Date }
import ./finishes { Finish, Standing }
import ./helpers { quarter_end }
import ./roadmap { Id, Initiative, Team }
import ./workdays

fn tomorrow(date: Date) -> Date { date.plus_days(1) else panic("not a date") }

fn is_weekday(date: Date) -> Bool { time.days_between(date.monday(), date) < 5 }

pub fn first_weekday(from: Date) -> Date {
  if is_weekday(from) { from } else { first_weekday(tomorrow(from)) }
}

pub fn weekdays(first: Date, last: Date) -> List<Date> { first.through(last).filter(is_weekday) }

// The working days of the quarter that the tests show.
pub fn chart_dates() -> List<Date> { weekdays(helpers.date("01-01"), quarter_end) }

// A team's own people, lent or not.
pub fn size_on(team: Team, date: Date) -> Int {
  begun = team.staffing.resizes.filter(resize => resize.from <= date)
  begun.sorted_by(resize => resize.from).last()?.size else team.staffing.size
}

// The team that each of a team's own people works for. They go to its loans in turn, while there's
// anyone left to go.
pub fn postings(team: Team, date: Date) -> List<Id> {
  running = team.loans.filter(loan => loan.first <= date and date <= loan.last)
  places = running.flat_map(loan => List.filled(loan.people, loan.to))
  List.filled_by(size_on(team, date), person => places.get(person) else team.id)
}

pub fn working_for(id: Id, teams: [Team], date: Date) -> Int {
  teams.sum(team => postings(team, date).count(posting => posting == id))
}

// The last date that's scheduled.
fn horizon(teams: [Team], chart_end: Date) -> Date {
  var last = chart_end
  for work in teams.flat_map(team => team.initiatives) {
    start = first_weekday(work.start)
    if start > last { last = start }
    if work.promised is some(promised) and promised > last { last = promised }
  }

  for _ in 0..260 { last = first_weekday(tomorrow(last)) }
  last
}

// What an initiative got. `worked` has a date for each of its person-days, in order. `waited` has
// the working days, from its start on, when something that it waits for hadn't finished the day
// before.
pub data Diary {
  work: Initiative,
  team: Id,
  horizon: Date,
  worked: List<Date> = [],
  waited: List<Date> = [],
}

pub fn Diary.people_on(self, date: Date) -> Int { @worked.count(it => it == date) }

pub fn Diary.left_after(self, date: Date) -> Int { @work.effort - @worked.count(it => it <= date) }

pub fn Diary.finish(self) -> Date? { @worked.get(@work.effort - 1) }

pub fn Diary.is_late(self) -> Bool { @work.promised is some(date) and @left_after(date) > 0 }

pub fn Diary.standing(self) -> Standing {
  promised = @work.promised else return :unpromised
  finish = @finish() else return :late_by_over(weekdays(tomorrow(promised), @horizon).size)
  if finish <= promised { return :kept(weekdays(tomorrow(finish), promised).size) }
  :late(weekdays(tomorrow(promised), finish).size)
}

fn Diary.can_use_another(self, date: Date) -> Bool {
  @work.start <= date
    and @waited.last() != date
    and @worked.size < @work.effort
    and @people_on(date) < @work.most_people
}

pub fn Diary.is_done_before(self, date: Date) -> Bool { @finish() is some(last) and last < date }

fn diaries(teams: [Team], last: Date) -> List<Diary> {
  var all = teams.flat_map(team => team.initiatives.map(work => Diary {
    work,
    team: team.id,
    horizon: last,
  }))

  first = all.map(diary => diary.work.start).min() else return []
  for date in weekdays(first, last) {
    done = all.filter_map(diary => if diary.is_done_before(date) { diary.work.id } else { none })
    for edit diary in all {
      if diary.work.start <= date and not diary.work.waits_for.all(id => done.has(id)) {
        diary.waited.push(date)
      }
    }

    for team in teams {
      for _ in 0..working_for(team.id, teams, date) {
        row = all.find_where(diary => diary.team == team.id and diary.can_use_another(date))
          else break
        all[row].worked.push(date)
      }
    }
  }

  all
}

fn dropping(take team: Team, newcomer: Id?) -> Team {
  team.initiatives = team.initiatives.filter(work => work.id != newcomer)
  for edit work in team.initiatives { work.waits_for = work.waits_for.filter(id => id != newcomer) }
  team
}

// An initiative without the newcomer, and with it. The newcomer itself has no `before`.
pub data Fate { before: Diary?, after: Diary }

// Every team's initiatives, in the chart's order.
pub fn fates(teams: [Team], newcomer: Id?, chart_end: Date = quarter_end) -> List<Fate> {
  last = horizon(teams, chart_end)
  without = diaries(teams.map(team => dropping(team, newcomer)), last)
  diaries(teams, last).map(after => Fate {
    before: without.first_where(diary => diary.work.id == after.work.id),
    after,
  })
}

// Whether any other work would have had other people before today, if this had never been there.
pub fn shaped_the_past(teams: [Team], id: Id, today: Date) -> Bool {
  fates(teams, id, chart_end: today).any(
    fate => fate.before is some(before)
      and before.worked.filter(date => date < today)
        != fate.after.worked.filter(date => date < today)
  )
}

pub fn Fate.is_delayed(self) -> Bool {
  before = @before else return false
  end = before.finish() else before.horizon
  @after.left_after(end) > before.left_after(end)
}

pub fn Fate.is_sooner(self) -> Bool {
  before = @before else return false
  end = @after.finish() else @after.horizon
  before.left_after(end) > @after.left_after(end)
}

// The names of what a diary's work is still waiting for on a date, in the chart's order.
pub fn unfinished(all: [Fate], diary: Diary, date: Date) -> List<Text> {
  all
    .filter(
      fate => diary.work.waits_for.has(fate.after.work.id) and not fate.after.is_done_before(date)
    )
    .map(fate => fate.after.work.name)
}

pub fn last_awaited(all: [Fate], diary: Diary) -> Text? {
  last = try diary.waited.last()
  (unfinished(all, diary, tomorrow(diary.horizon)) + unfinished(all, diary, last)).first()
}

pub fn Fate.is_broken(self) -> Bool { @before?.is_late() == false and @after.is_late() }

pub fn Fate.is_worsened(self) -> Bool { @before?.is_late() == true and @is_delayed() }

pub fn Fate.is_harmed(self) -> Bool { @is_broken() or @is_worsened() }

// Whether the program's finish is the one in a diary.
pub fn agrees(finish: Finish, diary: Diary) -> Bool {
  match finish {
    :on(last) => diary.finish() == workdays.date_of(last)
    :beyond(last, left) => workdays.date_of(last) == diary.horizon
      and left == diary.left_after(diary.horizon)
      and left > 0
  }
}
