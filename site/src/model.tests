// The rules in README.md, followed slowly: on a calendar, one person at a time. It works out its
// answers with none of the program's functions, so that a slip there isn't repeated here.
import time { Date }
import ./forecast { Finish, Standing }
import ./roadmap { Id, Initiative, Team }
import ./workdays

fn tomorrow(date: Date) -> Date { date.plus_days(1) else panic("not a date") }

fn is_weekday(date: Date) -> Bool { time.days_between(date.monday(), date) < 5 }

pub fn first_weekday(from: Date) -> Date {
  if is_weekday(from) { from } else { first_weekday(tomorrow(from)) }
}

pub fn weekdays(first: Date, last: Date) -> List<Date> { first.through(last).filter(is_weekday) }

pub fn size_on(team: Team, date: Date) -> Int {
  begun = team.staffing.resizes.filter(resize => resize.from <= date)
  begun.sorted_by(resize => resize.from).last()?.size else team.staffing.size
}

// The last date that's scheduled.
fn horizon(teams: [Team], chart_end: Date) -> Date {
  var last = chart_end
  for work in teams.flat_map(team => team.initiatives) {
    start = first_weekday(work.start)
    if start > last { last = start }
    if work.promised is some(promised) and promised > last { last = promised }
  }

  for _ in 0..260 { last = first_weekday(tomorrow(last)) }
  last
}

// What an initiative got. `worked` has a date for each of its person-days, in order.
pub data Diary { work: Initiative, horizon: Date, worked: List<Date> = [] }

pub fn Diary.people_on(self, date: Date) -> Int { @worked.count(it => it == date) }

pub fn Diary.left_after(self, date: Date) -> Int { @work.effort - @worked.count(it => it <= date) }

pub fn Diary.finish(self) -> Date? { @worked.get(@work.effort - 1) }

pub fn Diary.is_late(self) -> Bool { @work.promised is some(date) and @left_after(date) > 0 }

pub fn Diary.standing(self) -> Standing {
  promised = @work.promised else return :unpromised
  finish = @finish() else return :late_by_over(weekdays(tomorrow(promised), @horizon).size)
  if finish <= promised { return :kept(weekdays(tomorrow(finish), promised).size) }
  :late(weekdays(tomorrow(promised), finish).size)
}

fn Diary.can_use_another(self, date: Date) -> Bool {
  @work.start <= date and @worked.size < @work.effort and @people_on(date) < @work.most_people
}

fn diaries(team: Team, last: Date) -> List<Diary> {
  var ranked = team.initiatives.map(work => Diary { work, horizon: last })
  first = team.initiatives.map(work => work.start).min() else return []
  for date in weekdays(first, last) {
    for _ in 0..size_on(team, date) {
      rank = ranked.find_where(diary => diary.can_use_another(date)) else break
      ranked[rank].worked.push(date)
    }
  }

  ranked
}

// An initiative without the newcomer, and with it. The newcomer itself has no `before`.
pub data Fate { before: Diary?, after: Diary }

// Every team's initiatives, in the chart's order.
pub fn fates(teams: [Team], newcomer: Id?, chart_end: Date) -> List<Fate> {
  last = horizon(teams, chart_end)
  others = teams.map(team => Team {
    ..team,
    initiatives: team.initiatives.filter(work => work.id != newcomer),
  })

  without = others.flat_map(team => diaries(team, last))
  teams.flat_map(team => diaries(team, last)).map(after => Fate {
    before: without.first_where(diary => diary.work.id == after.work.id),
    after,
  })
}

pub fn Fate.is_delayed(self) -> Bool {
  before = @before else return false
  end = before.finish() else before.horizon
  @after.left_after(end) > before.left_after(end)
}

pub fn Fate.is_broken(self) -> Bool { @before?.is_late() == false and @after.is_late() }

pub fn Fate.is_worsened(self) -> Bool { @before?.is_late() == true and @is_delayed() }

// Whether the program's finish is the one in a diary.
pub fn agrees(finish: Finish, diary: Diary) -> Bool {
  match finish {
    :on(last) => diary.finish() == workdays.date_of(last)
    :beyond(last, left) => workdays.date_of(last) == diary.horizon
      and left == diary.left_after(diary.horizon)
      and left > 0
  }
}
