// A quick way to tell when everything finishes, for the search for remedies, which tries hundreds
// of roadmaps. Where a forecast goes day by day, this leaps to the next day on which something
// changes. It's only tested, so it may rule a remedy out, but the page shows nothing that it works
// out.
import ./horizon
import ./lending
import ./roadmap { Crew, Id, Roadmap, Team }
import ./staffing { Headcount }
import ./workdays { Day, Span }

type Remainder = Int where 0 <= it <= 99_999

// An initiative, as of the day on which its team was last shared out. `blockers` counts the
// unfinished work that it waits for.
data Job {
  team: Size,
  start: Day,
  due: Day?,
  most_people: Crew,
  left: Remainder,
  blockers: Size,
  people: Headcount = 0,
  last_worked: Day = 0,
}

// A team's jobs are those in `first..end`. They keep the people that they got on the day `since`,
// until the team is shared out again on the day `until`.
data Roster { first: Size, end: Size, since: Day, until: Day }

// A team has this many people working for it, until its next level.
data Level { from: Day, size: Size }

// The jobs are in the chart's order, and so are the teams' rosters.
data Run { jobs: List<Job> = [], rosters: List<Roster> = [] }

// Whether the newcomer makes any promise late, or later.
pub fn does_harm(plan: Roadmap) -> Bool {
  (before, after) = finished_jobs(plan)
  for row, job in after {
    is_late = job.due is some(due) and (job.left > 0 or job.last_worked > due)
    if is_late and before[row].due is not none and job.lateness() > before[row].lateness() {
      return true
    }
  }

  false
}

// Orders finished jobs by their day, and after them the rest by the effort that's left.
fn Job.lateness(self) -> (Int, Int) {
  (@left, if @left == 0 { @last_worked } else { 0 })
}

// The jobs at the forecast's end, without the newcomer and with it.
fn finished_jobs(plan: Roadmap) -> (List<Job>, List<Job>) {
  all = plan.initiatives()
  span = horizon.span_for(all, plan.quarter.span())
  var rows = Map<Id, Size>()
  for row, work in all { rows[work.id] = row }
  var waiters = all.map(_ => List<Size>())
  for row, work in all {
    for id in work.waits_for { waiters[rows[id]].push(row) }
  }

  var after = Run(plan, span.first)
  var before = copy after
  if plan.newcomer is some(id) and rows.get(id) is some(row) {
    (before.jobs[row].left, before.jobs[row].due) = (0, none)
    before.release(waiters[row], span.first)
  }

  levels = levels_in(plan.teams, span)
  before.run_through(span.last, levels, waiters)
  after.run_through(span.last, levels, waiters)
  (take before.jobs, take after.jobs)
}

// Each team's levels, in order from the span's first day.
fn levels_in(teams: [Team], span: Span) -> List<List<Level>> {
  var turns = Set<Day>()
  turns.add(span.first)
  for team in teams {
    for resize in team.staffing.resizes { turns.add(workdays.on_or_after(resize.from)) }
    for loan in team.loans {
      turns.add(workdays.on_or_after(loan.first))
      turns.add(workdays.on_or_before(loan.last) + 1)
    }
  }

  var levels = teams.map(_ => List<Level>())
  for from in turns.keys().filter(day => span.has(day)).sorted() {
    for team, size in lending.sizes_on(teams, from) {
      if levels[team].last()?.size != size { levels[team].push(Level { from, size }) }
    }
  }

  levels
}

fn Run.new(plan: Roadmap, today: Day) -> Run {
  var run = Run {}
  for index, team in plan.teams {
    first = run.jobs.size
    for work in team.initiatives {
      run.jobs.push(Job {
        team: index,
        start: workdays.on_or_after(work.start),
        due: work.promised.map(date => workdays.on_or_before(date)),
        most_people: work.most_people,
        left: work.effort,
        blockers: work.waits_for.size,
      })
    }

    run.rosters.push(Roster { first, end: run.jobs.size, since: today, until: today })
  }

  run
}

// `waiters` has the jobs that wait for each job.
fn Run.run_through(edit self, last: Day, levels: [List<Level>], waiters: [List<Size>]) {
  while @rosters.find_min_by(roster => roster.until) is some(team)
      and @rosters[team].until <= last {
    today = @rosters[team].until
    @work_until(team, today, waiters)
    @share_out(team, today, last, levels[team])
  }

  for team in 0..@rosters.size { @work_until(team, last + 1, waiters) }
}

fn Run.work_until(edit self, team: Size, today: Day, waiters: [List<Size>]) {
  days = today - @rosters[team].since
  for row in @rosters[team].first..@rosters[team].end {
    edit job = @jobs[row]
    if job.people == 0 { continue }
    job.left -= job.people * days
    job.last_worked = today - 1
    if job.left == 0 { @release(waiters[row], today) }
  }
}

// A job that's freed has its team shared out again, even if that has been done already today.
fn Run.release(edit self, waiters: [Size], today: Day) {
  for row in waiters {
    edit job = @jobs[row]
    job.blockers -= 1
    if job.blockers == 0 { @rosters[job.team].until = today }
  }
}

fn Run.share_out(edit self, team: Size, today: Day, last: Day, levels: [Level]) {
  next = levels.partition_point(level => level.from <= today)
  var until: Day = levels.get(next)?.from else (last + 1)
  var free = levels[next - 1].size
  edit roster = @rosters[team]
  for row in roster.first..roster.end {
    edit job = @jobs[row]
    is_ready = job.start <= today and job.blockers == 0
    job.people = if is_ready { min(free, min(job.most_people, job.left)) } else { 0 }
    free -= job.people
    if job.start > today { until = min(until, job.start) }
    if job.people > 0 { until = min(until, today + job.left / job.people) }
  }

  (roster.since, roster.until) = (today, until)
}
