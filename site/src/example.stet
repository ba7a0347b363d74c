// The roadmap that a first visit shows, in which a newcomer breaks two promises.
import ./roadmap { Crew, Effort, Id, Initiative, Roadmap, Team }
import ./staffing { Headcount, Resize, Staffing }
import ./workdays { Day, PlanDate, Quarter }

// Dates are given in working days from the quarter's first Monday, so the story suits any quarter.
type Timeline { monday: Day }

fn Timeline.date(self, offset: Int) -> PlanDate { workdays.date_of(@monday + offset) }

fn Timeline.resize(self, from: Int, size: Headcount) -> Resize {
  Resize { from: @date(from), size }
}

fn Timeline.work(
  self,
  id: Id,
  name: Str,
  effort: Effort,
  most_people: Crew,
  start: Int = 0,
  due: Int? = none,
) -> Initiative {
  Initiative {
    id,
    name,
    effort,
    most_people,
    start: @date(start),
    promised: due.map(it => @date(it)),
  }
}

pub fn in_quarter(quarter: Quarter) -> Roadmap {
  at = Timeline { monday: quarter.span().first.ceil_div(5) * 5 }
  platform = Team {
    id: 9,
    name: "Platform",
    staffing: Staffing { size: 5, resizes: [at.resize(35, 3), at.resize(40, 5)] },
    initiatives: [
      at.work(8, "Enterprise SSO", 45, 3, start: 15, due: 44),
      at.work(1, "Usage billing", 100, 4, due: 29),
      at.work(2, "Audit log", 50, 2, due: 44),
      at.work(3, "Public API", 78, 4, start: 20, due: 59),
      at.work(4, "Data export", 34, 2, start: 35),
    ],
  }

  mobile = Team {
    id: 10,
    name: "Mobile",
    staffing: Staffing { size: 3, resizes: [at.resize(25, 4)] },
    initiatives: [
      at.work(5, "Offline mode", 70, 2, due: 39),
      at.work(6, "Push alerts", 45, 3, start: 5, due: 44),
      at.work(7, "Tablet layout", 60, 3, start: 30),
    ],
  }

  Roadmap { quarter, teams: [platform, mobile], newcomer: 8 }
}
