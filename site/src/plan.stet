// The page's state: the roadmap, which is saved in the browser, and all that follows from it.
import locale
import storage
import time
import ./bars { Lane }
import ./example
import ./impact { Impact }
import ./report { Report }
import ./roadmap { Roadmap }
import ./workdays { PlanDate, Quarter }

pub var today = local_today()

live store =
  storage.slot("roadmap", example.in_quarter(Quarter.around(@today)), from_text: Roadmap.parse)

pub live saved = @store.value
pub live quarter = @saved.quarter
pub live year = @quarter.year
pub live chart = @quarter.span()
pub live impacts = @saved.teams.map(team => Impact(team, @saved.newcomer, @chart))
pub live lanes = @impacts.map(impact => Lane(impact, @chart))
pub live report = Report(@impacts, @quarter)

// A device whose clock is far out gets the first date that a roadmap can have.
fn local_today() -> PlanDate {
  if locale.local_date(Clock.now()) is some(date) and PlanDate.of(date) is some(valid) {
    return valid
  }

  time.Date { year: 2000, month: 1, day: 1 }
}
