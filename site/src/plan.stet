// The page's state: the roadmap, which is saved in the browser, and all that follows from it.
import locale
import storage
import time
import extra/undo { History }
import ./bars { Lane }
import ./example
import ./gestures
import ./impact { Impact }
import ./report { Report }
import ./roadmap { Change, Roadmap }
import ./workdays { PlanDate, Quarter }

pub var today = local_today()
var history = History<Roadmap>.new(max_steps: 200)

live store = storage.slot(
  "roadmap",
  example.in_quarter(Quarter.around(@today)),
  from_text: Roadmap.parse,
  on.outside_change: @history.clear(),
)

pub live saved = @store.value
pub live is_unreadable = @store.is_unreadable
pub live can_undo = @history.can_undo()
pub live can_redo = @history.can_redo()

pub live quarter = @saved.quarter
pub live year = @quarter.year
pub live chart = @quarter.span()

// During a drag, this is the roadmap as it would be after the drop.
live shown = gestures.pending.map(change => @saved.after(change)) else @saved

live impacts = @shown.teams.map(team => Impact(team, @shown.newcomer, @chart))
pub live lanes = @impacts.map(impact => Lane(impact, @chart))
pub live bars_by_id = Map.of(@lanes.flat_map(lane => lane.bars), bar => (bar.id, bar))
pub live report = Report(@impacts, @quarter)

pub fn apply(change: Change) {
  before = @store.change(it => replace(edit it, it.after(change)))
  if before != @saved { @history.record(before) }
}

pub fn step_back() {
  var restored = copy @saved
  if @history.undo(edit restored) { @store.set(restored) }
}

pub fn step_forward() {
  var restored = copy @saved
  if @history.redo(edit restored) { @store.set(restored) }
}

// Looking at another quarter isn't a step to undo.
pub fn turn_page(quarters: Int) {
  next = @quarter.plus(quarters) else return
  @store.change(it => it.quarter = next)
}

// A device whose clock is far out gets the first date that a roadmap can have.
fn local_today() -> PlanDate {
  if locale.local_date(Clock.now()) is some(date) and PlanDate.of(date) is some(valid) {
    return valid
  }

  time.Date { year: 2000, month: 1, day: 1 }
}
