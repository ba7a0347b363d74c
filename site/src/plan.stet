// The roadmap that's saved in the browser, and its history.
import locale
import storage
import time
import extra/undo { History }
import widgets/toasts
import ./example
import ./roadmap { Change, Roadmap }
import ./workdays { PlanDate, Quarter }

pub var today = local_today()
var quarter_at_load = Quarter.around(local_today())

// The oldest step may hold the only copy of a roadmap that was replaced, so none is forgotten.
var history = History<Roadmap>.new(max_steps: Size.largest())

live store = storage.slot(
  "roadmap",
  example.in_quarter(@quarter_at_load),
  from_text: Roadmap.parse,
  on.outside_change: @history.clear(),
)

// The quarter that this tab has turned to. It's kept apart, since looking isn't a change.
live turned_to = storage.slot<Quarter?>("quarter", none, area: :session, shows_notice: false)

pub live saved = Roadmap { ..@store.value, quarter: @turned_to.value else @store.value.quarter }
pub live is_first_visit = @store.found is none
pub live has_own_work = not @is_first_visit and not @saved.teams.is_empty()
pub live is_unreadable = @store.is_unreadable
pub live is_unsaved = @store.has_failed
pub live can_undo = @history.can_undo()
pub live can_redo = @history.can_redo()

pub live quarter = @saved.quarter
pub live year = @quarter.year
pub live chart = @quarter.span()

// This looks at the clock often, since one long sleep wouldn't count a laptop's time asleep.
task follow_the_date {
  loop {
    await sleep(1m)
    @today = local_today()
  }
}

// Returns false if the change was refused.
pub fn apply(change: Change) -> ignorable Bool {
  before = copy @saved
  after = before.after(change)
  if after == before { return true }
  if not save(after) { return false }
  @history.record(before)
  true
}

pub fn step_back() {
  var restored = copy @saved
  if @history.undo(edit restored) { save(restored) }
}

pub fn step_forward() {
  var restored = copy @saved
  if @history.redo(edit restored) { save(restored) }
}

// A tab that was frozen may have missed a save, and then `next` was made from an old roadmap. So it
// catches up instead, and returns false.
fn save(next: Roadmap) -> ignorable Bool {
  seen = copy @store.value
  is_saved = @store.change(newest => {
    if newest != seen { return false }
    newest = next
    true
  })

  if is_saved {
    @turned_to.set(next.quarter)
  } else {
    toasts.show("Another tab has changed the roadmap. Check it, and try that again.", kind: :error)
  }

  is_saved
}

pub fn turn_page(quarters: Int) {
  if @quarter.plus(quarters) is some(next) { turn_to(next) }
}

// A tab that has never turned goes on following the quarter of the last change.
pub fn turn_to(next: Quarter) {
  if next != @quarter { @turned_to.set(next) }
}

// A device whose clock is far out gets the first date that a roadmap can have.
fn local_today() -> PlanDate {
  if locale.local_date(Clock.now()) is some(date) and PlanDate.of(date) is some(valid) {
    return valid
  }

  time.Date { year: 2000, month: 1, day: 1 }
}
