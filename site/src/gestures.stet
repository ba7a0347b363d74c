// Dragging on the chart. A drag changes nothing until it's dropped, and meanwhile the page shows
// what it would do.
import page
import extra/sortable
import extra/sortable/dragging
import ./editor
import ./plan
import ./roadmap { Change, Id, Milestone, Place }

// `from_x` is where the pointer went down.
data Grip { id: Id, milestone: Milestone, from_x: F64, day_width: F64 }

var held: Grip? = none
var days_moved = 0

live drag = dragging.drag<Grip>(
  on.lift: lift(value),
  on.follow: follow(),
  on.drop: drop(),
  on.cancel: @held = none,
)

live ranked_ids = editor.drafted.teams.map(team => team.initiatives.map(work => work.id))

pub live ranking = sortable.board(
  @ranked_ids,
  id => id,
  id => editor.drafted.initiative(id)?.name else "",
  on.move: if change_for(value) is some(change) { plan.apply(change) },
)

pub live is_sliding = @held is not none

// The change that letting go would make.
pub live pending: Change? = if @held is some(grip) {
  :shift(grip.id, grip.milestone, @days_moved)
} else if @ranking.planned is some(move) {
  change_for(move)
} else {
  none
}

fn change_for(move: sortable.Move<Id>) -> Change? {
  team = try plan.saved.teams.get(move.to.list)
  :move(move.id, Place { team: team.id, rank: move.to.index })
}

pub fn grab(id: Id, milestone: Milestone, event: PointerEvent) {
  calendar = page.rect(".axis .track") else return
  day_width = calendar.width / F64(plan.chart.size())
  @drag.begin(Grip { id, milestone, from_x: event.client_x, day_width }, event.handle)
}

fn lift(grip: Grip) {
  @held = grip
  follow()
}

fn follow() {
  grip = @held else return
  @days_moved = ((@drag.pointer.x - grip.from_x) / grip.day_width).round().to_int() else 0
}

fn drop() {
  change = @pending else return
  @held = none
  plan.apply(change)
}

pub fn abandon() {
  @drag.stop()
  @held = none
}

// The arrows move a date by a day, or with Shift by a week.
pub fn nudge(id: Id, milestone: Milestone, event: KeyEvent) {
  if event.alt or event.ctrl or event.meta { return }
  direction = match event.key {
    "ArrowLeft" => -1
    "ArrowRight" => 1
    else => return
  }

  event.prevent_default()
  plan.apply(:shift(id, milestone, if event.shift { direction * 5 } else { direction }))
}
