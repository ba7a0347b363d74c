// The form that's open, if any. The chart shows what saving it would do.
import widgets/dialog
import widgets/toasts
import ./drafts { TeamDraft, WorkDraft }
import ./impact
import ./plan
import ./roadmap { Change, Id }
import ./team_form { TeamFields }
import ./work_form { WorkFields }
import ./workdays { PlanDate, Quarter }

var work: WorkDraft? = none
var team: TeamDraft? = none

// What the form held when it opened, to tell whether closing it would lose anything.
var untouched: (WorkDraft?, TeamDraft?) = (none, none)
pub live is_touched = (@work, @team) != @untouched

var has_tried_to_save = false

live pending: Change? = change() catch _ { none }

// The roadmap as it would be if the form were saved.
pub live drafted = @pending.map(it => plan.saved.after(it)) else plan.saved

live problem: Text? = {
  _ = change()
  none
} catch problem {
  some(problem.message)
}

live deletion: Change? = if @work?.id is some(id) {
  :remove(id)
} else if @team?.id is some(id) {
  :remove_team(id)
} else {
  none
}

// If another tab deletes what's being edited, its id may go to the next thing that's added. So the
// form gives the id up, and saving it then adds something new. It gives up a wait for deleted work
// too, and a loan to a deleted team, neither of which counts as a change to the form.
task give_up_deleted_id {
  restart on plan.saved

  if edit @work is some(draft) and draft.id is some(id) and plan.saved.place_of(id) is none {
    draft.id = none
  }

  if edit @work is some(draft) { draft.waits_for = draft.waits_left(plan.saved) }
  if edit @untouched.0 is some(draft) { draft.waits_for = draft.waits_left(plan.saved) }

  if edit @team is some(draft) and draft.id is some(id) and plan.saved.team(id) is none {
    draft.id = none
  }

  if edit @team is some(draft) { draft.loans = draft.loans_left(plan.saved) }
  if edit @untouched.1 is some(draft) { draft.loans = draft.loans_left(plan.saved) }
}

fn change() -> Change? {
  if @work is some(draft) { return draft.change(plan.saved) }
  if @team is some(draft) { return draft.change(plan.saved) }
  none
}

fn show(work_draft: WorkDraft? = none, team_draft: TeamDraft? = none) {
  (@work, @team) = (work_draft, team_draft)
  @untouched = (@work, @team)
  @has_tried_to_save = false
}

fn close() { show() }

pub fn add_team() { show(team_draft: TeamDraft {}) }

pub fn edit_team(id: Id) {
  show(team_draft: plan.saved.team(id).map(it => TeamDraft.existing(it)))
}

pub fn edit_work(id: Id) { show(work_draft: WorkDraft.existing(plan.saved, id)) }

pub fn add_work(team_id: Id) {
  rank = plan.saved.team(team_id)?.initiatives.size else return
  show(work_draft: WorkDraft { team: team_id, rank, start: workdays.date_of(plan.chart.first) })
}

// Something that has to be squeezed in is usually wanted first, and now.
pub fn squeeze_in() {
  first_team = plan.saved.teams.first() else return
  start: PlanDate = workdays.date_of(max(workdays.on_or_after(plan.today), plan.chart.first))
  plan.turn_to(Quarter.around(start))
  show(work_draft: WorkDraft { team: first_team.id, rank: 0, start, is_newcomer: true })
}

// What the form's subject is now called, if another tab has changed it since the form opened.
fn changed_elsewhere() -> Text? {
  if @work?.id is some(id) {
    now = try WorkDraft.existing(plan.saved, id)
    if now != @untouched.0 { return now.name }
  }

  if @team?.id is some(id) {
    now = TeamDraft.existing(try plan.saved.team(id))
    if not now.is_like(try @untouched.1) { return now.name }
  }

  none
}

fn may_go_on(accept: Str) -> Bool {
  name = changed_elsewhere() else return true
  await dialog.confirm(
    "Another tab has changed “{name}”",
    detail: "That was after you opened this form. If you go on, its changes will be lost.",
    accept: accept,
    decline: "Keep editing",
  )
}

// The page doesn't record progress, so the people that deleted work has had go to other work.
fn may_delete() -> Bool {
  was_changed = changed_elsewhere() is not none
  if not await may_go_on("Delete anyway") { return false }
  doomed = plan.saved.initiative(@work?.id else return true) else return true
  if not impact.shaped_the_past(plan.saved, doomed.id, workdays.on_or_after(plan.today)) {
    return true
  }

  is_sure = await dialog.confirm(
    "Delete “{doomed.name}”?",
    detail: "Other work would be rescheduled on days that have already passed, "
      + "so its dates may be wrong.",
    accept: "Delete",
    is_destructive: true,
  )

  // Another tab may have changed it while that question was open.
  is_sure and (was_changed or await may_go_on("Delete anyway"))
}

action delete() {
  skip if running

  if await may_delete() and @deletion is some(removal) and plan.apply(removal) {
    what = if @team is none { "the initiative" } else { "the team and its initiatives" }
    close()
    toasts.show("Deleted {what}. You can undo that.")
  }
}

action save() {
  skip if running

  @has_tried_to_save = true
  if @pending is none { return }
  if await may_go_on("Save anyway") and @pending is some(ready) and plan.apply(ready) { close() }
}

// Escape or a click outside may be a slip, so it asks before losing what was typed.
action dismiss() {
  skip if running

  if not @is_touched
      or await dialog.confirm("Discard your changes?", accept: "Discard", decline: "Keep editing") {
    close()
  }
}

// `effects` draws what a complete form would do. It's given the id of what's being edited.
pub view Editor(effects: view(Id?)) {
  if @work is some(draft) {
    title = if draft.id is none { "New initiative" } else { "Edit initiative" }
    <Form title={title}>
      <WorkFields draft={edit draft}/>
      if @pending is not none { effects(draft.id) }
    </Form>
  }
  if @team is some(draft) {
    title = if draft.id is none { "New team" } else { "Edit team" }
    <Form title={title}>
      <TeamFields draft={edit draft}/>
      if @pending is not none { effects(draft.id) }
    </Form>
  }
}

view Form(title: Str, children: view()) {
  <dialog.Sheet side={:right} class="editor" aria-label={title} on.close={dismiss()}>
    <form on.submit={save()}>
      <h2>{title}</h2>
      children()
      if @has_tried_to_save and @problem is some(message) {
        <p class="alert danger" role="alert">{message}</p>
      }
      <footer>
        if @deletion is not none {
          <button type="button" class="ghost danger" on.click={delete()}>"Delete"</button>
        }
        <button type="button" on.click={close()}>"Cancel"</button>
        <button class="primary">"Save"</button>
      </footer>
    </form>
  </dialog.Sheet>
}
