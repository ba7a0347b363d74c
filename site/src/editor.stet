// The form that's open, if any. The chart shows what saving it would do.
import widgets/dialog
import widgets/toasts
import ./drafts { Draft, TeamDraft, WorkDraft }
import ./past
import ./plan
import ./roadmap { Change, Id, Initiative }
import ./team_form { TeamFields }
import ./work_form { WorkFields }
import ./workdays { PlanDate, Quarter }

// `untouched` is what the form held when it opened.
data OpenForm { draft: Draft, untouched: Draft }

var open_form: OpenForm? = none
var has_tried_to_save = false

// Whether closing the form would lose anything.
pub live is_touched = @open_form is some(form) and form.draft != form.untouched

live pending: Change? = @open_form?.draft.change(plan.saved) catch _ { none }

// The roadmap as it would be if the form were saved.
pub live drafted = @pending.map(it => plan.saved.after(it)) else plan.saved

live problem: Text? = {
  _ = @open_form?.draft.change(plan.saved)
  none
} catch problem {
  some(problem.message)
}

live deletion: Change? = @open_form?.draft.deletion()

// Another tab may delete the form's subject, or something that it waits for or lends to. A wait or
// a loan goes from `untouched` too, so that losing it doesn't count as a change to the form.
task follow_deletions {
  restart on plan.saved

  if edit @open_form is some(form) {
    form.draft.give_up_deleted_id(plan.saved)
    form.draft.drop_dead_links(plan.saved)
    form.untouched.drop_dead_links(plan.saved)
  }
}

fn show(draft: Draft) {
  @open_form = OpenForm { draft, untouched: draft }
  @has_tried_to_save = false
}

fn close() { @open_form = none }

pub fn add_team() { show(:team(TeamDraft {})) }

pub fn edit_team(id: Id) {
  team = plan.saved.team(id) else return
  show(:team(TeamDraft.existing(team)))
}

pub fn edit_work(id: Id) {
  work = WorkDraft.existing(plan.saved, id) else return
  show(:work(work))
}

pub fn add_work(team_id: Id) {
  rank = plan.saved.team(team_id)?.initiatives.size else return
  show(:work(WorkDraft { team: team_id, rank, start: workdays.date_of(plan.chart.first) }))
}

// Something that has to be squeezed in is usually wanted first, and now.
pub fn squeeze_in() {
  first_team = plan.saved.teams.first() else return
  start: PlanDate = workdays.date_of(max(workdays.on_or_after(plan.today), plan.chart.first))
  plan.turn_to(Quarter.around(start))
  show(:work(WorkDraft { team: first_team.id, rank: 0, start, is_newcomer: true }))
}

// What the form's subject is now called, if another tab has changed it since the form opened.
fn changed_elsewhere() -> Text? {
  // Once the draft has given up its id, whatever has that id now isn't its subject.
  if @open_form?.draft.id() is none { return none }
  @open_form?.untouched.name_if_changed(plan.saved)
}

// Asks, if going on would lose what another tab has done to the form's subject.
fn may_overrule_other_tab(accept: Str) -> Bool {
  name = changed_elsewhere() else return true
  await dialog.confirm(
    "Another tab has changed “{name}”",
    detail: "That was after you opened this form. If you go on, its changes will be lost.",
    accept: accept,
    decline: "Keep editing",
  )
}

// The form's initiative, if deleting it would change other work's people on a day that has passed.
fn work_that_shaped_the_past() -> Initiative? {
  :remove(id) = try @deletion else return none
  work = try plan.saved.initiative(id)
  if past.was_shaped_by(plan.saved, id, workdays.on_or_after(plan.today)) { work } else { none }
}

// Asks, if deleting the form's subject would reschedule days that have passed.
fn may_rewrite_the_past() -> Bool {
  doomed = work_that_shaped_the_past() else return true
  await dialog.confirm(
    "Delete “{doomed.name}”?",
    detail: "Other work would be rescheduled on days that have already passed, "
      + "so its dates may be wrong.",
    accept: "Delete",
    is_destructive: true,
  )
}

fn may_delete() -> Bool {
  was_changed = changed_elsewhere() is not none
  if not await may_overrule_other_tab("Delete anyway") { return false }
  if not await may_rewrite_the_past() { return false }

  // If another tab's change wasn't asked about above, one may have come during the last question.
  was_changed or await may_overrule_other_tab("Delete anyway")
}

action delete() {
  skip if running

  if await may_delete() and @deletion is some(removal) and plan.apply(removal) {
    what = if removal is :remove(_) { "the initiative" } else { "the team and its initiatives" }
    close()
    toasts.show("Deleted {what}. You can undo that.")
  }
}

action save() {
  skip if running

  @has_tried_to_save = true
  if @pending is none { return }
  if await may_overrule_other_tab("Save anyway") and @pending is some(ready) and plan.apply(ready) {
    close()
  }
}

// Escape or a click outside may be a slip, so it asks before losing what was typed.
action dismiss() {
  skip if running

  if not @is_touched
      or await dialog.confirm("Discard your changes?", accept: "Discard", decline: "Keep editing") {
    close()
  }
}

// `effects` draws what a complete form would do. It's given the id of what's being edited.
pub view Editor(effects: view(Id?)) {
  if @open_form is some(form) {
    <Form title={title_of(form.draft)}>
      match form.draft {
        :work(work) => <WorkFields draft={edit work}/>
        :team(team) => <TeamFields draft={edit team}/>
      }
      if @pending is not none { effects(form.draft.id()) }
    </Form>
  }
}

fn title_of(draft: Draft) -> Text {
  verb = if draft.id() is none { "New" } else { "Edit" }
  if draft is :work(_) { "{verb} initiative" } else { "{verb} team" }
}

view Form(title: Str, children: view()) {
  <dialog.Sheet side={:right} class="editor" aria-label={title} on.close={dismiss()}>
    <form on.submit={save()}>
      <h2>{title}</h2>
      children()
      if @has_tried_to_save and @problem is some(message) {
        <p class="alert danger" role="alert">{message}</p>
      }
      <footer>
        if @deletion is not none {
          <button type="button" class="ghost danger" on.click={delete()}>"Delete"</button>
        }
        <button type="button" on.click={close()}>"Cancel"</button>
        <button class="primary">"Save"</button>
      </footer>
    </form>
  </dialog.Sheet>
}
