// The form that's open, if any. The chart shows what saving it would do.
import widgets/dialog
import ./drafts { TeamDraft, WorkDraft }
import ./plan
import ./roadmap { Change, Id }
import ./work_form { WorkFields }
import ./workdays

var work: WorkDraft? = none

// What the form held when it opened, to tell whether closing it would lose anything.
var untouched: WorkDraft? = none

var has_tried_to_save = false

live pending: Change? = change() catch _ { none }

// The roadmap as it would be if the form were saved.
pub live drafted = @pending.map(it => plan.saved.after(it)) else plan.saved

live problem: Text? = {
  _ = change()
  none
} catch problem {
  some(problem.message)
}

fn change() -> Change? {
  if @work is some(draft) { return draft.change(plan.saved) }
  none
}

fn show(draft: WorkDraft?) {
  (@work, @untouched, @has_tried_to_save) = (draft, draft, false)
}

pub fn edit_work(id: Id) { show(WorkDraft.existing(plan.saved, id)) }

pub fn add_work(team: Id) {
  rank = plan.saved.team(team)?.initiatives.size else return
  show(WorkDraft { team, rank, start: workdays.date_of(plan.chart.first) })
}

// Something that has to be squeezed in is usually wanted first, and now.
pub fn squeeze_in() {
  team = plan.saved.teams.first() else return
  today = workdays.on_or_after(plan.today)
  start = if plan.chart.has(today) { today } else { plan.chart.first }
  show(WorkDraft { team: team.id, rank: 0, start: workdays.date_of(start), is_newcomer: true })
}

fn finish(with_change: Change) {
  show(none)
  plan.apply(with_change)
}

fn save() {
  @has_tried_to_save = true
  if @pending is some(ready) { finish(ready) }
}

// Escape or a click outside may be a slip, so it asks before losing what was typed.
action dismiss() {
  skip if running

  if @work == @untouched
      or await dialog.confirm("Discard your changes?", accept: "Discard", decline: "Keep editing") {
    show(none)
  }
}

// `details` draws more about an initiative, under its fields.
pub view Editor(details: view(Id)) {
  if @work is some(draft) {
    title = if draft.id is none { "New initiative" } else { "Edit initiative" }
    <Form title={title} deletion={draft.id.map(id => Change.remove(id))}>
      <WorkFields draft={edit draft}/>
      if draft.id is some(id) { details(id) }
    </Form>
  }
}

view Form(title: Str, deletion: Change?, children: view()) {
  <dialog.Sheet side={:right} class="editor" aria-label={title} on.close={dismiss()}>
    <form on.submit={save()}>
      <h2>{title}</h2>
      children()
      if @has_tried_to_save and @problem is some(message) {
        <p class="alert danger" role="alert">{message}</p>
      }
      <footer>
        if deletion is some(delete) {
          <button type="button" class="ghost danger" on.click={finish(delete)}>"Delete"</button>
        }
        <button type="button" on.click={show(none)}>"Cancel"</button>
        <button class="primary">"Save"</button>
      </footer>
    </form>
  </dialog.Sheet>
}
