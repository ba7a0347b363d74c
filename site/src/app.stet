// A quarterly roadmap whose bars get their length from effort and shared team capacity.
import router
import widgets/dialog { ConfirmDialog }
import widgets/shortcuts { Command }
import widgets/toasts { ToastList }
import widgets/tooltips { Tooltips }
import ./bar_view { BarInWords }
import ./chart_view { Chart, LoadInWords }
import ./editor { Editor }
import ./file_menu
import ./gestures
import ./plan
import ./report_view { Headline, ReportPanel, Verdict }
import ./toolbar { Toolbar }
import ./roadmap { Id }

type Shortcut = undo | redo | abandon

const commands: List<Command<Shortcut>> = [
  Command { id: :undo, label: "Undo", keys: "mod+z" },
  Command { id: :redo, label: "Redo", keys: "mod+shift+z" },
  Command { id: :abandon, label: "Abandon a drag", keys: "escape" },
]

task warn_before_leaving {
  run while editor.is_touched or plan.is_unsaved

  await router.ask_before_leaving("Leave without saving?")
}

view Page() {
  var listener = shortcuts.Listener()

  fn press(event: KeyEvent) {
    shortcut = @listener.press(event, commands) else return
    match shortcut {
      :undo => plan.step_back()
      :redo => plan.step_forward()
      :abandon => gestures.abandon()
    }
  }

  <div class="app" on.keydown={press(event)}>
    <Toolbar/>
    if plan.is_unreadable {
      <p class="alert warning" role="alert">
        "The roadmap saved in this browser couldn't be read, so this is the example."
      </p>
    }
    <main>
      <hgroup>
        <Headline/>if not plan.saved.teams.is_empty() { <Hint/> }
      </hgroup>
      <Chart/>
      if not plan.saved.teams.is_empty() { <ReportPanel/> }
    </main>
    <Editor effects={Effects}/>
    <ConfirmDialog/>
    <Tooltips/>
    <ToastList/>
  </div>
}

view Effects(id: Id?) {
  <p class="verdict" role="status"><Verdict/></p>

  // No team has an initiative's id, so only one of these draws anything.
  if id is some(edited) { <BarInWords id={edited}/><LoadInWords id={edited}/> }
}

view Hint() {
  <p>
    "Drag a bar to move its start, drag a row's handle to rank it, or click its name to edit it."
    if plan.is_first_visit {
      " This is an example. "
      <button class="link" on.click={file_menu.start_blank()}>"Start your own"</button>
    }
  </p>
}
