// The bar along the top of the page.
import icons { Icon }
import ./editor
import ./file_menu { FileMenu }
import ./plan

pub view Toolbar() {
  <header class="toolbar">
    <span class="logo"><img src="/icon.svg" alt=""/><span>"Roadmap That Fits"</span></span>
    <div class="quarters">
      <button class="ghost icon" aria-label="Previous quarter" on.click={plan.turn_page(-1)}>
        <Icon name={icons.chevron_left}/>
      </button>
      <b>{plan.quarter.label()}</b>
      <button class="ghost icon" aria-label="Next quarter" on.click={plan.turn_page(1)}>
        <Icon name={icons.chevron_right}/>
      </button>
    </div>
    <button
      class="ghost icon"
      aria-label="Undo"
      data-tip="Undo"
      disabled={not plan.can_undo}
      on.click={plan.step_back()}
    >
      <Icon name={icons.undo_2}/>
    </button>
    <button
      class="ghost icon"
      aria-label="Redo"
      data-tip="Redo"
      disabled={not plan.can_redo}
      on.click={plan.step_forward()}
    >
      <Icon name={icons.redo_2}/>
    </button>
    <FileMenu/>
    <button class="primary" disabled={plan.saved.teams.is_empty()} on.click={editor.squeeze_in()}>
      <Icon name={icons.plus}/>"Squeeze one in"
    </button>
  </header>
}
