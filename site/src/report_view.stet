// The headline over the chart, and the panel beside it that says what the newcomer costs.
import icons { Icon }
import widgets/toasts
import ./impact { Outcome }
import ./plan
import ./remedies_view { Remedies }
import ./report { Trouble }
import ./shown
import ./wording

pub view Headline() {
  <h1 class="headline" aria-live="polite" aria-atomic="true"><Verdict/></h1>
}

pub view Verdict() {
  if shown.report.newcomer is some(newcomer) {
    <span class="subject">{newcomer.work.name}</span> " "
  }
  <span class.danger={shown.report.has_bad_news()}>{shown.report.verdict()}</span>
}

pub view ReportPanel() {
  <aside class="report" aria-label="Report" tabindex="-1">
    if shown.report.newcomer is some(newcomer) {
      <Newcomer outcome={newcomer}/>
    } else {
      <Invitation/>
    }
    <Troubles trouble={:broken}/>
    <Troubles trouble={:worsened}/>
    <Remedies/>
    <Troubles trouble={:delayed}/>
    <Troubles trouble={:sooner}/>
    <Troubles trouble={:late_anyway}/>
    <button class="ghost small" on.click={copy_report()}>
      <Icon name={icons.clipboard}/>"Copy this report"
    </button>
  </aside>
}

view Newcomer(outcome: Outcome) {
  <section class="on-trial">
    <h2>"The newcomer"</h2>
    <ul><Line outcome={outcome}/></ul>
    <div class="row">
      <button class="small" on.click={plan.apply(:keep_newcomer)}>"Keep it"</button>
      <button class="small" on.click={plan.apply(:remove(outcome.work.id))}>"Drop it"</button>
    </div>
  </section>
}

view Invitation() {
  <section>
    <h2>"Asked for one more thing?"</h2>
    <p>
      "Choose "
      <b>"Squeeze one in"</b>
      " to see which promised dates it would break, and by how much."
    </p>
  </section>
}

view Troubles(trouble: Trouble) {
  live outcomes = shown.report.under(trouble)

  if @outcomes.is_empty() { return }
  <section data-trouble={trouble}>
    <h2>
      if shown.report.newcomer is none { "Missed promises" } else { {trouble.heading} }
    </h2>
    <ul>
      for outcome in @outcomes key outcome.work.id { <Line outcome={outcome}/> }
    </ul>
  </section>
}

view Line(outcome: Outcome) {
  live standing = outcome.standing()

  <li>
    <b>{outcome.work.name}</b>
    if @standing != :unpromised {
      <span class="badge" class.danger={@standing.is_late()}>{wording.standing(@standing)}</span>
    }
    <small>{shown.report.detail(outcome)}</small>
  </li>
}

action copy_report() {
  skip if running

  if await Clipboard.write(shown.report.as_text()) {
    toasts.show("Copied the report.", kind: :success)
  } else {
    toasts.show("This browser wouldn't copy it.", kind: :error)
  }
}
