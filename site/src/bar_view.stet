// One initiative's row of the chart.
import ./bars { Bar, Stretch }
import ./editor
import ./gestures
import ./plan
import ./roadmap { Id, Milestone }
import ./shapes
import ./shown
import ./wording
import ./workdays { PlanDate }

// `thickest` is how many people fill the row's height.
pub view BarRow(bar: Bar, thickest: Int) {
  live work = bar.outcome.work

  <div
    class="chart-row work tone-{bar.tone}"
    class.newcomer={bar.is_newcomer}
    data-name={@work.name}
  >
    <button class="title plain" aria-label="Edit {@work.name}" on.click={editor.edit_work(bar.id)}>
      <b><span class="rank">"{bar.rank + 1}"</span><span class="name">{@work.name}</span></b>
      <small>"{wording.effort(@work.effort)} · up to {@work.most_people}"</small>
      if not bar.awaited.is_empty() {
        <small class="waits">"Waits for {wording.list(bars.names_of(bar.awaited))}"</small>
      }
    </button>
    <div class="track">
      <Overrun bar={bar}/>
      <Ribbon bar={bar} height={max(thickest, 4)}/>
      <Start bar={bar} thickest={thickest}/>
      <Promise bar={bar}/>
      if bar.left > 0 { <span class="runs-off"></span> }
    </div>
    <Result bar={bar}/>
  </div>
}

view Ribbon(bar: Bar, height: Int) {
  <svg
    viewBox="0 {-height} {plan.chart.size() * shapes.day_width} {height * 2}"
    preserveAspectRatio="none"
    aria-hidden="true"
  >
    <path class="before" d={shapes.ribbon(bar.people_before)}/>
    <path class="ribbon" d={shapes.ribbon(bar.people)}/>
  </svg>
}

view Overrun(bar: Bar) {
  days = bar.overrun(plan.chart) else return

  <span
    class="overrun"
    style.left="{shapes.left(plan.chart, days.first)}%"
    style.width="{shapes.width(plan.chart, days.size())}%"
  ></span>
}

view StretchLabel(stretch: Stretch, thickest: Int) {
  live has_room = stretch.span.size() > 1 and stretch.people * 5 >= max(thickest, 1)

  <span
    class="stretch"
    class.paused={stretch.people == 0 and not stretch.is_waiting()}
    class.waiting={stretch.is_waiting()}
    style.flex-grow={stretch.span.size()}
    data-tip={wording.stretch(stretch, plan.year)}
  >
    if @has_room { "{stretch.people}" }
  </span>
}

// A date that's moved by dragging or by the arrow keys.
view Slider(id: Id, milestone: Milestone, date: PlanDate, children: view(), ...div) {
  live day = workdays.on_or_after(date)

  <div
    ...
    role="slider"
    tabindex="0"
    aria-valuemin={min(plan.chart.first, @day)}
    aria-valuemax={max(plan.chart.last, @day)}
    aria-valuenow={@day}
    aria-valuetext={wording.date(date, plan.year)}
    on.pointerdown={gestures.grab(id, milestone, event)}
    on.keydown={gestures.nudge(id, milestone, event)}
    on.touchmove={if gestures.is_sliding { event.prevent_default() }}
  >
    children()
  </div>
}

// The whole bar is the handle for its start date.
view Start(bar: Bar, thickest: Int) {
  work = bar.outcome.work
  first = bar.stretches.first() else return

  <Slider
    id={bar.id}
    milestone={:start}
    date={work.start}
    class="start"
    aria-label="Start of {work.name}"
    style.left="{shapes.left(plan.chart, first.span.first)}%"
    style.width="{shapes.width(plan.chart, bar.stretches.sum(it => it.span.size()))}%"
  >
    for i, stretch in bar.stretches key i { <StretchLabel stretch={stretch} thickest={thickest}/> }
    <span class="date-tag">"Starts {wording.date(work.start, plan.year)}"</span>
  </Slider>
}

// A diamond at the end of the promised day.
view Promise(bar: Bar) {
  promised = bar.outcome.work.promised else return
  due = workdays.on_or_before(promised)

  if not plan.chart.has(due) { return }
  <Slider
    id={bar.id}
    milestone={:promise}
    date={promised}
    class="promise"
    class.missed={bar.outcome.standing().is_late()}
    aria-label="Promise for {bar.outcome.work.name}"
    style.left="{shapes.left(plan.chart, due + 1)}%"
  >
    <span class="date-tag">"Promised for {wording.date(promised, plan.year)}"</span>
  </Slider>
}

view Result(bar: Bar) {
  live finish = wording.finish(bar.outcome.after, plan.year)
  live standing = bar.outcome.standing()

  <div class="result">
    if bar.left > 0 {
      <b class="warning">"Unfinished"</b>
      <small>"{wording.effort(bar.left)} left"</small>
      <small>"Ends {@finish}"</small>
    } else {
      <b>{@finish}</b>
    }
    if @standing != :unpromised {
      <small class.danger={@standing.is_late()}>{wording.standing(@standing)}</small>
    }
  </div>
}

// The bar in words, for anyone who can't point at it.
pub view BarInWords(id: Id) {
  bar = shown.bars_by_id.get(id) else return

  if bar.stretches.is_empty() { return }
  <details>
    <summary>"Its people in {plan.quarter.label()}"</summary>
    <ul class="hint">
      for i, stretch in bar.stretches key i { <li>{wording.stretch(stretch, plan.year)}</li> }
    </ul>
  </details>
}
