// One initiative's row of the chart.
import ./bars { Bar, Stretch }
import ./plan
import ./shapes
import ./wording
import ./workdays { Span }

// `thickest` is how many people fill the row's height.
pub view BarRow(bar: Bar, thickest: Int) {
  live work = bar.outcome.work

  <div
    class="chart-row work tone-{bar.id % 7}"
    class.newcomer={bar.is_newcomer}
    data-name={@work.name}
  >
    <div class="title">
      <b><span class="rank">"{bar.rank + 1}"</span><span class="name">{@work.name}</span></b>
      <small>"{wording.effort(@work.effort)} · up to {@work.most_people}"</small>
    </div>
    <div class="track">
      if bar.overrun(plan.chart) is some(days) { <Across days={days} class="overrun"/> }
      <Ribbon bar={bar} height={max(thickest, 4)}/>
      for i, stretch in bar.stretches key i {
        <StretchLabel stretch={stretch} thickest={thickest}/>
      }
      <Promise bar={bar}/>
      if bar.left > 0 { <span class="runs-off"></span> }
    </div>
    <Result bar={bar}/>
  </div>
}

view Ribbon(bar: Bar, height: Int) {
  <svg
    viewBox="0 {-height} {plan.chart.size() * shapes.day_width} {height * 2}"
    preserveAspectRatio="none"
    aria-hidden="true"
  >
    <path class="before" d={shapes.ribbon(bar.people_before)}/>
    <path class="ribbon" d={shapes.ribbon(bar.people)}/>
  </svg>
}

// Lies over some of the chart's days.
view Across(days: Span, children: view(), ...span) {
  <span
    ...
    style.left="{shapes.left(plan.chart, days.first)}%"
    style.width="{shapes.width(plan.chart, days.size())}%"
  >
    children()
  </span>
}

view StretchLabel(stretch: Stretch, thickest: Int) {
  live has_room = stretch.span.size() > 1 and stretch.people * 5 >= max(thickest, 1)

  <Across
    days={stretch.span}
    class="stretch"
    class.paused={stretch.people == 0}
    data-tip={wording.stretch(stretch, plan.year)}
  >
    if @has_room { "{stretch.people}" }
  </Across>
}

// A diamond at the end of the promised day, and a line from there to a late finish.
view Promise(bar: Bar) {
  promised = bar.outcome.work.promised else return
  due = workdays.on_or_before(promised)

  if plan.chart.has(due) {
    <span
      class="promise"
      class.missed={bar.outcome.standing().is_late()}
      style.left="{shapes.left(plan.chart, due + 1)}%"
      data-tip="Promised for {wording.date(promised, plan.year)}"
    ></span>
  }
}

view Result(bar: Bar) {
  live finish = wording.finish(bar.outcome.after, plan.year)
  live standing = bar.outcome.standing()

  <div class="result">
    if bar.left > 0 {
      <b class="warning">"Unfinished"</b>
      <small>"{wording.effort(bar.left)} left"</small>
      <small>"Ends {@finish}"</small>
    } else {
      <b>{@finish}</b>
    }
    if @standing != :unpromised {
      <small class.danger={@standing.is_late()}>{wording.standing(@standing)}</small>
    }
  </div>
}
