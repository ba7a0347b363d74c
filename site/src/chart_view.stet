// The chart: a calendar along the top, and under it a lane for each team.
import icons { Icon }
import extra/sortable
import ./bar_view { BarRow }
import ./bars { Lane }
import ./editor
import ./gestures
import ./plan
import ./roadmap { Id }
import ./shapes
import ./shown
import ./wording
import ./workdays

pub view Chart() {
  if shown.lanes.is_empty() { <NoTeams/> } else { <Lanes/> }
}

view NoTeams() {
  <section class="chart empty">
    <Icon name={icons.users}/>
    <h2>"Begin with who's available"</h2>
    <p>"Add a team and its size, and then the initiatives that share its people."</p>
    <button on.click={editor.add_team()}>"Add your first team"</button>
  </section>
}

view Lanes() {
  <section class="chart" class.sliding={gestures.is_sliding} aria-label="Roadmap">
    <Axis/>
    <div class="lanes">
      <Gridlines/>
      for index, lane in shown.lanes { <TeamLane lane={lane} index={index}/> }
    </div>
    <footer>
      <button class="ghost small add" on.click={editor.add_team()}>
        <Icon name={icons.users}/>"Add a team"
      </button>
      <Legend/>
    </footer>
  </section>
}

view Legend() {
  <ul class="legend" aria-label="Key">
    <li><i class="people"></i>"People on it"</li>
    if shown.report.newcomer is not none { <li><i class="shadow"></i>"Without the newcomer"</li> }
    <li><i class="paused"></i>"Paused"</li>
    <li><i class="waiting"></i>"Waiting"</li>
    <li><i class="diamond"></i>"Promised"</li>
    <li><i class="runs-off"></i>"Unfinished"</li>
    <li><i class="today"></i>"Today"</li>
  </ul>
}

view Axis() {
  <div class="axis chart-row" aria-hidden="true">
    <div class="track">
      for day in shapes.month_starts(plan.chart) {
        <b style.left="{shapes.left(plan.chart, day)}%">{wording.month(workdays.date_of(day))}</b>
      }
      for day in shapes.mondays(plan.chart) {
        <span style.left="{shapes.left(plan.chart, day)}%">"{workdays.date_of(day).day}"</span>
      }
    </div>
  </div>
}

view Gridlines() {
  live today = workdays.on_or_after(plan.today)

  <div class="gridlines chart-row" aria-hidden="true">
    <div class="track">
      for day in shapes.mondays(plan.chart) { <i style.left="{shapes.left(plan.chart, day)}%"></i> }
      if plan.chart.has(@today) {
        <i class="today" style.left="{shapes.left(plan.chart, @today)}%"></i>
      }
    </div>
  </div>
}

view TeamLane(lane: Lane, index: Size) {
  <section class="lane" aria-label={lane.name}>
    <div class="chart-row team">
      <div class="title">
        <h2>{lane.name}</h2>
        <button
          class="link"
          aria-label="Edit team {lane.name}"
          on.click={editor.edit_team(lane.id)}
        >
          <small>{wording.team_size(lane)}</small><Icon name={icons.pencil}/>
        </button>
      </div>
      <Load lane={lane}/>
      <div class="result">
        <b>"{lane.booked().with_commas()} of {lane.sizes.sum().with_commas()}"</b>
        <small>"person-days used"</small>
      </div>
      <Loans team={lane.id}/>
    </div>
    <sortable.Column
      board={gestures.ranking}
      index={index}
      label="Priorities of {lane.name}"
      by_handle_only
      class="ranking"
    >
      view row(id) {
        if shown.bars_by_id.get(id) is some(bar) { <BarRow bar={bar} thickest={lane.thickest()}/> }
      }
    </sortable.Column>
    <button
      class="ghost small add"
      aria-label="Add an initiative to {lane.name}"
      on.click={editor.add_work(lane.id)}
    >
      <Icon name={icons.plus}/>"Add an initiative"
    </button>
  </section>
}

view Loans(team: Id) {
  live listings = shown.loans.filter(it => it.from == team or it.loan.to == team)

  if @listings.is_empty() { return }
  <ul class="loans">
    for i, listing in @listings key i {
      <li>
        <span>{wording.loan(listing, team, plan.year)}</span>
        if listing.short_days > 0 {
          " " <span class="warning">{wording.shortfall(listing)}</span>
        }
      </li>
    }
  </ul>
}

// The team's size, filled with the work that its people are on.
view Load(lane: Lane) {
  live layers = shapes.stack(lane.bars.map(bar => bar.people))
  live height = max(lane.peak(), 5)

  <div class="track load">
    <svg
      viewBox="0 {-@height} {plan.chart.size() * shapes.day_width} {@height}"
      preserveAspectRatio="none"
      aria-hidden="true"
    >
      <path class="capacity" d={shapes.skyline(lane.sizes)}/>
      for rank, bar in lane.bars {
        <path class="layer tone-{bar.tone}" class.newcomer={bar.is_newcomer} d={@layers.get(rank)}/>
      }
    </svg>
    <div class="days">
      for offset in 0..lane.sizes.size {
        <span data-tip={wording.load(lane, plan.chart, offset, plan.year)}></span>
      }
    </div>
  </div>
}

// A team's load in words, for anyone who can't point at it.
pub view LoadInWords(id: Id) {
  lane = shown.lanes.first_where(it => it.id == id) else return

  <details>
    <summary>"Its people in {plan.quarter.label()}"</summary>
    <ul class="hint">
      for offset in 0..lane.sizes.size {
        <li>{wording.load(lane, plan.chart, offset, plan.year)}</li>
      }
    </ul>
  </details>
}
