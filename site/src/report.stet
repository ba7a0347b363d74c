// The answer to "can we squeeze it in?", for the page to show and for the manager to pass on.
import ./impact { Impact, Outcome }
import ./wording
import ./workdays { Quarter }

pub table Trouble | heading: Str {
  broken          | "Promises it breaks"
  worsened        | "Already late, now later"
  delayed         | "Also delayed"
  sooner          | "Ends sooner"
  late_anyway     | "Late in any case"
}

fn trouble_of(outcome: Outcome) -> Trouble? {
  // No broken promise gets a milder heading, and no late one goes unmentioned.
  claim (result == :broken) == outcome.is_broken()
  claim (result == :worsened) == outcome.is_worsened()
  claim (result == :delayed)
    == (outcome.after != outcome.before
      and not outcome.before.is_later_than(outcome.after)
      and not outcome.standing().is_late()
      and not outcome.was_late())
  claim (result == :sooner) == outcome.before.is_later_than(outcome.after)
  claim (result == :late_anyway)
    == (outcome.after == outcome.before and outcome.standing().is_late())
  claim if outcome.standing().is_late() { result is not none }

  if outcome.is_broken() { return :broken }
  if outcome.is_worsened() { return :worsened }
  if outcome.is_delayed() { return :delayed }
  if outcome.is_sooner() { return :sooner }
  if outcome.was_late() { :late_anyway } else { none }
}

// `others` has every team's initiatives, apart from the newcomer.
pub data Report { quarter: Quarter, newcomer: Outcome?, others: List<Outcome> }

pub fn Report.new(impacts: [Impact], quarter: Quarter) -> Report {
  claim if result.newcomer is some(found) {
    any impact in impacts { impact.newcomer() == found }
  } else {
    every impact in impacts { impact.newcomer_rank is none }
  }

  // No team's work is left out of the report, apart from the newcomer.
  claim every impact in impacts {
    every outcome in impact.outcomes() {
      result.others.has(outcome) == (outcome.work.id != result.newcomer?.work.id)
    }
  }

  // Nothing else gets in, such as a second, milder outcome for the same work.
  claim every outcome in result.others {
    any impact in impacts { impact.outcomes().has(outcome) }
  }

  Report { quarter, newcomer: impact.newcomer_in(impacts), others: impact.others_in(impacts) }
}

pub fn Report.under(self, trouble: Trouble) -> List<Outcome> {
  claim result.size == @others.count(outcome => trouble_of(outcome) == trouble)
  claim every outcome in @others { result.has(outcome) == (trouble_of(outcome) == trouble) }

  @others.filter(outcome => trouble_of(outcome) == trouble)
}

pub fn Report.has_bad_news(self) -> Bool {
  claim result
    == if @newcomer is some(own) {
      own.standing().is_late()
        or any outcome in @others { outcome.is_broken() or outcome.is_worsened() }
    } else {
      any outcome in @others { trouble_of(outcome) == :late_anyway }
    }

  // The headline never looks calm while the newcomer harms a promise.
  claim if @newcomer is not none and not result {
    every outcome in @others {
      not outcome.standing().is_late() or outcome.after == outcome.before or outcome.is_sooner()
    }
  }

  newcomer = @newcomer else return not @under(:late_anyway).is_empty()
  newcomer.standing().is_late() or @shows_harm()
}

// Whether the newcomer breaks a promise, or makes one later that was late already.
pub fn Report.shows_harm(self) -> Bool { @others.any(it => it.is_harmed()) }

// If there's a newcomer, this follows its name.
pub fn Report.verdict(self) -> Text {
  newcomer = @newcomer else return @overview()
  broken = @under(:broken).size
  worsened = @under(:worsened).size
  if broken > 0 { return "breaks {broken.with_noun("promise", "promises")}" }
  if worsened > 0 {
    return "makes {worsened.with_noun("late promise", "late promises")} later"
  }

  if newcomer.standing().is_late() { return "misses only its own promise" }
  if newcomer.after is :on(last) and last <= @quarter.span().last {
    return "fits, and breaks no promises"
  }

  "breaks nothing, but runs past Q{@quarter.number}"
}

fn Report.overview(self) -> Text {
  promised = @others.count(outcome => outcome.work.promised is not none)
  late = @under(:late_anyway).size
  if @others.is_empty() { return "Nothing is planned yet" }
  if promised == 0 { return "No dates are promised yet" }
  if late == 0 { return "Every promise holds" }
  "{late} of {promised.with_noun("promise", "promises")} will be missed"
}

pub fn Report.detail(self, outcome: Outcome) -> Text {
  year = @quarter.year
  promise = outcome.work.promised.map(date => "Promised for {wording.date(date, year)}. ") else ""
  difference = match (outcome.after, outcome.before) {
    _ if outcome.after == outcome.before => ""
    (:beyond(_, left), :beyond(_, left_before)) =>
      ", when it has {wording.effort(left)} left instead of {left_before.with_commas()}"
    else => " instead of {wording.finish(outcome.before, year)}"
  }

  wait = outcome.last_awaited.map(name => " Waits for {name}.") else ""
  "{promise}Ends {wording.finish(outcome.after, year)}{difference}.{wait}"
}

pub fn Report.as_text(self) -> Text {
  subject = @newcomer.map(it => "{it.work.name} ") else ""
  var lines: List<Text> = ["{@quarter.label()}: {subject}{@verdict()}."]
  if @newcomer is some(newcomer) { lines.push(@line(newcomer)) }
  for trouble in Trouble.all {
    outcomes = @under(trouble)
    if @newcomer is not none and not outcomes.is_empty() { lines.push("\n{trouble.heading}:") }
    for outcome in outcomes { lines.push(@line(outcome)) }
  }

  lines.join("\n")
}

fn Report.line(self, outcome: Outcome) -> Text {
  "- {outcome.work.name}: {wording.standing(outcome.standing())}. {@detail(outcome)}"
}
