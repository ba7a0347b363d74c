// The page's figures, put into words. A date has its year only if that isn't `year`, the chart's.
import time
import ./bars { Lane, Stretch }
import ./finishes { Finish, Standing }
import ./lending { Listing }
import ./roadmap { Id }
import ./workdays { Day, Span }

pub fn month(date: time.Date) -> Str { time.month_names[date.month - 1] }

pub fn date(on: time.Date, year: Int) -> Text {
  short = "{month(on).first_bytes(3)} {on.day}"
  if on.year == year { short } else { "{short}, {on.year}" }
}

pub fn day(on: Day, year: Int) -> Text { date(workdays.date_of(on), year) }

pub fn span(days: Span, year: Int) -> Text {
  if days.size() == 1 { return day(days.first, year) }
  "{day(days.first, year)} – {day(days.last, year)}"
}

pub fn people(count: Int) -> Text { count.with_noun("person", "people") }

pub fn effort(count: Int) -> Text { count.with_noun("person-day", "person-days") }

pub fn days(count: Int) -> Text { count.with_noun("workday", "workdays") }

pub fn finish(end: Finish, year: Int) -> Text {
  match end {
    :on(last) => day(last, year)
    :beyond(last, _) => "after {day(last, year)}"
  }
}

pub fn standing(promise: Standing) -> Text {
  match promise {
    :unpromised => "No promise"
    :kept(0) => "Just in time"
    :kept(spare) => "{days(spare)} early"
    :late(count) => "{days(count)} late"
    :late_by_over(count) => "Over {days(count)} late"
  }
}

pub fn setback(name: Str, promise: Standing) -> Text {
  "{name} would be {standing(promise).lower_ascii()}."
}

pub fn list(names: [Text]) -> Text {
  if names.size < 2 { return names.join("") }
  "{names[..names.size - 1].join(", ")} and {names[names.size - 1]}"
}

pub fn stretch(part: Stretch, year: Int) -> Text {
  if part.is_waiting() {
    return "{span(part.span, year)}: waiting for {list(part.waiting_for)}"
  }

  crew = if part.people == 0 { "paused" } else { people(part.people) }
  reason = if not part.is_short {
    ""
  } else if part.behind.is_empty() {
    ", limited by the team's size"
  } else {
    ", behind {list(part.behind)}"
  }

  "{span(part.span, year)}: {crew}{reason}"
}

pub fn team_size(lane: Lane) -> Text {
  least = lane.sizes.min() else 0
  if least == lane.peak() { people(least) } else { "{least} to {lane.peak()} people" }
}

pub fn load(lane: Lane, chart: Span, offset: Size, year: Int) -> Text {
  "{day(chart.first + offset, year)}: {lane.busy_on(offset)} of {people(lane.sizes[offset])} busy"
}

// A loan, as it's told in the row of one of its two teams.
pub fn loan(listing: Listing, team: Id, year: Int) -> Text {
  (count, first, last) = (listing.loan.people, listing.loan.first, listing.loan.last)
  dates = if first == last { date(first, year) } else { "{date(first, year)} – {date(last, year)}" }
  if team == listing.from {
    "Lends {count} to {listing.borrower}, {dates}"
  } else {
    "Borrows {count} from {listing.lender}, {dates}"
  }
}

pub fn shortfall(listing: Listing) -> Text {
  "{listing.lender} has too few people for it on {days(listing.short_days)} this quarter."
}
