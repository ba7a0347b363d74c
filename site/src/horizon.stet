// The days that a forecast covers.
import ./roadmap { Initiative }
import ./workdays { Day, Span }

// A forecast goes on for a year of working days after the last date that matters, so that work
// which runs off the chart still gets a finish date.
const look_ahead = 260

// The days to schedule, in order to show `chart` and to judge every promise.
pub fn span_for(initiatives: [Initiative], chart: Span) -> Span {
  claim result.first <= chart.first and chart.last < result.last
  claim every work in initiatives { is_covered(work, result.first, result.last) }

  // It ends 260 working days after the latest start or promise, or after the chart if that's later.
  claim chart.last + 260 <= result.last
  claim every work in initiatives { latest_date(work) + 260 <= result.last }
  claim result.last == chart.last + 260
    or any work in initiatives { result.last == latest_date(work) + 260 }

  var first = chart.first, last = chart.last
  for work in initiatives {
    start = workdays.on_or_after(work.start)
    first = min(first, start)
    last = max(last, start)
    if work.promised is some(promised) { last = max(last, workdays.on_or_before(promised)) }
  }

  Span { first, last: last + look_ahead }
}

pub spec fn latest_date(work: Initiative) -> Int {
  start = workdays.on_or_after(work.start)
  if work.promised is some(promised) { max(start, workdays.on_or_before(promised)) } else { start }
}

pub spec fn is_covered(work: Initiative, first: Day, last: Day) -> Bool {
  first <= workdays.on_or_after(work.start) <= last
    and if work.promised is some(promised) { workdays.on_or_before(promised) <= last } else { true }
}
