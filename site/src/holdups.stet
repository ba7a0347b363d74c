// What holds an initiative up, and which of several things gets named for it.
import ./finishes { Finish }
import ./waiting { Spot }
import ./workdays { Day }

// Work that an initiative waits for.
pub data Awaited { spot: Spot, name: Text, finish: Finish }

// It holds up others on every day up to its finish, including that one.
pub fn Awaited.holds_up(self, day: Day) -> Bool { not (@finish is :on(last) and last < day) }

pub spec fn is_held_up(awaited: [Awaited], day: Int) -> Bool {
  not every other in awaited { other.finish is :on(last) and last < day }
}

// What holds up work longest, if anything holds it up on the day of its `start`. Of several, it's
// the highest on the chart.
pub fn longest(awaited: [Awaited], start: Day) -> Awaited? {
  claim is_longest(result, awaited, start)

  var found: Awaited? = none
  for other in awaited {
    is_outlasted = found is some(best) and best.outlasts(other)
    if other.holds_up(start) and not is_outlasted { found = other }
  }

  found
}

// All finishes beyond the forecast count as a tie, which goes to the higher on the chart.
fn Awaited.outlasts(self, other: Awaited) -> Bool {
  match (@finish, other.finish) {
    (:on(day), :on(other_day)) if day != other_day => day > other_day
    (:beyond(_, _), :on(_)) => true
    (:on(_), :beyond(_, _)) => false
    else => (@spot.team, @spot.rank) < (other.spot.team, other.spot.rank)
  }
}

pub spec fn is_longest(named: Awaited?, awaited: [Awaited], start: Day) -> Bool {
  (named is not none) == is_held_up(awaited, start)
    and if named is some(last) {
      awaited.has(last) and every other in awaited { is_named_over(last, other) }
    } else {
      true
    }
}

spec fn is_named_over(named: Awaited, other: Awaited) -> Bool {
  is_higher = named.spot.team < other.spot.team
    or (named.spot.team == other.spot.team and named.spot.rank <= other.spot.rank)
  match named.finish {
    :on(day) =>
      other.finish is :on(other_day) and (day > other_day or (day == other_day and is_higher))
    :beyond(_, _) => other.finish is :on(_) or is_higher
  }
}
