// When work finishes, and how that stands against its promise.
import ./workdays { Day, PlanDate }

// Work that's `beyond` still has effort `left` after the forecast's last day.
pub type Finish = on(Day) | beyond(last: Day, left: Size)

// Of two finishes that are beyond the same forecast, the later is the one with more effort left.
pub spec fn Finish.is_later_than(self, other: Finish) -> Bool {
  match self {
    :on(day) => other is :on(other_day) and day > other_day
    :beyond(_, left) => if other is :beyond(_, other_left) { left > other_left } else { true }
  }
}

pub fn Finish.is_sooner_than(self, other: Finish) -> Bool {
  claim result == other.is_later_than(self)

  match (self, other) {
    (:on(day), :on(other_day)) => day < other_day
    (:beyond(_, left), :beyond(_, other_left)) => left < other_left
    else => self is :on(_)
  }
}

// The numbers are working days.
pub type Standing = unpromised | kept(spare: Int) | late(days: Int) | late_by_over(days: Int)

pub fn Standing.is_late(self) -> Bool { self is :late(_) | :late_by_over(_) }

// Finishing on the promised day keeps the promise. One for a weekend is due on the Friday before.
pub fn Finish.standing(self, promised: PlanDate?) -> Standing {
  claim (result is :unpromised) == (promised is none)
  claim if promised is some(date) { measures(result, self, workdays.on_or_before(date)) }

  due = workdays.on_or_before(promised else return :unpromised)
  match self {
    :on(day) => if day <= due { :kept(due - day) } else { :late(day - due) }
    :beyond(last, _) => :late_by_over(last - due)
  }
}

// Counting a standing's days from the promise leads to the finish, or to the forecast's last day.
pub spec fn measures(standing: Standing, finish: Finish, due: Day) -> Bool {
  match standing {
    :unpromised => false
    :kept(spare) => spare >= 0 and finish is :on(day) and day == due - spare
    :late(days) => days > 0 and finish is :on(day) and day == due + days
    :late_by_over(days) => finish is :beyond(last, _) and last == due + days
  }
}
