// A team's size over time.
import ./workdays { Day, PlanDate }

pub type Headcount = Int where 0 <= it <= 999, "Enter a whole number from 0 to 999."

pub data Resize { from: PlanDate, size: Headcount }

// `size` holds until the earliest of the `resizes`, which may be in any order.
pub data Staffing { size: Headcount, resizes: List<Resize> = [] }

fn Resize.has_begun(self, day: Day) -> Bool { workdays.on_or_after(@from) <= day }

pub fn Staffing.size_on(self, day: Day) -> Headcount {
  // It's the size that was set most recently.
  claim if @resizes.all(resize => not resize.has_begun(day)) {
    result == @size
  } else {
    any resize in @resizes {
      resize.has_begun(day) and result == resize.size and every other in @resizes {
        if other.has_begun(day) { other.from <= resize.from }
      }
    }
  }

  var latest: Resize? = none
  for at, resize in @resizes {
    invariant if latest is some(found) { @resizes.has(found) and found.has_begun(day) }
    invariant every seen in @resizes[..at] {
      if seen.has_begun(day) { latest is some(found) and seen.from <= found.from }
    }

    is_outdated = latest is some(other) and resize.from < other.from
    if resize.has_begun(day) and not is_outdated { latest = resize }
  }

  latest?.size else @size
}

// Adds people from a date onward, apart from where the size is 0, which may be a holiday. It's none
// if the team would be too large.
pub fn Staffing.with_extra(self, extra: Size, from: PlanDate) -> Staffing? {
  day = workdays.on_or_after(from)

  // If the date is on a weekend, a holiday may end or begin between it and its working day.
  earlier = Staffing { size: @size, resizes: @resizes.filter(resize => resize.from < from) }
  is_staffed = earlier.size_on(day) > 0 and @size_on(day) > 0
  var resizes = copy @resizes
  if is_staffed and not resizes.any(resize => resize.from == from) {
    resizes.push(Resize { from, size: @size_on(day) })
  }

  for edit resize in resizes {
    if resize.from >= from and resize.size > 0 {
      resize.size = try Headcount.of(resize.size + extra)
    }
  }

  Staffing { size: @size, resizes: resizes.sorted_by(resize => resize.from) }
}
