import ./helpers { date, day }

fn resize(from: Str, size: Headcount) -> Resize { Resize { from: date(from), size } }

test "the latest change that has begun sets the size, whatever order they're in" {
  team = Staffing { size: 4, resizes: [resize("02-01", 6), resize("01-11", 0)] }
  expect ["01-08", "01-11", "01-29", "02-01"].map(on => team.size_on(day(on))) == [4, 0, 0, 6]
}

test "of two changes in one weekend, Sunday's holds on Monday" {
  team = Staffing { size: 4, resizes: [resize("01-10", 2), resize("01-09", 9)] }
  expect team.size_on(day("01-08")) == 4 and team.size_on(day("01-11")) == 2
}

type Small = Int where 1 <= it <= 14
type SmallOrNobody = Int where 0 <= it <= 14

test "extra people are there from their date on, unless nobody is" (
  changes: List<(Small, SmallOrNobody)>,
  first_size: SmallOrNobody,
  from: Small,
) {
  team = Staffing {
    size: first_size,
    resizes: changes.map(((on, size)) => resize("01-{on.zero_pad(2)}", size)),
  }

  start = date("01-{from.zero_pad(2)}")
  larger = team.with_extra(2, start) else panic("the team is small")
  for today in day("01-01") - 1..day("01-20") {
    extra = if workdays.date_of(today) >= start and team.size_on(today) > 0 { 2 } else { 0 }
    expect larger.size_on(today) == team.size_on(today) + extra
  }
}

test "extra people who come during a holiday, or on a weekend beside it, begin after it" {
  team = Staffing { size: 2, resizes: [resize("01-11", 0), resize("01-18", 2)] }
  expect team.with_extra(1, date(each("01-09", "01-11", "01-13", "01-16")))?.resizes
    == [resize("01-11", 0), resize("01-18", 3)]
}

expect Staffing { size: 999 }.with_extra(1, date("01-04")) is none
