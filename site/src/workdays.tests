import ./helpers { date, day }

test "a weekend lies between two neighboring working days" {
  expect day("01-11") == day("01-08") + 1
  for weekend in [date("01-09"), date("01-10")] {
    expect date_of(on_or_after(weekend)) == date("01-11")
    expect date_of(on_or_before(weekend)) == date("01-08")
  }
}

// A forecast can reach into 2100.
test "the working days are every weekday of the century, in order" {
  first = Date { year: 2000, month: 1, day: 1 }
  var next = on_or_after(first)
  for today in first.through(Date { year: 2100, month: 12, day: 31 }) {
    expect on_or_after(today) == next
    if time.days_between(today.monday(), today) < 5 {
      expect date_of(next) == today
      next += 1
    }

    expect on_or_before(today) == next - 1
  }
}

test "a quarter runs from its first working day to its last" {
  quarter = Quarter.around(date("03-31"))
  expect quarter.span() == Span { first: day("01-01"), last: day("03-31") }
  expect quarter.span().size() == 64
  expect quarter.plus(-1)?.label() == "Q4 2026"
  expect quarter.plus(1) == Quarter.around(date("04-01"))
  expect Quarter { year: 2099, number: 4 }.plus(1) is none
}

test "each working day is in its own quarter, and in no other" {
  var quarter = Quarter { year: 2000, number: 1 }
  while quarter.plus(1) is some(next) {
    expect next.span().first == quarter.span().last + 1
    expect Quarter.around(date_of(quarter.span().last)) == quarter
    expect Quarter.around(date_of(next.span().first)) == next
    quarter = next
  }

  expect quarter.label() == "Q4 2099"
}
