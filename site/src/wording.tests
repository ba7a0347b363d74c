import ./helpers

expect date(helpers.date("09-03"), 2027) == "Sep 3"
expect date(helpers.date("09-03"), 2026) == "Sep 3, 2027"
expect finish(:beyond(helpers.day("12-31"), 4), 2027) == "after Dec 31"
expect standing(:late(1)) == "1 workday late"
expect standing(:late_by_over(260)) == "Over 260 workdays late"
expect list(["A", "B", "C"]) == "A, B and C"

test "a stretch says why it's short of people" {
  monday = Span { first: helpers.day("01-04"), last: helpers.day("01-04") }
  full = Stretch { span: monday, people: 1, is_short: false, behind: [] }
  expect stretch(full, 2027) == "Jan 4: 1 person"
  expect stretch(Stretch { ..full, is_short: true }, 2027)
    == "Jan 4: 1 person, limited by the team's size"
  expect stretch(Stretch { ..full, people: 0, is_short: true, behind: ["A"] }, 2027)
    == "Jan 4: paused, behind A"
}
