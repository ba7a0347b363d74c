import ./helpers { date, day }

test "a promise is kept on its day, and one for a weekend is due on Friday" {
  expect Finish.on(day("01-08")).standing(date("01-08")) == :kept(0)
  expect Finish.on(day("01-08")).standing(date("01-12")) == :kept(2)
  expect Finish.on(day("01-11")).standing(date("01-10")) == :late(1)
  expect Finish.on(day("01-11")).standing(none) == :unpromised
}
