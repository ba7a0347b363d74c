import ./helpers { Sketch, chart, core, day, sketched, work }

fn stretch(first: Str, last: Str, people: Size, behind: List<Text> = []) -> Stretch {
  Stretch {
    span: Span { first: day(first), last: day(last) },
    people,
    is_short: not behind.is_empty(),
    behind,
  }
}

test "a bar thins, pauses and thickens, and says what it was behind" {
  team = core(3, [work(1, 8, 2, "01-06"), work(2, 2, 1, "01-08"), work(3, 12, 3, "01-04")])
  expect Bar(Impact(team, none, chart()), 2, chart()).stretches == [
    stretch("01-04", "01-05", 3),
    stretch("01-06", "01-07", 1, behind: ["A"]),
    stretch("01-08", "01-11", 0, behind: ["A", "B"]),
    stretch("01-12", "01-12", 3),
    stretch("01-13", "01-13", 1),
  ]
}

test "work that ends on the chart's last day is finished, and a day more isn't" {
  team = core(9, [work(1, 3, 1, "03-29"), work(2, 4, 1, "03-29"), work(3, 5, 1, "04-05")])
  lane = Lane(Impact(team, none, chart()), chart())
  expect lane.bars.map(bar => bar.left) == [0, 1, 5]
  expect lane.bars[2].stretches.is_empty() and lane.booked() == 6
}

test "what's drawn and what's left add up to the effort" (sketch: Sketch) {
  january = Span { first: day("01-01"), last: day("01-29") }
  december = Span { first: january.first - 23, last: january.first - 1 }
  earlier = Lane(Impact(sketched(sketch), 2, december), december).bars
  for rank, bar in Lane(Impact(sketched(sketch), 2, january), january).bars {
    expect earlier[rank].people.sum() + bar.people.sum() + bar.left == bar.outcome.work.effort
    expect bar.stretches.sum(it => it.people * it.span.size()) == bar.people.sum()
  }
}

test "a team's bars have different colors" {
  team = core(1, [work(8, 1, 1, "01-04"), work(2, 1, 1, "01-04"), work(1, 1, 1, "01-04")])
  expect team.initiatives.map(it => tone_of(team, it.id)) == [3, 2, 1]
}
