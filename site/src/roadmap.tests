import ./helpers { Sketch, core, first_quarter, sketched, web, work }

fn sample() -> Roadmap {
  ranked = [work(1, 5, 1, "01-04"), work(2, 5, 1, "01-04"), work(3, 5, 1, "01-04")]
  first_quarter([core(2, ranked), web(1, [work(4, 5, 1, "01-04")])], newcomer: 2)
}

fn order(plan: Roadmap) -> Text {
  plan.teams.map(team => team.initiatives.map(it => it.name).join("")).join("|")
}

test "an initiative moves within its team or to another, and is never lost" {
  expect order(sample().after(:move(1, Place { team: 100, rank: 1 }))) == "BAC|D"
  expect order(sample().after(:move(2, Place { team: 101, rank: 9 }))) == "AC|DB"
  expect sample().after(:move(2, Place { team: 101, rank: 0 })).newcomer == 2
  expect sample().after(:move(2, Place { team: 7, rank: 0 })) == sample()
}

test "a date on a weekend shifts from the working day that it counts as" {
  plan = first_quarter([core(1, [work(1, 5, 1, "01-09", promised: "01-16")])])
  expect plan.after(:shift(1, :start, 1)).initiative(1) == work(1, 5, 1, "01-12", promised: "01-16")
  expect plan.after(:shift(1, :promise, 1)).initiative(1)
    == work(1, 5, 1, "01-09", promised: "01-18")
  expect plan.after(:shift(1, :start, 0)) == plan and plan.after(:shift(8, :start, 1)) == plan
}

test "the trial ends when the newcomer is kept or goes" {
  for change in [Change.keep_newcomer, :remove(2), :remove_team(100)] {
    expect sample().after(change).newcomer is none
  }

  expect sample().after(:remove(1)).after(:remove_team(101)).newcomer == 2
}

test "a file that's been spoiled isn't read" {
  text = json.encode(sample())
  for (good, bad) in [
    (`"id":3`, `"id":1`),
    (`"newcomer":2`, `"newcomer":9`),
    (`"effort":5`, `"effort":0`),
    (`"size":2`, `"size":-2`),
    ("2027-01-04", "0027-01-04"),
  ] {
    expect Roadmap.parse(text.replace(good, bad)) is none
  }
}

test "a file with the largest id still leaves one to use" {
  last = Initiative { ..work(1, 5, 1, "01-04"), id: 1 << 56 }
  expect first_quarter([core(1, [last])]).unused_id() == 1
}

type Few = Int where 0 <= it <= 5
type Step = add(Few, Bool) | move(Few, Few, Few) | remove(Few) | add_team | remove_team(Few)

test "whatever is done to a roadmap, it reads back as it was saved" (steps: List<Step>) {
  var plan = sample()
  for step in steps {
    fresh = Initiative { ..work(1, 5, 1, "01-04"), id: plan.unused_id() }
    teams = plan.teams.map(team => team.id)
    plan.apply(match step {
      :add(team, is_newcomer) =>
        :put(fresh, Place { team: teams.get(team) else 0, rank: 0 }, is_newcomer)
      :move(id, team, rank) => :move(id, Place { team: teams.get(team) else 0, rank })
      :remove(id) => :remove(id)
      :add_team => :put_team(fresh.id, "New", Staffing { size: 1 })
      :remove_team(team) => :remove_team(teams.get(team) else 0)
    })
  }

  expect Roadmap.parse(json.encode(plan)) == plan
}

type Drag = Int where -70 <= it <= 70

test "dragging a date changes that date, and nothing else" (
  sketch: Sketch,
  rank: Few,
  milestone: Milestone,
  days: Drag,
) {
  var plan = first_quarter([web(1, [work(9, 5, 1, "01-04")]), sketched(sketch)], newcomer: 9)
  dragged = plan.after(:shift(rank + 1, milestone, days))
  if dragged.initiative(rank + 1) is some(moved) {
    match milestone {
      :start => plan.teams[1].initiatives[rank].start = moved.start
      :promise => if edit plan.teams[1].initiatives[rank].promised is some(promised) {
        promised = moved.promised else panic("the promise was lost")
      }
    }
  }

  expect dragged == plan
}

test "dragging a row keeps its estimate, and the order of the rest" (
  sketch: Sketch,
  id: Few,
  rank: Few,
  stays: Bool,
) {
  var plan = first_quarter([web(1, [work(9, 5, 1, "01-04")]), sketched(sketch)], newcomer: 9)
  index = if stays { 1 } else { 0 }
  dragged = plan.after(:move(id, Place { team: plan.teams[index].id, rank }))
  if 1 <= id <= plan.teams[1].initiatives.size {
    moved = plan.teams[1].initiatives.remove(id - 1)
    edit ranked = plan.teams[index].initiatives
    ranked.insert(min(rank, ranked.size), moved)
  }

  expect dragged == plan
}
