import ./helpers { Sketch, called, core, data_team, first_quarter, loan, sketched, web, work }

// Core has A, B and C, and Web has D. There are no waits or loans, and B is the newcomer.
fn unlinked() -> Roadmap {
  ranked = [work(1, 5, 1, "01-04"), work(2, 5, 1, "01-04"), work(3, 5, 1, "01-04")]
  first_quarter([core(2, ranked), web(1, [work(4, 5, 1, "01-04")])], newcomer: 2)
}

fn order(plan: Roadmap) -> Text {
  plan.teams.map(team => team.initiatives.map(it => it.name).join("")).join("|")
}

test "an initiative moves within its team or to another, and is never lost" {
  expect order(unlinked().after(:move(1, Place { team: 100, rank: 1 }))) == "BAC|D"
  expect order(unlinked().after(:move(2, Place { team: 101, rank: 9 }))) == "AC|DB"
  expect unlinked().after(:move(2, Place { team: 101, rank: 0 })).newcomer == 2
  expect unlinked().after(:move(2, Place { team: 7, rank: 0 })) == unlinked()
}

test "a date on a weekend shifts from the working day that it counts as" {
  plan = first_quarter([core(1, [work(1, 5, 1, "01-09", promised: "01-16")])])
  expect plan.after(:shift(1, :start, 1)).initiative(1) == work(1, 5, 1, "01-12", promised: "01-16")
  expect plan.after(:shift(1, :promise, 1)).initiative(1)
    == work(1, 5, 1, "01-09", promised: "01-18")
  expect plan.after(:shift(1, :start, 0)) == plan and plan.after(:shift(8, :start, 1)) == plan
}

test "the trial ends when the newcomer is kept or goes" {
  for change in [Change.keep_newcomer, :remove(2), :remove_team(100)] {
    expect unlinked().after(change).newcomer is none
  }

  expect unlinked().after(:remove(1)).after(:remove_team(101)).newcomer == 2
}

test "a file that's been spoiled isn't read" {
  text = json.encode(unlinked())
  for (good, bad) in [
    (`"id":3`, `"id":1`),
    (`"newcomer":2`, `"newcomer":9`),
    (`"effort":5`, `"effort":0`),
    (`"size":2`, `"size":-2`),
    ("2027-01-04", "0027-01-04"),
  ] {
    expect Roadmap.parse(text.replace(good, bad)) is none
  }
}

test "a file with the largest id still leaves one to use" {
  last = Initiative { ..work(1, 5, 1, "01-04"), id: 1 << 56 }
  expect first_quarter([core(1, [last])]).unused_id() == 1
}

// An id or a position, which may be of nothing.
type Pick = Int where 0 <= it <= 5

type Step =
  | add(Pick, Bool)
  | wait(Pick, Pick)
  | move(Pick, Pick, Pick)
  | remove(Pick)
  | add_team
  | lend(Pick, Pick)
  | remove_team(Pick)

test "whatever is done to a roadmap, it reads back as it was saved" (steps: List<Step>) {
  var plan = each(unlinked(), with_waits(), with_loans())
  for step in steps {
    fresh = Initiative { ..work(1, 5, 1, "01-04"), id: plan.unused_id() }
    teams = plan.teams.map(team => team.id)
    plan.apply(match step {
      :add(team, is_newcomer) =>
        :put(fresh, Place { team: teams.get(team) else 0, rank: 0 }, is_newcomer)
      :wait(id, awaited) => {
        var waiter = plan.initiative(id) else continue
        waiter.waits_for.push(awaited)
        :put(waiter, plan.place_of(id) else continue, false)
      }
      :move(id, team, rank) => :move(id, Place { team: teams.get(team) else 0, rank })
      :remove(id) => :remove(id)
      :add_team => :put_team(fresh.id, "New", Staffing { size: 1 }, [])
      :lend(team, to) => {
        lender = plan.teams.get(team) else continue
        added = loan(1, teams.get(to) else 0, "01-11", "01-22")
        :put_team(lender.id, lender.name, lender.staffing, lender.loans + [added])
      }
      :remove_team(team) => :remove_team(teams.get(team) else 0)
    })

    expect can_be_done(plan.initiatives())
    for (lender, to) in loans_in(plan) {
      expect lender != to and plan.teams.any(team => team.id == to)
    }
  }

  expect Roadmap.parse(json.encode(plan)) == plan
}

type Drag = Int where -70 <= it <= 70

test "dragging a date changes that date, and nothing else" (
  sketch: Sketch,
  rank: Pick,
  milestone: Milestone,
  days: Drag,
) {
  var plan = first_quarter([web(1, [work(9, 5, 1, "01-04")]), sketched(sketch)], newcomer: 9)
  dragged = plan.after(:shift(rank + 1, milestone, days))
  if dragged.initiative(rank + 1) is some(moved) {
    match milestone {
      :start => plan.teams[1].initiatives[rank].start = moved.start
      :promise => if edit plan.teams[1].initiatives[rank].promised is some(promised) {
        promised = moved.promised else panic("the promise was lost")
      }
    }
  }

  expect dragged == plan
}

test "dragging a row keeps its estimate, and the order of the rest" (
  sketch: Sketch,
  id: Pick,
  rank: Pick,
  stays: Bool,
) {
  var plan = first_quarter([web(1, [work(9, 5, 1, "01-04")]), sketched(sketch)], newcomer: 9)
  index = if stays { 1 } else { 0 }
  dragged = plan.after(:move(id, Place { team: plan.teams[index].id, rank }))
  if 1 <= id <= plan.teams[1].initiatives.size {
    moved = plan.teams[1].initiatives.remove(id - 1)
    edit ranked = plan.teams[index].initiatives
    ranked.insert(min(rank, ranked.size), moved)
  }

  expect dragged == plan
}

// D waits for B and C, and B waits for A.
fn with_waits() -> Roadmap {
  var plan = unlinked()
  plan.teams[0].initiatives[1].waits_for = [1]
  plan.teams[1].initiatives[0].waits_for = [2, 3]
  plan
}

test "waits survive renaming, ranking and a change of team" {
  renamed = called("Z", work(1, 5, 1, "01-04"))
  change = each(
    Change.put(renamed, Place { team: 100, rank: 0 }, false),
    :move(2, Place { team: 100, rank: 0 }),
    :move(2, Place { team: 101, rank: 0 }),
  )

  expect with_waits().after(change) != with_waits()
  expect with_waits().after(change).waits() == [(2, 1), (4, 2), (4, 3)]
}

test "deleting work or its team removes the waits for it, and no others" {
  expect with_waits().after(:remove(2)).waits() == [(4, 3)]
  expect with_waits().after(:remove_team(100)).waits().is_empty()
  expect with_waits().after(:remove_team(101)).waits() == [(2, 1)]
}

test "a file from before there were waits opens with none" {
  older = json.encode(unlinked()).replace(`,"waits_for":[]`, "")
  expect not older.contains("waits_for") and Roadmap.parse(older) == unlinked()
}

test "a circle, or a wait for a team or for nothing, gets in by no file and no edit" {
  var spoiled = with_waits()
  spoiled.teams[0].initiatives[0].waits_for = [3, each(1, 2, 4, 9, 100)]
  expect Roadmap.parse(json.encode(spoiled)) is none
  expect with_waits().after(:replace_all(spoiled)) == with_waits()
  put = Change.put(spoiled.teams[0].initiatives[0], Place { team: 101, rank: 0 }, true)
  expect with_waits().after(put) == with_waits()
}

// Whether everything could be done, one at a time. A circle or a missing wait would stop that.
fn can_be_done(all: [Initiative]) -> Bool {
  var done = List<Id>()
  while done.size < all.size {
    next = all.first_where(it => not done.has(it.id) and it.waits_for.all(id => done.has(id)))
    done.push(next?.id else return false)
  }

  true
}

test "a wait is refused exactly when the work could then never be done" (
  waits: List<(Pick, Pick)>,
) {
  var plan = unlinked()
  for (id, awaited) in waits {
    var waiter = plan.initiative(id) else continue
    waiter.waits_for.push(awaited)
    wanted = plan.initiatives().map(it => if it.id == id { waiter } else { it })
    expected = if can_be_done(wanted) { wanted } else { plan.initiatives() }
    plan.apply(:put(waiter, plan.place_of(id) else panic("it has no place"), false))
    expect plan.initiatives() == expected
  }
}

// Core lends to Web and to Data, and Web lends to Core.
fn with_loans() -> Roadmap {
  var plan = unlinked()
  plan.teams.push(data_team(1, []))
  plan.teams[0].loans = [loan(1, 101, "01-11", "01-22"), loan(2, 102, "02-01", "02-01")]
  plan.teams[1].loans = [loan(1, 100, "01-25", "01-29")]
  plan
}

// Pairs of a lender and its borrower.
fn loans_in(plan: Roadmap) -> List<(Id, Id)> {
  plan.teams.flat_map(team => team.loans.map(it => (team.id, it.to)))
}

test "deleting either team removes a loan, and deleting work doesn't" {
  expect loans_in(with_loans().after(:remove_team(100))).is_empty()
  expect loans_in(with_loans().after(:remove_team(101))) == [(100, 102)]
  expect loans_in(with_loans().after(:remove_team(102))) == [(100, 101), (101, 100)]
  expect loans_in(with_loans().after(:remove(2))) == loans_in(with_loans())
}

test "a file from before there were loans opens with none" {
  older = json.encode(unlinked()).replace(`,"loans":[]`, "")
  expect not older.contains("loans") and Roadmap.parse(older) == unlinked()
}

test "a loan to the lender, to work or to nothing gets in by no file and no edit" {
  var spoiled = with_loans()
  spoiled.teams[0].loans[1].to = each(100, 1, 9)
  expect Roadmap.parse(json.encode(spoiled)) is none
  expect with_loans().after(:replace_all(spoiled)) == with_loans()
  put = Change.put_team(100, "Z", Staffing { size: 1 }, spoiled.teams[0].loans)
  expect with_loans().after(put) == with_loans()
}

test "a file's loan is of 1 to 999 people, and doesn't end before it begins" {
  text = json.encode(with_loans())
  expect Roadmap.parse(text.replace(`"people":2`, `"people":999`)) is not none
  for (good, bad) in [
    (`"people":2`, `"people":0`),
    (`"people":2`, `"people":1000`),
    ("2027-01-22", "2027-01-10"),
    ("2027-01-22", "2100-01-22"),
  ] {
    expect Roadmap.parse(text.replace(good, bad)) is none
  }
}
