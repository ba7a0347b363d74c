// What's needed to show that staffing a day keeps a schedule's rules.
part of sharing

spec fn wants(request: Request, share: Share, day: Size) -> Int {
  if day < request.start { 0 } else { min(request.most_people, share.left) }
}

// `after` is `before` with some people on one day, who are no more than it could use.
spec fn has_one_more_day(after: Share, before: Share, request: Request, day: Size) -> Bool {
  day < before.people.size
    and after.people.size == before.people.size
    and after.people == before.people.with_item_at(day, after.people[day])
    and after.left == before.left - after.people[day]
    and after.people[day] <= wants(request, before, day)
}

proof fn has_had_nobody_since(schedule: Schedule, rank: Size, today: Size) {
  require rank < schedule.shares.size
    and today < schedule.capacity.size
    and schedule.is_open_from(today)

  spec people = schedule.shares[rank].people
  claim people[..today].sum() == people.sum()

  prove every day in today..people.size { people[day] == 0 }
}
