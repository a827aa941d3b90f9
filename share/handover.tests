import ./coverage { member, service, team_of }
import ./days { day_of_march, march }
import ./directory { Successor }

// She's away on Tuesday, March 2, and leaves on Friday, March 12.
fn ann() -> Member {
  Member { ..member("ann", [march(2, 2)]), last_day: day_of_march(12) }
}

test "days together include today and the last day, but no weekend and no day that either is away" {
  cy = member("cy", [march(4, 9), march(2, 2)])
  expect [1, 2, 6, 12, 13, 400].map(today => days_together(ann(), cy, day_of_march(today)))
    == [5, 4, 3, 1, 0, 0]
}

test "rows go by the experts who stay, then importance, and ties keep their order" {
  members = [ann(), member("bo"), Member { ..member("cy"), last_day: day_of_march(700) }]
  team = team_of(members, [
    service("Shared", [("ann", :confirmed), ("bo", :confirmed)], :critical),
    service("Small", [("ann", :confirmed)], :minor),
    service("Both go", [("ann", :confirmed), ("cy", :confirmed)]),
    service("Claimed", [("ann", :confirmed), ("bo", :waiting)]),
    service("Not hers yet", [("ann", :waiting)]),
  ])
  expect rows(team, ann(), day_of_march(1)).map(row => "{row.service.id} {row.staying}")
    == ["Both go 0", "Claimed 0", "Small 0", "Shared 1"]
}

test "a row follows its own successor's claim, and is overdue after the last day unless that's confirmed" {
  (leaver_id, person_id, progress, can_be_late): (Str, Str, Progress, Bool) = each(
    ("someone else", "bo", :no_successor, false),
    ("ann", "ed", :not_started, true),
    ("ann", "di", :learning, true),
    ("ann", "cy", :waiting, true),
    ("ann", "bo", :done, false),
  )
  var fax =
    service("Fax", [("ann", :confirmed), ("bo", :confirmed), ("cy", :waiting), ("di", :learning)])
  fax.successors.push(Successor { leaver_id, person_id, name: person_id, revision: "" })
  for today in [12, 13] {
    expect rows(team_of([ann()], [fax]), ann(), day_of_march(today))
        .map(row => (row.progress, row.is_overdue))
      == [(progress, can_be_late and today == 13)]
  }
}

test "choices go by their claims, then days together, and ties keep their order" {
  fax = service("Fax", [
    ("ann", :confirmed), ("bo", :confirmed), ("fay", :learning), ("gus", :learning),
    ("hal", :waiting), ("ivy", :waiting),
  ])
  members = [
    ann(),
    member("bo"),
    member("cy", [march(3, 3)]),
    member("di"),
    member("ed"),
    member("fay", [march(1, 9)]),
    member("gus", [march(1, 5)]),
    member("hal", [march(1, 12)]),
    Member { ..member("ivy"), last_day: day_of_march(700) },
  ]
  expect choices(team_of(members, [fax]), ann(), fax, day_of_march(1))
      .map(it => "{it.person.id} {it.days_together}")
    == ["hal 0", "gus 5", "fay 3", "di 9", "ed 9", "cy 8"]
}
