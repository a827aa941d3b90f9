import ./days { day_of_march, march }
import ./directory { Claim, ClaimVersion, Importance, ServiceDetails, ServiceName, Stage }

pub fn member(name: Str, time_off: List<Span> = []) -> Member {
  Member { id: name, name, time_off }
}

pub fn service(
  name: ServiceName,
  stages: [(Str, Stage)],
  importance: Importance = :standard,
) -> Service {
  claims = stages.map(((person_id, stage)) => Claim {
    person_id,
    name: person_id,
    evidence: "",
    stage,
    since: Moment.epoch(),
    confirmed_by: none,
    version: ClaimVersion { service_id: name, person_id, revision: "" },
    allowed: [],
  })

  Service { id: name, details: ServiceDetails { name, importance }, claims }
}

pub fn team_of(members: List<Member>, services: List<Service>) -> Directory {
  Directory { my_id: "", known_from: day_of_march(1), members, services }
}

pub fn first_week() -> List<Date> { days.weeks_from(day_of_march(1), 1) }

test "time off includes both its ends, and only confirmed claims of people on the team count" {
  wiki = service("Wiki", [
    ("ann", :confirmed), ("bo", :confirmed), ("cy", :waiting), ("di", :learning),
    ("gone", :confirmed),
  ])
  members = [
    member("ann", [march(7, 9), march(2, 4)]),
    member("bo", [march(3, 7)]),
    member("cy"),
    member("di"),
  ]
  week = outlook(team_of(members, [wiki]), wiki, first_week())
  expect week.covers.map(cover => cover.count) == [2, 1, 0, 0, 1, 1, 0]
  expect week.covers.map(cover => cover.level())
    == [:several, :one, :nobody, :nobody, :one, :one, :nobody]
  expect week.gaps() == [march(3, 4), march(7, 7)]
}

test "a service that nobody has claimed is never covered" {
  weeks = outlooks(team_of([member("ann")], [service("Wiki", [])]), first_week())
  expect weeks[0].gaps() == [march(1, 7)]
}

test "time off leaves uncovered just the person's confirmed services, on the coming days that nobody else covers" {
  members = [member("ann", [march(2, 6)]), member("bo", [march(6, 9), march(1, 4)]), member("cy")]
  team = team_of(members, [
    service("Shared", [("ann", :confirmed), ("bo", :confirmed), ("cy", :waiting)]),
    service("Safe", [("ann", :confirmed), ("cy", :confirmed)]),
    service("Not hers yet", [("ann", :waiting), ("bo", :confirmed)]),
    service("Inherited", [("ann", :confirmed), ("gone", :confirmed)]),
  ])
  exposed = left_uncovered(team, "ann", march(2, 6), day_of_march(3)) else []
  expect exposed.map(row => row.service.id) == ["Shared", "Inherited"]
  expect exposed[0].gaps() == [march(3, 4), march(6, 6)] and exposed[1].gaps() == [march(3, 6)]
  expect left_uncovered(team, "ann", march(2, 6), day_of_march(7)) is none
}
