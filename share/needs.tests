import ./coverage { first_week, member, service, team_of }
import ./days { march }

test "need goes by experts, then importance, then days uncovered, and ties keep their order" {
  members = [member("ann", [march(1, 3)]), member("bo", [march(3, 3)]), member("cy")]
  services = [
    service("Safe", [("ann", :confirmed), ("cy", :confirmed)], :critical),
    service("Both away", [("ann", :confirmed), ("bo", :confirmed)], :critical),
    service("Short gap", [("bo", :confirmed), ("cy", :waiting)]),
    service("Long gap", [("ann", :confirmed)]),
    service("Another long gap", [("ann", :confirmed)]),
    service("Vital", [("cy", :confirmed)], :critical),
    service("Orphan", [], :minor),
  ]
  rows = ranked(coverage.outlooks(team_of(members, services), first_week()))
  expect rows.map(row => row.service.id)
    == ["Orphan", "Vital", "Long gap", "Another long gap", "Short gap", "Both away"]
}
