// The team that the tests of last days and handovers start from. Today is Monday, March 1, Maya is
// the admin, and Ann's last day is Friday, March 12.
//
//   Service               Confirmed      Others           Time off in March
//   Payments (critical)   Ann, Bo                         Ann   2
//   Search                Ann, Bo, Cy                     Bo    15 to 17
//   Fax (minor)           Ann            Cy is learning   Cy    4 to 9
import server/scenarios { TestClient }
import ../../share/days { march }
import ../claims
import ./requests { add_service, book, give_last_day, make_expert, name_successor, own_claim }
import ./users { invited, rename, signed_in }

pub data LeavingTeam {
  maya: TestClient,
  ann: TestClient,
  bo: TestClient,
  cy: TestClient,
  di: TestClient,
  ann_id: Text,
  bo_id: Text,
  cy_id: Text,
  di_id: Text,
  payments: Text,
  search: Text,
  fax: Text,
}

pub fn leaving_team() -> LeavingTeam {
  maya = signed_in("admin")
  rename(maya, "Maya")
  ((di, di_id), (cy, cy_id), (bo, bo_id), (ann, ann_id)) =
    (invited("Di"), invited("Cy"), invited("Bo"), invited("Ann"))
  (fax, search, payments) = (
    add_service(maya, "Fax", :minor),
    add_service(maya, "Search"),
    add_service(maya, "Payments", :critical),
  )
  for expert in [ann, bo] { make_expert(expert, payments, maya) }
  for expert in [ann, bo, cy] { make_expert(expert, search, maya) }
  make_expert(ann, fax, maya)
  cy.send(Server.claims.start_learning(fax))
  book(ann, march(2, 2))
  book(cy, march(4, 9))
  book(bo, march(15, 17))
  give_last_day(maya, ann_id, 12)
  LeavingTeam { maya, ann, bo, cy, di, ann_id, bo_id, cy_id, di_id, payments, search, fax }
}

// The same team, with Di named for Fax and Search, and Cy for Payments. Neither has started, and Cy
// is no longer learning Fax.
pub fn team_with_successors() -> LeavingTeam {
  team = leaving_team()
  team.cy.send(Server.claims.withdraw(own_claim(team.cy, team.fax)))
  for id in [team.fax, team.search] { name_successor(team.maya, id, team.ann_id, team.di_id) }
  name_successor(team.maya, team.payments, team.ann_id, team.cy_id)
  team
}

// That team, with Ann's handover under way.
//
//   Service    Successor   Their claim
//   Fax        Di          Waiting: "Replaced the modem"
//   Payments   Cy          Waiting: "Ran the failover"
//   Search     Di          Learning
pub fn team_in_handover() -> LeavingTeam {
  team = team_with_successors()
  team.cy.send(Server.claims.make(team.payments, "Ran the failover"))
  team.di.send(Server.claims.make(team.fax, "Replaced the modem"))
  team.di.send(Server.claims.start_learning(team.search))
  team
}
