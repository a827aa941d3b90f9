// The team that the screens' tests read their figures from. Today is Monday, March 1.
//
//   Service               Confirmed      Others           Time off in March
//   Payments (critical)   Ann, Bo        Cy is waiting    Ann   3 to 5, and 30 to April 2
//   Search                Ann, Bo, Cy                     Bo    5 to 9
//   Wiki                  Cy             Bo is learning   Cy    February 27 to 2
//   Fax (minor)
import server/scenarios { TestClient }
import ../../share/days { march }
import ../claims
import ./requests { add_service, book, make_expert }
import ./users { invited, signed_in }

pub data SampleTeam {
  admin: TestClient,
  ann: TestClient,
  bo: TestClient,
  cy: TestClient,
  ann_id: Text,
  payments: Text,
}

pub fn sample_team() -> SampleTeam {
  (admin, (ann, ann_id), (bo, _), (cy, _)) =
    (signed_in("admin"), invited("Ann"), invited("Bo"), invited("Cy"))
  (wiki, search) = (add_service(admin, "Wiki"), add_service(admin, "Search"))
  (_, payments) = (add_service(admin, "Fax", :minor), add_service(admin, "Payments", :critical))
  for expert in [ann, bo] { make_expert(expert, payments, admin) }
  for expert in [ann, bo, cy] { make_expert(expert, search, admin) }
  make_expert(cy, wiki, admin)
  cy.send(Server.claims.make(payments, ""))
  bo.send(Server.claims.start_learning(wiki))
  book(ann, march(3, 5), "Lisbon")
  book(ann, march(30, 33))
  book(bo, march(5, 9))
  book(cy, march(-1, 2))
  SampleTeam { admin, ann, bo, cy, ann_id, payments }
}
