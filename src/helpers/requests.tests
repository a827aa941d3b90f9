// The calls by which a scene sets up services, claims, time off and handovers, and reads them back.
import calls { Seen }
import server/scenarios { TestClient }
import ../../share/days { Span, day_of_march }
import ../../share/directory {
  Claim, ClaimVersion, Importance, ListedClaim, NamingVersion, Service, ServiceDetails, ServiceName,
}
import ../claims
import ../departures { DepartureVersion }
import ../people
import ../services
import ../successors
import ../team
import ../time_off { NoteText, Plan }

pub fn add_service(
  manager: TestClient,
  name: ServiceName,
  importance: Importance = :standard,
) -> Text {
  manager.send(Server.services.add(ServiceDetails { name, importance }))
}

pub fn service_seen_by(viewer: TestClient, id: Str) -> Service {
  viewer.send(Server.team.overview()).services.first_where(it => it.id == id)
    else panic("not listed")
}

pub fn make_expert(engineer: TestClient, service_id: Str, colleague: TestClient) {
  engineer.send(Server.claims.make(service_id, ""))
  colleague.send(Server.claims.confirm(own_claim(engineer, service_id)))
}

pub fn own_claim(owner: TestClient, service_id: Str) -> Seen<ClaimVersion> {
  my_id = owner.send(Server.team.overview()).my_id
  found = claims_seen_by(owner)
    .first_where(it => it.person_id == my_id and it.version.service_id == service_id)
  Seen.of((found else panic("they have no such claim")).version)
}

// Returns every claim that the viewer is shown.
pub fn claims_seen_by(viewer: TestClient) -> List<Claim> {
  viewer.send(Server.team.overview()).services.flat_map(service => service.claims)
}

pub fn still_waiting(viewer: TestClient) -> List<Text> {
  waiting = viewer.send(Server.team.overview()).services.flat_map(service => {
    service.claims
      .filter(it => it.stage is :waiting)
      .map(it => "{it.name} on {service.details.name}")
  })

  waiting.sorted()
}

pub fn book(person: TestClient, span: Span, note: NoteText = "") {
  person.send(Server.time_off.add(Plan { span, note }))
}

// `day` is a day of March.
pub fn give_last_day(manager: TestClient, person_id: Str, day: Int?) {
  seen = departure_of(manager, person_id)
  manager.send(Server.departures.set_last_day(seen, day.map(day_of_march)))
}

pub fn departure_of(manager: TestClient, person_id: Str) -> Seen<DepartureVersion> {
  found = manager.send(Server.people.list()).first_where(it => it.id == person_id)
  Seen.of((found else panic("not listed")).departure)
}

pub fn name_successor(manager: TestClient, service_id: Str, leaver_id: Str, successor_id: Text?) {
  manager.send(Server.successors.set(naming_of(manager, service_id, leaver_id), successor_id))
}

pub fn naming_of(viewer: TestClient, service_id: Str, leaver_id: Str) -> Seen<NamingVersion> {
  Seen.of(service_seen_by(viewer, service_id).naming_version(leaver_id))
}

// Lists this person's claim beside the row's naming, whether or not they're its successor.
pub fn listing(leaver: TestClient, service_id: Str, person_id: Str) -> ListedClaim {
  service = service_seen_by(leaver, service_id)
  leaver_id = leaver.send(Server.team.overview()).my_id
  ListedClaim {
    version: service.claim_by(person_id)?.version else panic("they have no such claim"),
    naming_revision: service.successor_to(leaver_id)?.revision else panic("nobody is named"),
  }
}
