// What it means for a directory to be true to the saved rows. These read each row by its key, and
// call none of the code that gathers it, so that they can't share its mistakes.
import time { Date }
import ../share/days { Span }
import ../share/directory { Claim, Directory, Member, Service, Successor }
import ./state { State }

pub spec fn is_true_to(team: Directory, db: State) -> Bool {
  are_the_members(team.members, db, team.known_from) and are_the_services(team.services, db)
}

pub spec fn is_on_team(db: State, person_id: Str) -> Bool {
  db.people.row(person_id) is some(person) and not person.has_left
}

pub spec fn ids_on_team(db: State) -> [Text] {
  db.people.entries().filter(((_, person)) => not person.has_left).map(((id, _)) => id)
}

// Everyone who hasn't left is listed once, with their name, time off and last day. Nobody else is.
pub spec fn are_the_members(members: [Member], db: State, known_from: Date) -> Bool {
  is_permutation(members.map(member => member.id), ids_on_team(db))
    and (every member in members { is_called(db, member.id, member.name) })
    and (every member in members { is_the_time_off(member.time_off, db, member.id, known_from) })
    and (every member in members { member.last_day == db.departures.row(member.id)?.last_day })
}

pub spec fn is_called(db: State, person_id: Str, name: Str) -> Bool {
  if db.people.row(person_id) is some(person) { person.name == name }
}

// It has all of this person's time off that isn't over by `known_from`, and nothing else.
pub spec fn is_the_time_off(spans: [Span], db: State, person_id: Str, known_from: Date) -> Bool {
  every span: Span {
    spans.has(span)
      == (span.last >= known_from
        and (any id: Text { db.time_off.row((person_id, id))?.span == span }))
  }
}

// Every service is listed once, with its own details, claims and successors.
pub spec fn are_the_services(services: [Service], db: State) -> Bool {
  is_permutation(services.map(service => service.id), db.services.entries().map(entry => entry.0))
    and (every service in services {
      db.services.row(service.id)?.details == service.details
        and are_the_claims(service.claims, db, service.id)
        and are_the_successors(service.successors, db, service.id)
    })
}

// It has each of this service's namings, and no others.
pub spec fn are_the_successors(successors: [Successor], db: State, service_id: Str) -> Bool {
  (every shown in successors {
    db.namings.row((service_id, shown.leaver_id)) is some(saved)
      and shown.person_id == saved.successor_id
      and shown.revision == saved.revision
      and is_called(db, shown.person_id, shown.name)
  })
    and (every leaver_id: Text {
      if db.namings.row((service_id, leaver_id)) is not none {
        any shown in successors { shown.leaver_id == leaver_id }
      }
    })
}

// It has the claims to this service by people who haven't left, and no others.
pub spec fn are_the_claims(claims: [Claim], db: State, service_id: Str) -> Bool {
  (every shown in claims {
    is_on_team(db, shown.person_id)
      and db.claims.row((service_id, shown.person_id)) is some(saved)
      and shows(shown, saved, db)
      and shown.version.service_id == service_id
  })
    and (every person_id: Text {
      if is_on_team(db, person_id) and db.claims.row((service_id, person_id)) is not none {
        any shown in claims { shown.person_id == person_id }
      }
    })
}

// A colleague confirms by `version`, so it has to go with the name and the words that they read.
pub spec fn shows(shown: Claim, saved: state.Claim, db: State) -> Bool {
  (shown.stage is :confirmed) == (saved.stage is :confirmed(_))
    and (shown.stage is :waiting) == (saved.stage is :waiting)
    and shown.evidence == saved.evidence
    and shown.version.revision == saved.revision
    and shown.version.person_id == shown.person_id
    and is_called(db, shown.person_id, shown.name)
    and (if saved.stage is :confirmed(colleague_id) {
      shown.confirmed_by is some(name) and is_called(db, colleague_id, name)
    })
}
