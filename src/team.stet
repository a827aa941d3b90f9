// The directory that most screens draw from.
import time
import unicode
import server/backend { Now, User }
import ../share/days { Span }
import ../share/directory {
  Claim, ClaimAction, ClaimVersion, Directory, Member, Service, Successor,
}
import ./access
import ./account
import ./roles { Role }
import ./state { State }
import ./team_spec { are_the_claims, are_the_members, are_the_services, is_the_time_off, shows }

export query overview(user: User, db: State, now: Now) -> Directory {
  claim succeeds and result.my_id == user.id and result.known_from == time.date(now - 12h)
  claim succeeds and team_spec.is_true_to(result, db)

  Directory {
    my_id: user.id,
    known_from: days.earliest_today(now),
    members: members(db, now),
    services: services(db, user),
  }
}

// The page works a preview out from this, so the server never learns whose departure it's about.
export query for_preview(user: User, db: State, now: Now) -> Directory {
  claim succeeds == (user.role >= Role.manager.rank())
  claim if succeeds {
    team_spec.is_true_to(result, db) and result.known_from == time.date(now - 12h)
  }

  access.check_manager(user, "preview a departure")
  overview(user, db, now)
}

fn members(db: State, now: Moment) -> List<Member> {
  claim are_the_members(result, db, days.earliest_today(now))

  ids = db.people.all().to_list().filter(((_, person)) => not person.has_left).map(((id, _)) => id)
  listed = ids.map(id => shown_member(db, id, now))
  prove listed.map(member => member.id) == ids
  spec unsorted = listed
  by_name = listed.sorted_by(member => unicode.name_key(member.name))
  proof permutation_map(by_name, unsorted, member => member.id)
  by_name
}

fn shown_member(db: State, id: Str, now: Moment) -> Member {
  claim result.id == id and team_spec.is_called(db, id, result.name)
  claim result.last_day == db.departures.row(id)?.last_day
  claim is_the_time_off(result.time_off, db, id, days.earliest_today(now))

  spans = access.shared_time_off(db, id, now)
  spec unsorted = spans
  time_off = spans.sorted_by(span => span.first)
  prove every span: Span { time_off.has(span) == unsorted.has(span) }
  Member { id, name: account.name_of(db, id), time_off, last_day: db.departures.get(id)?.last_day }
}

fn services(db: State, user: User) -> List<Service> {
  claim are_the_services(result, db)

  listed = db.services.all().to_list().map(((id, saved)) => shown_service(db, user, id, saved))
  prove listed.map(service => service.id) == db.services.entries().map(entry => entry.0)
  listed.sorted_by(it => (Int(it.details.importance), unicode.name_key(it.details.name)))
}

pub fn shown_service(db: State, user: User, id: Str, saved: state.Service) -> Service {
  Service {
    id,
    details: saved.details,
    claims: claims_on(db, user, id),
    successors: successors_on(db, id),
  }
}

fn successors_on(db: State, service_id: Str) -> List<Successor> {
  claim team_spec.are_the_successors(result, db, service_id)

  rows = db.namings.all().under(service_id).to_list()
  rows.map(((key, saved)) => Successor {
    leaver_id: key.1,
    person_id: saved.successor_id,
    name: account.name_of(db, saved.successor_id),
    revision: saved.revision,
  })
}

fn claims_on(db: State, user: User, service_id: Str) -> List<Claim> {
  claim are_the_claims(result, db, service_id)

  rows = db.claims.all().under(service_id).to_list()
  prove every (key, saved) in rows {
    key.0 == service_id and db.claims.row((service_id, key.1)) == saved
  }

  prove every id: Text {
    if db.claims.row((service_id, id)) is not none {
      any (key, _) in rows { key.1 == id }
    }
  }

  all_claims = rows.map(((key, saved)) => shown_claim(db, user, service_id, key.1, saved))
  all_claims.filter(it => db.is_on_team(it.person_id))
}

fn shown_claim(
  db: State,
  user: User,
  service_id: Str,
  person_id: Str,
  saved: state.Claim,
) -> Claim {
  claim result.person_id == person_id and result.version.service_id == service_id
  claim shows(result, saved, db)

  Claim {
    person_id,
    name: account.name_of(db, person_id),
    evidence: saved.evidence,
    stage: match saved.stage {
      :learning => :learning
      :waiting => :waiting
      :confirmed(_) => :confirmed
    },
    since: saved.since,
    confirmed_by: saved.confirmer().map(id => account.name_of(db, id)),
    version: ClaimVersion { service_id, person_id, revision: saved.revision },
    allowed: ClaimAction.all.filter(
      action => access.claim_refusal(user, person_id, saved, action) is none
    ),
  }
}
