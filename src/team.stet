// The directory that most screens draw from.
import unicode
import server/backend { Now, User }
import ../share/days
import ../share/directory { Claim, ClaimAction, ClaimVersion, Directory, Member, Service }
import ./access
import ./account
import ./state { State }

export query overview(user: User, db: State, now: Now) -> Directory {
  Directory {
    my_id: user.id,
    known_from: days.earliest_today(now),
    members: members(db, now),
    services: services(db, user),
  }
}

// The page works a preview out from this, so the server never learns whose departure it's about.
export query for_preview(user: User, db: State, now: Now) -> Directory {
  access.check_manager(user, "preview a departure")
  overview(user, db, now)
}

fn members(db: State, now: Moment) -> List<Member> {
  ids = db.people.all().keys().filter(id => db.is_on_team(id))
  listed = ids.map(id => Member {
    id,
    name: account.name_of(db, id),
    time_off: access.shared_time_off(db, id, now).sorted_by(span => span.first),
  })

  listed.sorted_by(member => unicode.name_key(member.name))
}

fn services(db: State, user: User) -> List<Service> {
  listed = db.services.all().map(row => shown_service(db, user, row.key(), row.value()))
  listed.sorted_by(it => (Int(it.details.importance), unicode.name_key(it.details.name)))
}

pub fn shown_service(db: State, user: User, id: Str, saved: state.Service) -> Service {
  Service { id, details: saved.details, claims: claims_on(db, user, id) }
}

fn claims_on(db: State, user: User, service_id: Str) -> List<Claim> {
  all_claims = db.claims.all()
    .under(service_id)
    .map(row => shown_claim(db, user, service_id, row.key().1, row.value()))
  all_claims.filter(it => db.is_on_team(it.person_id))
}

fn shown_claim(
  db: State,
  user: User,
  service_id: Str,
  person_id: Str,
  saved: state.Claim,
) -> Claim {
  claim result.person_id == person_id
    and (result.stage is :confirmed) == (saved.stage is :confirmed(_))

  Claim {
    person_id,
    name: account.name_of(db, person_id),
    evidence: saved.evidence,
    stage: match saved.stage {
      :learning => :learning
      :waiting => :waiting
      :confirmed(_) => :confirmed
    },
    since: saved.since,
    confirmed_by: saved.confirmer().map(id => account.name_of(db, id)),
    version: ClaimVersion { service_id, person_id, revision: saved.revision },
    allowed: ClaimAction.all.filter(
      action => access.claim_refusal(user, person_id, saved, action) is none
    ),
  }
}
