// How a manager says who takes over a leaver's services.
import calls { Seen }
import server/backend { Tx, User }
import ../share/directory { NamingVersion }
import ./access
import ./roles { Role }
import ./state { Naming, State }
import ./team_spec

// Passing none removes the row's successor.
export mutation set(
  user: User,
  edit db: State,
  edit tx: Tx,
  seen: Seen<NamingVersion>,
  successor_id: Text?,
) {
  // Any manager can name anyone who is eligible, but only over the naming that they saw.
  claim succeeds
    == (user.role >= Role.manager.rank()
      and (old db).departures.row(seen.value.leaver_id) is not none
      and (old db).claims.row(key_of(seen))?.stage is some(:confirmed(_))
      and (old db).namings.row(key_of(seen))?.revision == seen.value.revision
      and (if successor_id is some(id) { can_be_named(old db, seen.value.service_id, id) }))
  claim if succeeds {
    db.namings.row(key_of(seen))?.successor_id == successor_id
      and db.namings.differs_only_at((old db).namings, key_of(seen))
  }

  // No claim changes, and nor does any other row that cover is counted from.
  claim identical(db, State { ..old db, namings: db.namings })

  access.check_manager(user, "name a successor")
  NamingVersion { service_id, leaver_id, .. } = seen.value
  if not db.is_handing_over(service_id, leaver_id) {
    fail calls.not_found("That service is no longer in their handover.")
  }

  revision = db.namings.get(key_of(seen))?.revision
  seen.check_unchanged(NamingVersion { service_id, leaver_id, revision })
  if successor_id is some(id) {
    check_can_be_named(db, service_id, id)
    db.namings.put(key_of(seen), Naming { successor_id: id, revision: tx.new_id() })
  } else {
    db.namings.remove(key_of(seen))
  }
}

fn check_can_be_named(db: State, service_id: Str, id: Str) {
  if not db.is_on_team(id) { fail calls.not_found("They've left the team.") }
  if db.departures.has(id) {
    fail calls.invalid("They have a last day, so they can't take over.")
  }

  if db.is_confirmed(service_id, id) {
    fail calls.invalid("They're already confirmed for that service.")
  }
}

spec fn can_be_named(db: State, service_id: Str, id: Str) -> Bool {
  team_spec.is_on_team(db, id)
    and db.departures.row(id) is none
    and db.claims.row((service_id, id))?.stage is not some(:confirmed(_))
}

fn key_of(seen: Seen<NamingVersion>) -> (Text, Text) {
  (seen.value.service_id, seen.value.leaver_id)
}
