// How a manager or the leaver confirms a handover's waiting claims in one go.
import calls { Seen }
import server/backend { Tx, User }
import ../share/directory { ListedClaim, SignOff }
import ./access
import ./claims
import ./roles { Role }
import ./state { Stage, State }
import ./team_spec

export query is_allowed(user: User, leaver_id: Text) -> Bool {
  access.may_sign_off(user, leaver_id)
}

export mutation accept(user: User, edit db: State, edit tx: Tx, seen: Seen<SignOff>) {
  // Any manager or the leaver can sign off, and nobody else, but only what's still as they saw it.
  claim succeeds
    == ((user.role >= Role.manager.rank() or user.id == seen.value.leaver_id)
      and (every it in seen.value.claims {
        waits_as_shown(old db, seen.value.leaver_id, it) and it.version.person_id != user.id
      }))

  // It confirms all of the listed claims, in their name and for the same words, or none.
  claim if fails { identical(db, old db) }
  claim if succeeds {
    every it in seen.value.claims {
      db.claims.row(key_of(it))?.stage == Stage.confirmed(user.id)
        and db.claims.row(key_of(it))?.evidence == (old db).claims.row(key_of(it))?.evidence
    }
  }

  // Nobody vouches for a claim that they weren't shown.
  claim every key: (Text, Text) {
    db.claims.row(key) == (old db).claims.row(key)
      or (any it in seen.value.claims { (it.version.service_id, it.version.person_id) == key })
  }

  // No naming or last day changes, and nobody is marked as having left.
  claim identical(db, State { ..old db, claims: db.claims })

  SignOff { leaver_id, claims: listed } = seen.value
  access.check_may_sign_off(user, leaver_id)
  seen.check_unchanged(
    SignOff { leaver_id, claims: listed.filter(it => is_current(db, leaver_id, it)) },
    message: "This handover has changed, so nothing was confirmed. Please look again.",
  )

  // Every claim is checked before the first is confirmed.
  for it in listed {
    _ = access.claim_for(db, user, it.version.service_id, it.version.person_id, :confirm)
  }

  for done, it in listed {
    invariant every i in 0..done {
      db.claims.row(key_of(listed[i]))?.stage == Stage.confirmed(user.id)
    }

    saved = db.claims.get(key_of(it)) else panic("it was found above")
    db.claims.put(key_of(it), claims.new_version(edit tx, saved.evidence, :confirmed(user.id)))
  }
}

pub spec fn waits_as_shown(db: State, leaver_id: Str, listed: ListedClaim) -> Bool {
  (service_id, person_id) = (listed.version.service_id, listed.version.person_id)
  team_spec.is_on_team(db, person_id)
    and db.namings.row((service_id, leaver_id)) is some(naming)
    and naming.successor_id == person_id
    and naming.revision == listed.naming_revision
    and db.claims.row((service_id, person_id)) is some(made)
    and made.stage is :waiting
    and made.revision == listed.version.revision
}

fn is_current(db: State, leaver_id: Str, listed: ListedClaim) -> Bool {
  db.claims.get(key_of(listed))?.revision == listed.version.revision
    and db.namings.get((listed.version.service_id, leaver_id)) is some(naming)
    and naming.revision == listed.naming_revision
    and naming.successor_id == listed.version.person_id
}

fn key_of(listed: ListedClaim) -> (Text, Text) {
  (listed.version.service_id, listed.version.person_id)
}
