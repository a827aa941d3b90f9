// Who says that they could repair a service alone, and who has confirmed it.
import calls { Seen }
import server/backend { Tx, User }
import server/members { Members }
import ../share/directory { ClaimAction, ClaimVersion, Evidence }
import ./access
import ./losses
import ./state { Claim, Stage, State }
import ./team_spec

export mutation make(
  user: User,
  edit db: State,
  edit tx: Tx,
  service_id: Text,
  evidence: Evidence,
) {
  check_unclaimed(db, user, service_id)
  db.claims.put((service_id, user.id), new_version(edit tx, evidence, :waiting))
}

export mutation start_learning(user: User, edit db: State, edit tx: Tx, service_id: Text) {
  check_unclaimed(db, user, service_id)
  db.claims.put((service_id, user.id), new_version(edit tx, "", :learning))
}

export mutation confirm(user: User, edit db: State, edit tx: Tx, seen: Seen<ClaimVersion>) {
  // Any colleague can confirm a waiting claim, but only in the version that they read.
  claim succeeds
    == (seen.value.person_id != user.id
      and team_spec.is_on_team(old db, seen.value.person_id)
      and (old db).claims.row(key_of(seen)) is some(made)
      and made.stage is :waiting
      and made.revision == seen.value.revision)
  claim if succeeds {
    db.claims.row(key_of(seen))?.stage == Stage.confirmed(user.id)
  }

  saved = as_seen(db, user, seen, :confirm)
  db.claims.put(key_of(seen), new_version(edit tx, saved.evidence, :confirmed(user.id)))
}

export mutation unconfirm(user: User, edit db: State, edit tx: Tx, seen: Seen<ClaimVersion>) {
  claim if succeeds { db.claims.row(key_of(seen))?.stage == Stage.waiting }
  claim if succeeds { ends_as_warned(old db, db, seen.value) }

  saved = as_seen(db, user, seen, :unconfirm)
  db.claims.put(key_of(seen), new_version(edit tx, saved.evidence, :waiting))
  db.namings.remove(key_of(seen))
}

// For someone who isn't ready yet, so that their claim doesn't wait in everyone's list for ever.
export mutation send_back(user: User, edit db: State, edit tx: Tx, seen: Seen<ClaimVersion>) {
  saved = as_seen(db, user, seen, :send_back)
  db.claims.put(key_of(seen), new_version(edit tx, saved.evidence, :learning))
}

export mutation withdraw(user: User, edit db: State, seen: Seen<ClaimVersion>) {
  claim if succeeds { db.claims.row(key_of(seen)) is none }
  claim if succeeds { ends_as_warned(old db, db, seen.value) }

  _ = as_seen(db, user, seen, :withdraw)
  db.claims.remove(key_of(seen))
  db.namings.remove(key_of(seen))
}

// Keeps a screen that's out of date from replacing a claim, and losing its confirmation.
fn check_unclaimed(db: State, user: User, service_id: Str) {
  if not db.services.has(service_id) { fail calls.not_found("That service has been removed.") }
  if db.claims.get((service_id, user.id)) is some(saved) and saved.stage is not :learning {
    fail calls.invalid("You've already said that you can repair this service.")
  }
}

// Returns the claim if the user may do `action` to it, and it's still as they saw it.
fn as_seen(db: State, user: User, seen: Seen<ClaimVersion>, action: ClaimAction) -> Claim {
  ClaimVersion { service_id, person_id, .. } = seen.value
  saved = access.claim_for(db, user, service_id, person_id, action)
  seen.check_unchanged(ClaimVersion { service_id, person_id, revision: saved.revision })
  saved
}

fn key_of(seen: Seen<ClaimVersion>) -> (Text, Text) {
  (seen.value.service_id, seen.value.person_id)
}

// What ending a claim drops doesn't depend on anyone's account.
spec fn ends_as_warned(before: State, after: State, ended: ClaimVersion) -> Bool {
  every accounts: Members {
    losses.are_as_warned(before, after, accounts, :end_claim(ended.service_id, ended.person_id))
  }
}

pub fn new_version(edit tx: Tx, evidence: Evidence, stage: Stage) -> Claim {
  Claim { evidence, stage, since: tx.now, revision: tx.new_id() }
}
