// How a manager or the leaver confirms a handover's waiting claims in one go.
import calls { Seen }
import server/backend { Tx, User }
import ../share/directory { ListedClaim, SignOff }
import ./access
import ./claims
import ./state { State }

export query is_allowed(user: User, leaver_id: Text) -> Bool {
  access.may_sign_off(user, leaver_id)
}

export mutation accept(user: User, edit db: State, edit tx: Tx, seen: Seen<SignOff>) {
  SignOff { leaver_id, claims: listed } = seen.value
  access.check_may_sign_off(user, leaver_id)
  seen.check_unchanged(
    SignOff { leaver_id, claims: listed.filter(it => is_current(db, leaver_id, it)) },
    message: "This handover has changed, so nothing was confirmed. Please look again.",
  )

  // Every claim is checked before the first is confirmed.
  waiting = listed.map(
    it => access.claim_for(db, user, it.version.service_id, it.version.person_id, :confirm)
  )
  for i, saved in waiting {
    db.claims.put(
      key_of(listed[i]),
      claims.new_version(edit tx, saved.evidence, :confirmed(user.id)),
    )
  }
}

fn is_current(db: State, leaver_id: Str, listed: ListedClaim) -> Bool {
  db.claims.get(key_of(listed))?.revision == listed.version.revision
    and db.namings.get((listed.version.service_id, leaver_id)) is some(naming)
    and naming.revision == listed.naming_revision
    and naming.successor_id == listed.version.person_id
}

fn key_of(listed: ListedClaim) -> (Text, Text) {
  (listed.version.service_id, listed.version.person_id)
}
