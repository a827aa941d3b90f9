// An invitation, from being sent until it's accepted or withdrawn. server/members keeps the account
// and its link. These functions keep the app's rows in step, and record who sent it.
import server/backend { Staff, Tx }
import server/members
import server/password_reset
import ./departures
import ./names
import ./roles { Role }
import ./state { database, Invitation, Person, State, UserName }

// What a manager has filled in. Saving it adds a member, and mails them a link. Until they've used
// that, inviting them again sends a new one.
pub data Request { name: UserName, email: Text, role: Role }

pub Request is backend.Change {
  fn save(self, staff: Staff, edit db: State, edit tx: Tx) {
    if @role is not :engineer { roles.check_may_give_roles(staff.role) }
    member = password_reset.invite(edit tx, @email, members.as_staff(staff), database)
    members.set_role(edit tx, member.id, @role.rank(), members.as_staff(staff), database)
    names.check_allowed(@name, db.names_besides(member.id))
    db.people.put(member.id, Person { name: @name })
    if not db.is_on_team(tx.user_id) { panic("someone who has left can't save a change") }
    db.invitations.put(member.id, Invitation { sender_id: tx.user_id })
  }
}

// Choosing a password accepts an invitation. Its sender is then forgotten, so that the account no
// longer goes with them. This does nothing for someone who had only forgotten their password.
pub fn accept(edit db: State, invitee_id: Str) { db.invitations.remove(invitee_id) }

// Removes someone who hasn't accepted, which ends their link and frees their address.
pub fn withdraw(staff: Staff, edit db: State, edit tx: Tx, id: Text) {
  claim if succeeds { removes_just(old db, db, [id]) }
  claim if succeeds { members.withdraw_invitation(id: id) returned _ }

  members.withdraw_invitation(edit tx, id, members.as_staff(staff), database)
  if not db.invitees_of(id).is_empty() { panic("an invitee can't sign in to invite anyone") }
  db.people.remove(id)
  db.invitations.remove(id)
  departures.forget(edit db, id)
}

// An invitee's address may be the sender's own, and so a way back to what they've just lost.
pub fn withdraw_sent_by(staff: Staff, edit db: State, edit tx: Tx, sender_id: Str) {
  claim if succeeds { removes_just(old db, db, (old db).invitees_of(sender_id)) }

  ids = db.invitees_of(sender_id)
  for done, id in ids {
    invariant removes_just(old db, db, ids[..done])

    withdraw(staff, edit db, edit tx, id)
  }
}

// Whether these invitees have gone, with every row that names them, and all else is as it was.
pub spec fn removes_just(before: State, after: State, ids: [Text]) -> Bool {
  (every id: Text {
    if ids.has(id) {
      after.people.row(id) is none
        and after.departures.row(id) is none
        and after.invitations.row(id) is none
    } else {
      after.people.row(id) == before.people.row(id)
        and after.departures.row(id) == before.departures.row(id)
        and after.invitations.row(id) == before.invitations.row(id)
        and (if after.invitations.row(id) is some(sent) { not ids.has(sent.sender_id) })
    }
  })
    and (every key: (Text, Text) {
      (_, leaver_id) = key
      was = before.namings.row(key)
      is_dropped = ids.has(leaver_id) or (was is some(naming) and ids.has(naming.successor_id))
      after.namings.row(key) == (if is_dropped { none } else { was })
    })
    and identical(after.claims, before.claims)
    and identical(after.time_off, before.time_off)
    and identical(after.services, before.services)
}
