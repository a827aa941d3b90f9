// What managers and admins do to other people's accounts. Each can change those of a lower rank,
// and admins can also demote or disable each other. Nobody can change their own, so an admin is
// always left.
//
// Nothing here sets a password or an address, since whoever can do that can sign in as anyone, and
// read what's private to them. People choose their own passwords, by a link that's mailed to them.
import time { Date }
import server/backend { After, Staff, Tx }
import server/members
import ./access
import ./account
import ./account { UserName }
import ./account_mail
import ./departures { DepartureVersion }
import ./invitations
import ./losses
import ./names
import ./roles
import ./roles { Role }
import ./state { database, State }

// If the role went to whoever joined first, a stranger could take over a new server. If no admin
// can sign in, a new ADMIN_EMAIL adds another, who can then disable the old ones.
pub fn add_first_admin() {
  members.add_admin_from_env_with(
    "ADMIN_EMAIL",
    "ADMIN_PASSWORD",
    database,
    Role.admin.rank(),
    (draft, admin) => name_new_admin(edit draft.state, admin.id),
  )
}

fn name_new_admin(edit db: State, id: Str) {
  name = names.for_new_admin(db.names_besides(id))
  db.people.insert(id, state.Person { name })

  // So the name is still nobody else's, which the rule on names needs.
  prove every other in db.names_besides(id) { (old db).names_besides(id).has(other) }
}

pub data Account {
  key id: Text,
  name: Text,
  email: Text,
  role: Role,
  is_invited: Bool,
  has_left: Bool,
  last_day: Date?,
  departure: DepartureVersion,
  may_change: Bool,
}

export query list(staff: Staff) -> List<Account> {
  database.members().list().items.map(member => Account {
    id: member.id,
    name: account.name_of(database.state(), member.id),
    email: member.name,
    role: roles.with_rank(member.role),
    is_invited: member.invited,
    has_left: member.disabled,
    last_day: database.state().departures.get(member.id)?.last_day,
    departure: departures.version_of(database.state(), member.id),
    may_change: access.may_manage(staff, member),
  })
}

// This and `withdraw` are here because a call's address has its file's name in it.
//
// Checking the mail settings needs a port, which a transaction can't use. So this returns `After`,
// and the request's `save` is the transaction.
export mutation invite(
  _: Staff,
  name: UserName,
  email: Text,
  role: Role,
) -> After<invitations.Request, ()> {
  account_mail.check_can_send()
  After(invitations.Request { name, email, role })
}

export mutation withdraw(staff: Staff, edit db: State, edit tx: Tx, id: Text) {
  claim if succeeds { invitations.removes_just(old db, db, [id]) }
  claim if succeeds { members.withdraw_invitation(id: id) returned _ }
  claim if succeeds {
    losses.are_as_warned(old db, db, (old tx).members, :withdraw_invitation(id))
  }

  invitations.withdraw(staff, edit db, edit tx, id)
}

export mutation set_role(staff: Staff, edit db: State, edit tx: Tx, id: Text, role: Role) {
  // Nobody's invitations outlast a demotion.
  claim if succeeds and (old tx).members.get(id) is some(member) and role.rank() < member.role {
    every invitee_id: Text { db.invitations.row(invitee_id)?.sender_id != id }
  }

  claim if succeeds {
    if roles.is_demotion((old tx).members.get(id), role) {
      invitations.removes_just(old db, db, (old db).invitees_of(id))
    } else {
      identical(db, old db)
    }
  }

  claim if succeeds {
    losses.are_as_warned(old db, db, (old tx).members, :give_role(id, role))
  }

  roles.check_may_give_roles(staff.role)
  is_lowered = roles.is_demotion(tx.members.get(id), role)
  members.set_role(edit tx, id, role.rank(), members.as_staff(staff), database)
  if is_lowered { invitations.withdraw_sent_by(staff, edit db, edit tx, id) }
}

// Someone who has left is signed out, can't sign in, and covers nothing.
export mutation set_has_left(staff: Staff, edit db: State, edit tx: Tx, id: Text, has_left: Bool) {
  claim if succeeds { db.people.row(id)?.has_left == has_left }
  claim if succeeds and has_left { db.departures.row(id) is none }
  claim if succeeds and has_left {
    losses.are_as_warned(old db, db, (old tx).members, :mark_as_left(id))
  }

  // Their invitations go, and nobody but those invitees goes with them.
  claim if succeeds and has_left {
    every other_id: Text {
      is_theirs = (old db).invitations.row(other_id)?.sender_id == id
      db.invitations.row(other_id)?.sender_id != id
        and (other_id == id
          or db.people.row(other_id)
            == (if is_theirs { none } else { (old db).people.row(other_id) }))
    }
  }

  if has_left {
    members.disable(edit tx, id, members.as_staff(staff), database)
    invitations.withdraw_sent_by(staff, edit db, edit tx, id)
    departures.forget(edit db, id)
  } else {
    members.enable(edit tx, id, members.as_staff(staff), database)
  }

  is_found = db.people.update(id, person => { person.has_left = has_left })
  if not is_found { panic("each account is saved with a person") }
}
