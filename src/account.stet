// Signing in, and a user's own account.
import calls { Edit }
import server/backend { Password, Session, User }
import ./access
import ./names
import ./roles { Role }
import ./state { database, State }

pub type UserName = state.UserName

pub fn name_of(db: State, user_id: Str) -> Text { db.people.get(user_id)?.name else "" }

export query my_name(user: User, db: State) -> UserName {
  db.people.get(user.id)?.name else fail calls.not_found()
}

export query is_manager(user: User) -> Bool { access.is_manager(user) }
export query is_admin(user: User) -> Bool { user.role >= Role.admin.rank() }

export mutation rename(user: User, edit db: State, name: Edit<UserName>) -> UserName {
  var person = db.people.get(user.id) else fail calls.not_found()
  person.name = name.over(person.name)
  names.check_allowed(person.name, db.names_besides(user.id))
  db.people.put(user.id, person)
  person.name
}

// Nobody creates their own account, since a stranger could then see who is away, and an engineer
// could confirm their own claim from a second one. The page never calls this. It's here so that a
// request to join is told why it's refused.
// allow(unread): its parameters are the request's fields, which keep their names.
export mutation join(
  edit session: Session,
  name: UserName,
  email: Text,
  password: Password,
  code: Text?,
) by anyone {
  safe to repeat

  fail calls.forbidden("You need an invitation to join.")
}

export mutation sign_in(edit session: Session, email: Text, password: Password) by anyone {
  safe to repeat

  backend.sign_in(edit session, email, password, database)
}

export mutation change_password(
  edit session: Session,
  user: User,
  old_password: Password,
  new_password: Password,
) {
  backend.change_password(edit session, user, old_password, new_password, database, (_, _) => {})
}
