// How a manager keeps the list of services.
import calls
import unicode
import server/backend { Tx, User }
import ../share/directory { ServiceDetails }
import ./access
import ./state { State }

export mutation add(user: User, edit db: State, edit tx: Tx, details: ServiceDetails) -> Text {
  access.check_manager(user, "add a service")
  id = tx.new_id()
  save(edit db, id, details)
  id
}

fn save(edit db: State, id: Str, details: ServiceDetails) {
  namesake = db.services.find(it => it.name, unicode.name_key(details.name))
  if namesake is some((other_id, _)) and other_id != id {
    fail calls.invalid("There's already a service with that name.", field: "name")
  }

  db.services.put(id, state.Service { details })
}
