// How a manager keeps the list of services.
import calls { Edit, Seen }
import unicode
import server/backend { Tx, User }
import ../share/directory { ServiceDetails, ServiceVersion }
import ./access
import ./state { State }
import ./team

export mutation add(user: User, edit db: State, edit tx: Tx, details: ServiceDetails) -> Text {
  access.check_manager(user, "add a service")
  id = tx.new_id()
  save(edit db, id, details)
  id
}

export mutation update(
  user: User,
  edit db: State,
  id: Text,
  change: Edit<ServiceDetails>,
) -> ServiceDetails {
  details = change.over(access.service_to_change(db, user, id).details)
  save(edit db, id, details)
  details
}

export mutation remove(user: User, edit db: State, seen: Seen<ServiceVersion>) {
  id = seen.value.id
  saved = access.service_to_change(db, user, id)
  seen.check_unchanged(team.shown_service(db, user, id, saved).version())
  _ = db.claims.remove_range(:under(id))
  _ = db.namings.remove_range(:under(id))
  db.services.remove(id)
}

fn save(edit db: State, id: Str, details: ServiceDetails) {
  namesake = db.services.find(it => it.name, unicode.name_key(details.name))
  if namesake is some((other_id, _)) and other_id != id {
    fail calls.invalid("There's already a service with that name.", field: "name")
  }

  // The page wouldn't draw such a link. WebLink can't rule it out, since some may be saved already.
  if details.runbook is some(link) and safe_href(link) is none {
    fail calls.invalid(
      "That link can't be opened. Check its host, and leave out any user name or backslash.",
      field: "runbook",
    )
  }

  db.services.put(id, state.Service { details })
}
