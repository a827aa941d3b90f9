// The one query that most screens draw from.
import unicode
import server/backend { User }
import ../share/directory { Directory, Service }
import ./state { State }

export query overview(_: User, db: State) -> Directory {
  var services =
    db.services.all().map(row => Service { id: row.key(), details: row.value().details })
  services.sort_by(it => (Int(it.details.importance), unicode.name_key(it.details.name)))
  Directory { services }
}
