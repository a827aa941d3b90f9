// Colleagues know each other only by name, so nobody may pass for someone else.
import calls
import unicode
import server/account as logins
import ./state { State, UserName }

pub fn check_free(db: State, person_id: Str, name: Str) {
  // A direction mark could make "nnA" read as "Ann".
  if not logins.is_visible_name(unicode.words(name).join(" ")) {
    fail calls.invalid("That name has a hidden character. Please type it again.", field: "name")
  }

  if db.has_namesake(person_id, name) {
    fail calls.invalid("Someone else has that name. Add a surname or an initial.", field: "name")
  }
}

// Nobody is asked for this name, so it can't be refused.
pub fn for_new_admin(db: State, person_id: Str) -> UserName {
  claim not db.has_namesake(person_id, result)

  var name: UserName = "Admin", number = 1
  while db.has_namesake(person_id, name) {
    number += 1
    name = "Admin {number}"
  }

  name
}
