// Colleagues know each other only by name, so nobody may pass for someone else. `others` is always
// everyone else's names, from `State.names_besides`.
import calls
import unicode
import server/account as logins

pub fn check_allowed(name: Str, others: [Text]) {
  // A direction mark could make "nnA" read as "Ann".
  if not logins.is_visible_name(unicode.words(name).join(" ")) {
    fail calls.invalid("That name has a hidden character. Please type it again.", field: "name")
  }

  if is_taken(name, others) {
    fail calls.invalid("Someone else has that name. Add a surname or an initial.", field: "name")
  }
}

// Nobody is asked for this name, so it can't be refused.
pub fn for_new_admin(others: [Text]) -> Text {
  claim not is_taken(result, others)

  var name = "Admin", number = 1
  while is_taken(name, others) {
    number += 1
    name = "Admin {number}"
  }

  name
}

pub fn is_taken(name: Str, others: [Text]) -> Bool {
  claim result == (any other in others { as_it_reads(other) == as_it_reads(name) })

  wanted = as_it_reads(name)
  others.any(other => as_it_reads(other) == wanted)
}

// Leaves out what a reader can't go by: case, spacing, and characters that aren't drawn.
fn as_it_reads(name: Str) -> Text {
  drawn = unicode.split_where(unicode.nfkc(name), unicode.is_default_ignorable).join("")
  unicode.name_key(unicode.words(drawn).join(" "))
}
