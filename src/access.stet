// Who may do what. Queries and mutations ask these functions, and don't test the user themselves.
import calls
import server/backend { User }
import ./roles { Role }

pub fn is_manager(user: User) -> Bool { user.role >= Role.manager.rank() }

// `deed` ends the sentence "Only a manager can …".
pub fn check_manager(user: User, deed: Str) {
  if not is_manager(user) { fail calls.forbidden("Only a manager can {deed}.") }
}
