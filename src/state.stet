// What the server saves, and the rules that it follows. Rows are held in memory, and each change is
// synced to a log on disk before the reply is sent.
import unicode
import server/members
import server/saved_state
import server/store
import ../share/directory { ServiceDetails }
import ./roles { Role }

// A form shows the message that follows each `where`.
pub type UserName = Text
  where not it.is_blank() and it.char_count() <= 100, "Enter a name of up to 100 characters."

// Someone who has left keeps their rows, so that they count again if they come back.
pub data Person { name: UserName, has_left: Bool = false }

pub data Service { details: ServiceDetails }

pub data ServiceIndexes { name: store.Index<Text> }

pub ServiceIndexes is store.Indexes<Text, Service> {
  fn add_keys(edit self, _id: Text, service: Service) {
    @name.add_unique(unicode.name_key(service.details.name))
  }
}

pub type State {
  // By user id. Show these to others, and not email addresses.
  pub people: store.Table<Text, Person> = store.Table(),
  // by id
  pub services: store.Table<Text, Service, store.InMemory, ServiceIndexes> = store.Table(),
}

pub State is store.Tables

pub const database = saved_state.Database<State>.new()

// Users sign in with an email address that they've shown is theirs. Their session is in a cookie.
pub const store_options: saved_state.Options = saved_state.Options {
  members: members.Options {
    token_transport: :cookie,
    names: :confirmed_emails,
    // So that an admin who leaves can be removed by another.
    top_role: Role.admin.rank(),
  },
}

pub State is saved_state.Stored {
  keeps_members = true
  keeps_jobs = true
  staff_role = Role.manager.rank()  // The lowest rank for an export that takes `Staff`.

  // This runs after every change, whichever mutation, job or sign-up made it. If a rule is broken,
  // nothing is saved. state.tests breaks each one on purpose.
  fn rules(before: State, after: State, edit tx: saved_state.Tx) {
    // A new table won't compile until it's listed here. Give it a rule, or write `name: _`.
    State { people, services } = after
    is_manager = tx.role >= Role.manager.rank()

    only_own_name = people.all_changes(before.people, (id, old_person, new_person) => {
      id == tx.user_id and new_person?.has_left == (old_person?.has_left else false)
    })

    tx.guard_rule("only a manager can say who is on the team", is_manager or only_own_name)

    kept_services = tx.keeps_rule(
      "only a manager can add, change or remove a service",
      is_manager or services.all_changes(before.services, (_, _, _) => false),
    )
    proved require kept_services
  }
}
