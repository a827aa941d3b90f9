// What a step would take away for good, so that the page can say so first.
import server/backend { User }
import ./access
import ./account
import ./people
import ./roles { Role }
import ./state { database, State }

pub type Step =
  | mark_as_left(person_id: Text)
  | give_role(person_id: Text, role: Role)

// `invitees` are the names of those whose invitations would go with their sender.
pub data Losses { invitees: List<Text> = [] }

export query of(user: User, step: Step) -> Losses {
  access.check_manager(user, "change someone's account")
  if step is :give_role(id, role) and not people.is_demotion(database.members().get(id), role) {
    return Losses {}
  }

  listed(database.state(), step)
}

// This takes any change of role to be a demotion.
pub fn listed(db: State, step: Step) -> Losses {
  Losses { invitees: invitees_lost(db, step).map(id => account.name_of(db, id)).sorted() }
}

fn invitees_lost(db: State, step: Step) -> List<Text> {
  match step {
    :mark_as_left(id) | :give_role(id, _) => db.invitees_of(id)
  }
}
