// What a step would take away for good, so that the page can say so first.
import server/backend { User }
import ./access
import ./account
import ./people
import ./roles { Role }
import ./state { database, Naming, State }

pub type Step =
  | mark_as_left(person_id: Text)
  | give_role(person_id: Text, role: Role)
  | withdraw_invitation(person_id: Text)
  | set_last_day(person_id: Text)
  | clear_last_day(person_id: Text)
  | end_claim(service_id: Text, person_id: Text)

// A successor who isn't done.
pub data Dropped { name: Text, service_name: Text, leaver_name: Text }

Dropped is Ordered

// `invitees` are the names of those whose invitations would go with their sender.
pub data Losses { invitees: List<Text> = [], successors: List<Dropped> = [] }

export query of(user: User, step: Step) -> Losses {
  // Anyone may ask about a claim, since everyone sees the handovers.
  if step is not :end_claim(_, _) { access.check_manager(user, "change someone's account") }
  if step is :give_role(id, role) and not people.is_demotion(database.members().get(id), role) {
    return Losses {}
  }

  listed(database.state(), step)
}

// This and the functions below take any change of role to be a demotion.
pub fn listed(db: State, step: Step) -> Losses {
  Losses {
    invitees: invitees_lost(db, step).map(id => account.name_of(db, id)).sorted(),
    successors: rows_lost(db, step).map(((key, naming)) => described(db, key, naming)).sorted(),
  }
}

fn invitees_lost(db: State, step: Step) -> List<Text> {
  if step is :mark_as_left(id) | :give_role(id, _) { db.invitees_of(id) } else { [] }
}

fn rows_lost(db: State, step: Step) -> List<((Text, Text), Naming)> {
  claim every key: (Text, Text) {
    every naming: Naming {
      result.has((key, naming))
        == (db.namings.row(key) == naming
          and drops(db, step, key, naming)
          and db.claims.row((key.0, naming.successor_id))?.stage is not some(:confirmed(_)))
    }
  }

  db.namings.all().to_list().filter(((key, naming)) => {
    drops(db, step, key, naming) and not db.is_confirmed(key.0, naming.successor_id)
  })
}

fn drops(db: State, step: Step, key: (Text, Text), naming: Naming) -> Bool {
  (leaver_id, successor_id) = (key.1, naming.successor_id)
  match step {
    :mark_as_left(id) => goes_with(db, leaver_id, id) or goes_with(db, successor_id, id)
    :give_role(id, _) => is_invitee(db, leaver_id, id) or is_invitee(db, successor_id, id)
    :withdraw_invitation(id) => leaver_id == id or successor_id == id
    :set_last_day(id) => successor_id == id
    :clear_last_day(id) => leaver_id == id
    :end_claim(service_id, id) => key.0 == service_id and leaver_id == id
  }
}

fn goes_with(db: State, person_id: Str, leaver_id: Str) -> Bool {
  person_id == leaver_id or is_invitee(db, person_id, leaver_id)
}

fn is_invitee(db: State, person_id: Str, sender_id: Str) -> Bool {
  db.invitations.get(person_id)?.sender_id == sender_id
}

// Whether a change dropped just the namings that this step's warning is worked out from. Each
// mutation that carries out a step claims this.
pub spec fn are_as_warned(before: State, after: State, step: Step) -> Bool {
  every key: (Text, Text) {
    was = before.namings.row(key)
    is_dropped = was is some(naming) and drops(before, step, key, naming)
    after.namings.row(key) == (if is_dropped { none } else { was })
  }
}

fn described(db: State, key: (Text, Text), naming: Naming) -> Dropped {
  service = db.services.get(key.0) else panic("a saved naming has no service")
  Dropped {
    name: account.name_of(db, naming.successor_id),
    service_name: service.details.name,
    leaver_name: account.name_of(db, key.1),
  }
}
