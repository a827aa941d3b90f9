// What a step would take away for good, so that the page can say so first.
import server/backend { User }
import server/members { Members }
import ./access
import ./account
import ./roles { Role }
import ./state { database, Naming, State }

pub type Step =
  | mark_as_left(person_id: Text)
  | give_role(person_id: Text, role: Role)
  | withdraw_invitation(person_id: Text)
  | set_last_day(person_id: Text)
  | clear_last_day(person_id: Text)
  | end_claim(service_id: Text, person_id: Text)

// A successor who isn't done.
pub data Dropped { name: Text, service_name: Text, leaver_name: Text }

Dropped is Ordered

// `invitees` are the names of those whose invitations would go with their sender.
pub data Losses { invitees: List<Text> = [], successors: List<Dropped> = [] }

export query of(user: User, step: Step) -> Losses {
  // Anyone may ask about a claim, since everyone sees the handovers.
  if step is not :end_claim(_, _) { access.check_manager(user, "change someone's account") }
  listed(database.state(), step.stakes(database.members()))
}

// What a step puts an end to.
pub data Stakes {
  sender_id: Text? = none,          // whose invitations go, and with them their invitees
  leaver_id: Text? = none,          // whose whole handover goes
  successor_id: Text? = none,       // who can no longer take anything over
  claim_key: (Text, Text)? = none,  // the one claim whose row of a handover goes
}

fn Step.stakes(self, accounts: Members) -> Stakes {
  match self {
    :mark_as_left(id) => Stakes { sender_id: id, leaver_id: id, successor_id: id }
    :give_role(id, role) if roles.is_demotion(accounts.get(id), role) => Stakes { sender_id: id }
    :give_role(_, _) => Stakes {}
    :withdraw_invitation(id) => Stakes { leaver_id: id, successor_id: id }
    :set_last_day(id) => Stakes { successor_id: id }
    :clear_last_day(id) => Stakes { leaver_id: id }
    :end_claim(service_id, id) => Stakes { claim_key: (service_id, id) }
  }
}

pub fn listed(db: State, stakes: Stakes) -> Losses {
  invitee_ids = if stakes.sender_id is some(id) { db.invitees_of(id) } else { [] }
  Losses {
    invitees: invitee_ids.map(id => account.name_of(db, id)).sorted(),
    successors: rows_lost(db, stakes).map(((key, naming)) => described(db, key, naming)).sorted(),
  }
}

fn rows_lost(db: State, stakes: Stakes) -> List<((Text, Text), Naming)> {
  claim every key: (Text, Text) {
    every naming: Naming {
      (service_id, _) = key
      result.has((key, naming))
        == (db.namings.row(key) == naming
          and drops(db, stakes, key, naming)
          and db.claims.row((service_id, naming.successor_id))?.stage is not some(:confirmed(_)))
    }
  }

  if stakes == Stakes {} { return [] }  // This only saves walking the table.
  db.namings.all().to_list().filter(((key, naming)) => {
    (service_id, _) = key
    drops(db, stakes, key, naming) and not db.is_confirmed(service_id, naming.successor_id)
  })
}

fn drops(db: State, stakes: Stakes, key: (Text, Text), naming: Naming) -> Bool {
  (_, leaver_id) = key
  stakes.claim_key == key
    or stakes.leaver_id == leaver_id
    or stakes.successor_id == naming.successor_id
    or (stakes.sender_id is some(sender_id)
      and (is_invitee(db, leaver_id, sender_id) or is_invitee(db, naming.successor_id, sender_id)))
}

fn is_invitee(db: State, person_id: Str, sender_id: Str) -> Bool {
  db.invitations.get(person_id)?.sender_id == sender_id
}

fn described(db: State, key: (Text, Text), naming: Naming) -> Dropped {
  (service_id, leaver_id) = key
  service = db.services.get(service_id) else panic("a saved naming has no service")
  Dropped {
    name: account.name_of(db, naming.successor_id),
    service_name: service.details.name,
    leaver_name: account.name_of(db, leaver_id),
  }
}

// Whether a change dropped just the namings that this step's warning is worked out from. Each
// mutation that carries out a step claims this, of the accounts as they were before it.
pub spec fn are_as_warned(before: State, after: State, accounts: Members, step: Step) -> Bool {
  every key: (Text, Text) {
    was = before.namings.row(key)
    is_dropped = was is some(naming) and drops(before, step.stakes(accounts), key, naming)
    after.namings.row(key) == (if is_dropped { none } else { was })
  }
}
