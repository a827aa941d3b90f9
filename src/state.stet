// What the server saves, and the rules that it follows. Rows are held in memory, and each change is
// synced to a log on disk before the reply is sent.
import time { Date }
import unicode
import server/members
import server/private_rows { Private }
import server/saved_state
import server/store
import ../share/days { Span }
import ../share/directory { Evidence, ServiceDetails }
import ./names
import ./roles { Role }

// A form shows the message that follows each `where`.
pub type UserName = Text
  where not it.is_blank() and it.char_count() <= 100, "Enter a name of up to 100 characters."

pub type NoteText = Text where it.char_count() <= 100, "Keep the note to 100 characters."

// Someone who has left keeps their rows, so that they count again if they come back.
pub data Person { name: UserName, has_left: Bool = false }

pub data Service { details: ServiceDetails }

pub data ServiceIndexes { name: store.Index<Text> }

pub ServiceIndexes is store.Indexes<Text, Service> {
  fn add_keys(edit self, _id: Text, service: Service) {
    @name.add_unique(unicode.name_key(service.details.name))
  }
}

pub type Stage = learning | waiting | confirmed(colleague_id: Text)

// `since` is when it reached its stage. Each change gives it a new `revision`, so a confirmation
// that arrives late can't undo a newer decision.
pub data Claim { evidence: Evidence, stage: Stage, since: Moment, revision: Text }

pub fn Claim.confirmer(self) -> Text? {
  if @stage is :confirmed(colleague_id) { colleague_id } else { none }
}

pub data TimeOff { span: Span }
pub data Note { text: NoteText }

// Each change gives these a new `revision`, as with a claim.
pub data Departure { last_day: Date, revision: Text }
pub data Naming { successor_id: Text, revision: Text }

// The sender is whoever sent it last.
pub data Invitation { sender_id: Text }

pub type State {
  // By user id. Show these to others, and not email addresses.
  pub people: store.Table<Text, Person> = store.Table(),
  // By the ids of the service and of the person who says that they can repair it.
  pub claims: store.Table<(Text, Text), Claim> = store.Table(),

  // Both are by the ids of the person and of the entry.
  pub time_off: store.Table<(Text, Text), TimeOff> = store.Table(),
  pub notes: store.Table<(Text, Text), Private<Note>> = store.Table(),

  // by id
  pub services: store.Table<Text, Service, store.InMemory, ServiceIndexes> = store.Table(),

  // By the id of the person who is leaving.
  pub departures: store.Table<Text, Departure> = store.Table(),
  // By the key of the leaver's claim.
  pub namings: store.Table<(Text, Text), Naming> = store.Table(),

  // By the invitee's id, until they accept. Those that an earlier release sent have no row.
  pub invitations: store.Table<Text, Invitation> = store.Table(),
}

pub State is store.Tables

pub fn State.is_on_team(self, person_id: Str) -> Bool {
  @people.get(person_id) is some(person) and not person.has_left
}

pub fn State.is_confirmed(self, service_id: Str, person_id: Str) -> Bool {
  @claims.get((service_id, person_id))?.stage is some(:confirmed(_))
}

// Whether this person's handover has a row for the service.
pub fn State.is_handing_over(self, service_id: Str, person_id: Str) -> Bool {
  @departures.has(person_id) and @is_confirmed(service_id, person_id)
}

// Returns the ids of those who have yet to accept this person's invitation.
pub fn State.invitees_of(self, sender_id: Str) -> List<Text> {
  claim every id: Text {
    result.has(id) == (@invitations.row(id)?.sender_id == sender_id)
  }

  rows = @invitations.all().to_list()
  rows.filter(((_, sent)) => sent.sender_id == sender_id).map(((id, _)) => id)
}

// Returns everyone else's names. That includes those who have left, since their confirmations are
// still shown.
pub fn State.names_besides(self, person_id: Str) -> List<Text> {
  claim every id: Text {
    if id != person_id and @people.row(id) is some(other) { result.has(other.name) }
  }

  claim every name in result {
    any id: Text { id != person_id and @people.row(id)?.name == name }
  }

  rows = @people.all().to_list()
  prove every (id, person) in rows { @people.row(id) == person }
  rows.filter(((id, _)) => id != person_id).map(((_, person)) => Text(person.name))
}

pub const database = saved_state.Database<State>.new()

// Users sign in with an email address that they've shown is theirs. Their session is in a cookie.
pub const store_options: saved_state.Options = saved_state.Options {
  members: members.Options {
    token_transport: :cookie,
    names: :confirmed_emails,
    // So that an admin who leaves can be removed by another.
    top_role: Role.admin.rank(),
  },
}

pub State is saved_state.Stored {
  keeps_members = true
  keeps_jobs = true
  staff_role = Role.manager.rank()  // The lowest rank for an export that takes `Staff`.

  // This runs after every change, whichever mutation or job made it. If a rule is broken,
  // nothing is saved. state.tests breaks each one on purpose.
  fn rules(before: State, after: State, edit tx: saved_state.Tx) {
    // A new table won't compile until it's listed here. Give it a rule, or write `name: _`.
    State { people, services, claims, time_off, notes, departures, namings, invitations } = after
    is_manager = tx.role >= Role.manager.rank()

    only_own_name = people.all_changes(before.people, (id, old_person, new_person) => {
      id == tx.user_id and new_person?.has_left == (old_person?.has_left else false)
    })

    kept_team =
      tx.keeps_rule("only a manager can say who is on the team", is_manager or only_own_name)
    proved require kept_team

    // This isn't an invariant, since an earlier release may have saved namesakes.
    names_are_free = people.all_changes(before.people, (id, old_person, new_person) => {
      name = new_person?.name else return true
      old_person?.name == name or not names.is_taken(name, after.names_besides(id))
    })

    kept_names = tx.keeps_rule("nobody is given a name that someone else has", names_are_free)
    proved require kept_names

    kept_services = tx.keeps_rule(
      "only a manager can add, change or remove a service",
      is_manager or services.all_changes(before.services, (_, _, _) => false),
    )
    proved require kept_services

    kept_own_claims = tx.keeps_rule(
      "nobody can make, reword or withdraw someone else's claim",
      words_are_own(before, after, tx.user_id),
    )
    proved require kept_own_claims

    kept_confirmations = tx.keeps_rule(
      "people confirm in their own name, and only what was claimed",
      confirms_in_person(before, after, tx.user_id),
    )
    proved require kept_confirmations

    kept_setbacks = tx.keeps_rule(
      "only its confirmer or a manager can set someone else's claim back",
      may_set_back(before, after, tx.user_id, is_manager),
    )
    proved require kept_setbacks

    only_own_time_off = time_off.all_changes(before.time_off, (key, _, _) => key.0 == tx.user_id)
      and notes.all_changes(before.notes, (key, _, _) => key.0 == tx.user_id)
    kept_time_off =
      tx.keeps_rule("nobody can enter, change or remove someone else's time off", only_own_time_off)
    proved require kept_time_off

    kept_last_days = tx.keeps_rule(
      "only a manager can set, change or clear a last day",
      is_manager or departures.all_changes(before.departures, (_, _, _) => false),
    )
    proved require kept_last_days

    // An engineer's change can still end the claim that a naming was for.
    only_dropped = namings.all_changes(before.namings, (key, _, naming) => {
      naming is none and not after.is_confirmed(key.0, key.1)
    })

    kept_namings = tx.keeps_rule(
      "only a manager can name, replace or remove a successor",
      is_manager or only_dropped,
    )
    proved require kept_namings

    kept_claims = tx.keeps_rule(
      "naming a successor changes no claim",
      namings.all_changes(before.namings, (_, _, naming) => naming is none)
        or claims.all_changes(before.claims, (_, _, _) => false),
    )
    proved require kept_claims

    // An invitation whose sender was forgotten, or put down as someone else, could outlast them.
    senders_are_true = invitations.all_changes(before.invitations, (id, _, invitation) => {
      if invitation is some(sent) { return is_manager and sent.sender_id == tx.user_id }
      id == tx.user_id or not people.has(id)
    })

    kept_senders = tx.keeps_rule(
      "an invitation is in its sender's name, until it's accepted or withdrawn",
      senders_are_true,
    )
    proved require kept_senders
  }

  // These are true of all the rows, so a release also tests them on those that it starts with.
  fn invariants(before: State, after: State, edit checks: saved_state.Checks) {
    State { people, services, claims, time_off, departures, .. } = after

    confirmed_by_others = claims.all_changes(before.claims, (key, _, new_claim) => {
      some(:confirmed(colleague_id)) = new_claim?.stage else return true
      colleague_id != key.1
    })

    kept_by_others = checks.keeps_rule("nobody can confirm their own claim", confirmed_by_others)
    proved require kept_by_others

    have_services = claims.all_changes(
      before.claims,
      (key, _, new_claim) => new_claim is none or services.has(key.0),
    )
      and services.all_changes(
        before.services,
        (id, _, service) => service is not none or claims.count_under(id) == 0,
      )
    kept_listed = checks.keeps_rule("every claim is for a service that's listed", have_services)
    proved require kept_listed

    are_apart = time_off.all_changes(before.time_off, (key, _, entry) => {
      span = entry?.span else return true
      not overlaps_another(after, key.0, key.1, span)
    })

    kept_apart = checks.keeps_rule("one person's time off never overlaps", are_apart)
    proved require kept_apart

    leavers_are_here = departures.all_changes(
      before.departures,
      (id, _, departure) => departure is none or after.is_on_team(id),
    )
      and people.all_changes(
        before.people,
        (id, _, _) => not (leaves(before, after, id) and departures.has(id)),
      )
    kept_leavers = checks.keeps_rule("only someone on the team has a last day", leavers_are_here)
    proved require kept_leavers

    kept_rows =
      checks.keeps_rule("every naming is for a row of a handover", namings_have_rows(before, after))
    proved require kept_rows

    kept_successors = checks.keeps_rule(
      "a successor is on the team, and has no last day",
      successors_stay(before, after),
    )
    proved require kept_successors

    kept_invitations =
      checks.keeps_rule("an invitation's sender is on the team", senders_are_here(before, after))
    proved require kept_invitations
  }
}

fn leaves(before: State, after: State, person_id: Str) -> Bool {
  before.is_on_team(person_id) and not after.is_on_team(person_id)
}

fn namings_have_rows(before: State, after: State) -> Bool {
  after.namings.all_changes(
    before.namings,
    (key, _, naming) => naming is none or after.is_handing_over(key.0, key.1),
  )
    and after.claims.all_changes(before.claims, (key, _, _) => {
      is_lost = before.is_confirmed(key.0, key.1) and not after.is_confirmed(key.0, key.1)
      not (is_lost and after.namings.has(key))
    })
    and after.departures.all_changes(before.departures, (id, _, departure) => {
      departure is not none or not has_successors(after, id)
    })
}

fn successors_stay(before: State, after: State) -> Bool {
  after.namings.all_changes(before.namings, (_, _, naming) => {
    id = naming?.successor_id else return true
    after.is_on_team(id) and not after.departures.has(id)
  })
    and after.departures.all_changes(
      before.departures,
      (id, _, departure) => departure is none or not is_successor(after, id),
    )
    and after.people.all_changes(
      before.people,
      (id, _, _) => not (leaves(before, after, id) and is_successor(after, id)),
    )
}

fn senders_are_here(before: State, after: State) -> Bool {
  after.invitations.all_changes(
    before.invitations,
    (_, _, invitation) => after.is_on_team(invitation?.sender_id else return true),
  )
    and after.people.all_changes(
      before.people,
      (id, _, _) => not (leaves(before, after, id) and is_sender(after, id)),
    )
}

fn is_sender(db: State, person_id: Str) -> Bool {
  claim if result {
    any id: Text { db.invitations.row(id)?.sender_id == person_id }
  }

  db.invitations.all().to_list().any(((_, sent)) => sent.sender_id == person_id)
}

fn has_successors(db: State, leaver_id: Str) -> Bool {
  claim if result {
    any key: (Text, Text) { key.1 == leaver_id and db.namings.row(key) is not none }
  }

  db.namings.all().to_list().any(((key, _)) => key.1 == leaver_id)
}

fn is_successor(db: State, person_id: Str) -> Bool {
  claim if result {
    any key: (Text, Text) { db.namings.row(key)?.successor_id == person_id }
  }

  db.namings.all().to_list().any(((_, naming)) => naming.successor_id == person_id)
}

fn overlaps_another(db: State, person_id: Str, id: Str, span: Span) -> Bool {
  claim result == (any other_id: Text {
    other_id != id
      and db.time_off.row((person_id, other_id)) is some(other)
      and other.span.overlaps(span)
  })

  rows = db.time_off.all().under(person_id).to_list()
  prove every (key, other) in rows {
    key.0 == person_id and db.time_off.row((person_id, key.1)) == other
  }

  prove every other_id: Text {
    if db.time_off.row((person_id, other_id)) is not none {
      any (key, _) in rows { key.1 == other_id }
    }
  }

  rows.any(((key, other)) => key.1 != id and other.span.overlaps(span))
}

fn words_are_own(before: State, after: State, user_id: Str) -> Bool {
  after.claims.all_changes(before.claims, (key, old_claim, new_claim) => {
    (service_id, owner_id) = key
    owner_id == user_id
      or old_claim?.evidence == new_claim?.evidence
      or (new_claim is none and not after.services.has(service_id))
  })
}

fn confirms_in_person(before: State, after: State, user_id: Str) -> Bool {
  after.claims.all_changes(before.claims, (_, old_claim, new_claim) => {
    some(:confirmed(colleague_id)) = new_claim?.stage else return true
    colleague_id == user_id
      and old_claim?.stage is some(:waiting)
      and old_claim?.evidence == new_claim?.evidence
  })
}

fn may_set_back(before: State, after: State, user_id: Str, is_manager: Bool) -> Bool {
  after.claims.all_changes(before.claims, (key, old_claim, new_claim) => {
    (_, owner_id) = key
    owner_id == user_id or match (old_claim?.stage, new_claim?.stage) {
      (some(:confirmed(colleague_id)), some(:waiting)) => is_manager or colleague_id == user_id
      (some(:waiting), some(:learning)) => is_manager
      (_, some(:waiting | :learning)) => false
      else => true
    }
  })
}
