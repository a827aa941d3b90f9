// What every change to the tables has to pass. The two lists come first, and then each rule's
// function in the same order, with its helpers under it. state.tests breaks each rule on purpose.
part of state

pub State is saved_state.Stored {
  keeps_members = true
  keeps_jobs = true
  staff_role = Role.manager.rank()  // The lowest rank for an export that takes `Staff`.

  // These run after every change, whichever mutation or job made it. If one is broken, nothing is
  // saved. Each `proved require` has to be written here, since one in a helper isn't asked of the
  // mutations.
  fn rules(before: State, after: State, edit tx: saved_state.Tx) {
    // A new table won't compile until it's listed here, as a reminder to give it a rule.
    State {
      people: _,
      services: _,
      claims: _,
      time_off: _,
      notes: _,
      departures: _,
      namings: _,
      invitations: _,
    } = after

    is_manager = tx.role >= Role.manager.rank()

    kept_team = tx.keeps_rule(
      "only a manager can say who is on the team",
      is_manager or changes_only_own_name(before, after, tx.user_id),
    )
    proved require kept_team

    kept_names = tx.keeps_rule(
      "nobody is given a name that someone else has",
      makes_no_namesake(before, after),
    )
    proved require kept_names

    kept_services = tx.keeps_rule(
      "only a manager can add, change or remove a service",
      is_manager or changes_no_service(before, after),
    )
    proved require kept_services

    kept_own_claims = tx.keeps_rule(
      "nobody can make, reword or withdraw someone else's claim",
      words_are_own(before, after, tx.user_id),
    )
    proved require kept_own_claims

    kept_confirmations = tx.keeps_rule(
      "people confirm in their own name, and only what was claimed",
      confirms_in_person(before, after, tx.user_id),
    )
    proved require kept_confirmations

    kept_setbacks = tx.keeps_rule(
      "only its confirmer or a manager can set someone else's claim back",
      may_set_back(before, after, tx.user_id, is_manager),
    )
    proved require kept_setbacks

    kept_time_off = tx.keeps_rule(
      "nobody can enter, change or remove someone else's time off",
      changes_only_own_time_off(before, after, tx.user_id),
    )
    proved require kept_time_off

    kept_last_days = tx.keeps_rule(
      "only a manager can set, change or clear a last day",
      is_manager or changes_no_last_day(before, after),
    )
    proved require kept_last_days

    kept_namings = tx.keeps_rule(
      "only a manager can name, replace or remove a successor",
      is_manager or namings_only_go_with_claims(before, after),
    )
    proved require kept_namings

    kept_claims =
      tx.keeps_rule("naming a successor changes no claim", naming_changes_no_claim(before, after))
    proved require kept_claims

    kept_senders = tx.keeps_rule(
      "an invitation is in its sender's name, until it's accepted or withdrawn",
      senders_are_true(before, after, tx.user_id, is_manager),
    )
    proved require kept_senders
  }

  // These are true of all the rows, so a release also tests them on those that it starts with.
  fn invariants(before: State, after: State, edit checks: saved_state.Checks) {
    kept_by_others = checks.keeps_rule(
      "nobody can confirm their own claim",
      confirmers_are_colleagues(before, after),
    )
    proved require kept_by_others

    kept_listed = checks.keeps_rule(
      "every claim is for a service that's listed",
      claims_have_services(before, after),
    )
    proved require kept_listed

    kept_apart =
      checks.keeps_rule("one person's time off never overlaps", time_off_is_apart(before, after))
    proved require kept_apart

    kept_leavers = checks.keeps_rule(
      "only someone on the team has a last day",
      leavers_are_on_team(before, after),
    )
    proved require kept_leavers

    kept_rows =
      checks.keeps_rule("every naming is for a row of a handover", namings_have_rows(before, after))
    proved require kept_rows

    kept_successors = checks.keeps_rule(
      "a successor is on the team, and has no last day",
      successors_stay(before, after),
    )
    proved require kept_successors

    kept_invitations =
      checks.keeps_rule("an invitation's sender is on the team", senders_are_on_team(before, after))
    proved require kept_invitations
  }
}

// The functions for `rules`.

fn changes_only_own_name(before: State, after: State, user_id: Str) -> Bool {
  after.people.all_changes(before.people, (id, old_person, new_person) => {
    id == user_id and new_person?.has_left == (old_person?.has_left else false)
  })
}

// This isn't an invariant, since an earlier release may have saved namesakes.
fn makes_no_namesake(before: State, after: State) -> Bool {
  after.people.all_changes(before.people, (id, old_person, new_person) => {
    name = new_person?.name else return true
    old_person?.name == name or not names.is_taken(name, after.names_besides(id))
  })
}

fn changes_no_service(before: State, after: State) -> Bool {
  after.services.all_changes(before.services, (_, _, _) => false)
}

fn words_are_own(before: State, after: State, user_id: Str) -> Bool {
  after.claims.all_changes(before.claims, ((service_id, owner_id), old_claim, new_claim) => {
    owner_id == user_id
      or old_claim?.evidence == new_claim?.evidence
      or (new_claim is none and not after.services.has(service_id))
  })
}

fn confirms_in_person(before: State, after: State, user_id: Str) -> Bool {
  after.claims.all_changes(before.claims, (_, old_claim, new_claim) => {
    some(:confirmed(colleague_id)) = new_claim?.stage else return true
    colleague_id == user_id
      and old_claim?.stage is some(:waiting)
      and old_claim?.evidence == new_claim?.evidence
  })
}

fn may_set_back(before: State, after: State, user_id: Str, is_manager: Bool) -> Bool {
  after.claims.all_changes(before.claims, ((_, owner_id), old_claim, new_claim) => {
    owner_id == user_id or match (old_claim?.stage, new_claim?.stage) {
      (some(:confirmed(colleague_id)), some(:waiting)) => is_manager or colleague_id == user_id
      (some(:waiting), some(:learning)) => is_manager
      (_, some(:waiting | :learning)) => false
      else => true
    }
  })
}

fn changes_only_own_time_off(before: State, after: State, user_id: Str) -> Bool {
  after.time_off.all_changes(before.time_off, ((owner_id, _), _, _) => owner_id == user_id)
    and after.notes.all_changes(before.notes, ((owner_id, _), _, _) => owner_id == user_id)
}

fn changes_no_last_day(before: State, after: State) -> Bool {
  after.departures.all_changes(before.departures, (_, _, _) => false)
}

// An engineer's change can still end the claim that a naming was for.
fn namings_only_go_with_claims(before: State, after: State) -> Bool {
  after.namings.all_changes(before.namings, ((service_id, leaver_id), _, naming) => {
    naming is none and not after.is_confirmed(service_id, leaver_id)
  })
}

fn naming_changes_no_claim(before: State, after: State) -> Bool {
  after.namings.all_changes(before.namings, (_, _, naming) => naming is none)
    or after.claims.all_changes(before.claims, (_, _, _) => false)
}

// An invitation whose sender was forgotten, or put down as someone else, could outlast them.
fn senders_are_true(before: State, after: State, user_id: Str, is_manager: Bool) -> Bool {
  after.invitations.all_changes(before.invitations, (invitee_id, _, invitation) => {
    if invitation is some(sent) { return is_manager and sent.sender_id == user_id }
    invitee_id == user_id or not after.people.has(invitee_id)
  })
}

// The functions for `invariants`.

fn confirmers_are_colleagues(before: State, after: State) -> Bool {
  after.claims.all_changes(before.claims, ((_, owner_id), _, new_claim) => {
    some(:confirmed(colleague_id)) = new_claim?.stage else return true
    colleague_id != owner_id
  })
}

fn claims_have_services(before: State, after: State) -> Bool {
  after.claims.all_changes(before.claims, ((service_id, _), _, new_claim) => {
    new_claim is none or after.services.has(service_id)
  })
    and after.services.all_changes(before.services, (id, _, service) => {
      service is not none or after.claims.count_under(id) == 0
    })
}

fn time_off_is_apart(before: State, after: State) -> Bool {
  after.time_off.all_changes(before.time_off, ((owner_id, entry_id), _, entry) => {
    span = entry?.span else return true
    not overlaps_another(after, owner_id, entry_id, span)
  })
}

fn overlaps_another(db: State, person_id: Str, entry_id: Str, span: Span) -> Bool {
  claim result == (any other_id: Text {
    other_id != entry_id
      and db.time_off.row((person_id, other_id)) is some(other)
      and other.span.overlaps(span)
  })

  rows = db.time_off.all().under(person_id).to_list()
  prove every ((owner_id, other_id), other) in rows {
    owner_id == person_id and db.time_off.row((person_id, other_id)) == other
  }

  prove every other_id: Text {
    if db.time_off.row((person_id, other_id)) is not none {
      any ((_, listed_id), _) in rows { listed_id == other_id }
    }
  }

  rows.any((((_, other_id), other)) => other_id != entry_id and other.span.overlaps(span))
}

fn leavers_are_on_team(before: State, after: State) -> Bool {
  after.departures.all_changes(before.departures, (id, _, departure) => {
    departure is none or after.is_on_team(id)
  })
    and after.people.all_changes(before.people, (id, _, _) => {
      not (leaves(before, after, id) and after.departures.has(id))
    })
}

fn leaves(before: State, after: State, person_id: Str) -> Bool {
  before.is_on_team(person_id) and not after.is_on_team(person_id)
}

fn namings_have_rows(before: State, after: State) -> Bool {
  after.namings.all_changes(before.namings, ((service_id, leaver_id), _, naming) => {
    naming is none or after.is_handing_over(service_id, leaver_id)
  })
    and after.claims.all_changes(before.claims, (key, _, _) => {
      (service_id, owner_id) = key
      is_lost =
        before.is_confirmed(service_id, owner_id) and not after.is_confirmed(service_id, owner_id)
      not (is_lost and after.namings.has(key))
    })
    and after.departures.all_changes(before.departures, (id, _, departure) => {
      departure is not none or not has_successors(after, id)
    })
}

fn has_successors(db: State, person_id: Str) -> Bool {
  claim if result {
    any key: (Text, Text) {
      (_, leaver_id) = key
      leaver_id == person_id and db.namings.row(key) is not none
    }
  }

  db.namings.all().to_list().any((((_, leaver_id), _)) => leaver_id == person_id)
}

fn successors_stay(before: State, after: State) -> Bool {
  after.namings.all_changes(before.namings, (_, _, naming) => {
    id = naming?.successor_id else return true
    after.is_on_team(id) and not after.departures.has(id)
  })
    and after.departures.all_changes(before.departures, (id, _, departure) => {
      departure is none or not is_successor(after, id)
    })
    and after.people.all_changes(before.people, (id, _, _) => {
      not (leaves(before, after, id) and is_successor(after, id))
    })
}

fn is_successor(db: State, person_id: Str) -> Bool {
  claim if result {
    any key: (Text, Text) { db.namings.row(key)?.successor_id == person_id }
  }

  db.namings.all().to_list().any(((_, naming)) => naming.successor_id == person_id)
}

fn senders_are_on_team(before: State, after: State) -> Bool {
  after.invitations.all_changes(before.invitations, (_, _, invitation) => {
    after.is_on_team(invitation?.sender_id else return true)
  })
    and after.people.all_changes(before.people, (id, _, _) => {
      not (leaves(before, after, id) and is_sender(after, id))
    })
}

fn is_sender(db: State, person_id: Str) -> Bool {
  claim if result {
    any id: Text { db.invitations.row(id)?.sender_id == person_id }
  }

  db.invitations.all().to_list().any(((_, sent)) => sent.sender_id == person_id)
}
