// Who may do what. Queries and mutations ask these functions, and don't test the user themselves.
import calls
import server/backend { Staff, User }
import server/members
import server/private_rows
import ../share/days { Span }
import ../share/directory { ClaimAction }
import ./roles { Role }
import ./state { Claim, NoteText, Service, Stage, State }
import ./team_spec

pub fn is_manager(user: User) -> Bool { user.role >= Role.manager.rank() }

// `deed` ends the sentence "Only a manager can …".
pub fn check_manager(user: User, deed: Str) {
  if not is_manager(user) { fail calls.forbidden("Only a manager can {deed}.") }
}

// Whether they could mark this member as having left. server/members enforces that one itself.
pub fn may_manage(staff: Staff, member: members.Member) -> Bool {
  member.role < staff.role
    or (member.role == staff.role and staff.role >= Role.admin.rank() and member.id != staff.id)
}

pub fn check_may_set_last_day(db: State, staff: Staff, id: Str, account: members.Member?) {
  if not db.is_on_team(id) { fail calls.not_found("They've left the team.") }
  if not may_manage(staff, account else panic("each person is saved with an account")) {
    fail calls.forbidden("Only someone who could mark them as having left can set their last day.")
  }
}

pub fn may_sign_off(user: User, leaver_id: Str) -> Bool { is_manager(user) or user.id == leaver_id }

pub fn check_may_sign_off(user: User, leaver_id: Str) {
  if not may_sign_off(user, leaver_id) {
    fail calls.forbidden("Only a manager or the person who is leaving can sign off a handover.")
  }
}

pub fn service_to_change(db: State, user: User, id: Str) -> Service {
  check_manager(user, "change a service")
  db.services.get(id) else fail calls.not_found("That service has been removed.")
}

// Returns why `user` may not do `action` to this claim, or none if they may. The overview asks this
// too, so the page offers only what the server would allow.
pub fn claim_refusal(user: User, owner_id: Str, saved: Claim, action: ClaimAction) -> Str? {
  // Any colleague may confirm a claim that's waiting, and its owner never may.
  claim if action is :confirm {
    (result is none) == (owner_id != user.id and saved.stage is :waiting)
  }

  standing: Standing = if owner_id == user.id {
    :owner
  } else if is_manager(user) {
    :manager
  } else if saved.confirmer() == user.id {
    :confirmer
  } else {
    :colleague
  }

  claim_rules(action, standing, saved.stage)
}

type Standing = owner | manager | confirmer | colleague

// The first row that matches wins.
table claim_rules(action: ClaimAction, standing: Standing, stage: Stage) -> Str? {
  :confirm   | :owner                 | _             => "You can't confirm your own claim. Ask a colleague."
  :confirm   | _                      | :waiting      => none
  :confirm   | _                      | :confirmed(_) => "That claim has already been confirmed."
  :confirm   | _                      | :learning     => "They're still learning that service."
  :unconfirm | :manager or :confirmer | :confirmed(_) => none
  :unconfirm | _                      | :confirmed(_) => "That isn't your confirmation to take back."
  :unconfirm | _                      | _             => "That claim isn't confirmed."
  :send_back | :manager               | :waiting      => none
  :send_back | :manager               | _             => "That claim is no longer waiting."
  :send_back | :owner                 | _             => "That's your own claim, so withdraw it instead."
  :send_back | _                      | _             => "Only a manager can send a claim back."
  :withdraw  | :owner                 | _             => none
  :withdraw  | _                      | _             => "That isn't your claim."
}

// Returns the claim if `user` may do `action` to it. Otherwise the page shows why they may not.
pub fn claim_for(
  db: State,
  user: User,
  service_id: Str,
  owner_id: Str,
  action: ClaimAction,
) -> Claim {
  saved = db.claims.get((service_id, owner_id))
    else fail calls.not_found("That claim has been withdrawn, or its service removed.")
  if not db.services.has(service_id) { panic("a saved claim has no service") }
  if not db.is_on_team(owner_id) { fail calls.not_found("They've left the team.") }
  if claim_refusal(user, owner_id, saved, action) is some(reason) { fail calls.forbidden(reason) }
  saved
}

pub fn own_time_off(db: State, user: User, id: Str) -> Span {
  db.time_off.get((user.id, id))?.span
    else fail calls.not_found("That time off has been removed, or isn't yours.")
}

pub fn own_note(db: State, user: User, id: Str) -> NoteText {
  claim before private_rows.read_as(owner) { owner == user.id }

  stored = db.notes.get((user.id, id)) else return ""
  stored.read(private_rows.read_as(user.id))?.text else ""
}

// The team has to know when someone will be away, but not how much they've been away in the past.
pub fn shared_time_off(db: State, person_id: Str, now: Moment) -> List<Span> {
  claim team_spec.is_the_time_off(result, db, person_id, days.earliest_today(now))

  rows = db.time_off.all().under(person_id).to_list()
  prove every (key, saved) in rows {
    key.0 == person_id and db.time_off.row((person_id, key.1)) == saved
  }

  prove every id: Text {
    if db.time_off.row((person_id, id)) is not none {
      any (key, _) in rows { key.1 == id }
    }
  }

  spans = rows.map(((_, entry)) => entry.span)
  spans.filter(span => span.last >= days.earliest_today(now))
}
